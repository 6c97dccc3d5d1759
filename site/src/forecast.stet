// Runs the plan's whole morning in a worker, well ahead of the race that's being watched.
import worker
import ./chart { Chart }
import ./forecast_setup
import ./layout { Layout }
import ./planner
import ./verdict { Verdict }

// It grows as the worker gets on.
pub var charted = Chart()

// It's none while the plan is still being worked out.
pub var verdict: Verdict? = none

// The verdict, for as long as it's of the plan that's on the screen.
pub live advice = if planner.is_dragging { none } else { @verdict }

// The last verdict that was reached before this plan's.
pub var earlier: Verdict? = none

// Whether the worker couldn't be downloaded the last time that it was needed.
pub var is_missing = false

var retries = 0

task forecast {
  restart on planner.settled, @retries

  if @verdict is not none { @earlier = @verdict.take() }
  @charted = Chart()
  plan = planner.settled
  var running = await worker.keep(() => forecast_setup.begin(plan)) else {
    @is_missing = true
    await sleep(5s)
    @retries += 1
    return
  }

  @is_missing = false
  while @verdict is none {
    progress = await running.run((edit it) => it.run_on())
    @charted.append(progress.piece)
    @verdict = progress.outcome.map(outcome => Verdict.of(outcome, Layout.of(plan).sites))
  }
}
