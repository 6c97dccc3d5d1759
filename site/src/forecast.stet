// Runs the plan's whole morning in a worker, well ahead of the race that's being watched.
import worker
import ./chart { Chart }
import ./field { Field }
import ./forecaster { Forecaster }
import ./layout { Layout }
import ./morning { Morning }
import ./plan { Plan }
import ./planner
import ./verdict { Verdict }

// It grows as the worker gets on.
pub var charted = Chart()

// It's none while the plan is still being worked out.
pub var verdict: Verdict? = none

// The last verdict that was reached before this plan's.
pub var earlier: Verdict? = none

// Whether the worker couldn't be downloaded the last time that it was needed.
pub var is_missing = false

var retries = 0

task forecast {
  restart on planner.settled, @retries

  if @verdict is not none { @earlier = @verdict.take() }
  @charted = Chart()
  plan = planner.settled
  var ahead = await worker.keep(() => begin(plan)) else {
    @is_missing = true
    await sleep(5s)
    @retries += 1
    return
  }

  @is_missing = false
  while @verdict is none {
    progress = await ahead.run((edit it) => it.run_on())
    @charted.append(progress.piece)
    @verdict = progress.outcome.map(outcome => Verdict.of(outcome, Layout.of(plan).sites))
  }
}

fn begin(plan: Plan) -> Forecaster {
  // The worker starts from the very race that the map does.
  claim result.race == Morning.of(plan, Field.invent()).race

  track = Layout.of(plan).track
  entrants = plan.line_up(Field.invent()).map(starter => starter.entrant)
  forecaster.begin(
    track.widths,
    copy track.stretches(:long),
    copy track.stretches(:short),
    entrants,
  )
}
