// Runs the plan's whole morning in a worker, well ahead of the race that's being watched.
import worker
import ./chart { Chart }
import ./field { Field }
import ./morning { Morning }
import ./planner
import ./verdict { Verdict }

// It grows as the worker gets on.
pub var charted = Chart()

// It's none while the plan is still being worked out.
pub var verdict: Verdict? = none

// The verdict on the plan before this one.
pub var earlier: Verdict? = none

// The worker reports after every five minutes of the race.
const columns_at_a_time = 15

task forecast {
  restart on planner.settled

  if @verdict is not none { @earlier = @verdict.take() }
  @charted = Chart()
  plan = planner.settled
  var ahead = await worker.keep(() => Morning.of(plan, Field.invent())) else return
  while @verdict is none {
    (part, ending) = await ahead.run((edit morning) => run_on(edit morning))
    @charted.append(part)
    @verdict = ending
  }
}

fn run_on(edit morning: Morning) -> (Chart, Verdict?) {
  var part = Chart()
  for _ in 0..columns_at_a_time {
    part.add_column(morning.race)
    morning.seek(morning.race.clock + chart.ticks_per_column, chart.ticks_per_column)
  }

  (part, if morning.is_over() { Verdict.of(morning) } else { none })
}
