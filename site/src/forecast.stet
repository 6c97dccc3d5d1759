// Runs the plan's whole morning in a worker, well ahead of the race that's being watched.
import worker
import ./field { Field }
import ./morning { Morning }
import ./planner
import ./verdict { Verdict }

// It's none while the plan is still being worked out.
pub var verdict: Verdict? = none

// The verdict on the plan before this one.
pub var earlier: Verdict? = none

task forecast {
  restart on planner.settled

  if @verdict is not none { @earlier = @verdict.take() }
  plan = planner.settled
  @verdict = await worker.run(() => {
    var morning = Morning.of(plan, Field.invent())
    morning.finish()
    Verdict.of(morning)
  })
}
