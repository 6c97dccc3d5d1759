// Runs the plan's whole morning in a worker, well ahead of the race that's being watched.
import worker
import ./chart { Chart }
import ./city
import ./field { Field }
import ./forecaster { Forecaster }
import ./layout { Layout }
import ./morning { Morning }
import ./plan { Plan }
import ./planner
import ./verdict { Verdict }
import ./waves

// It grows as the worker gets on.
pub var charted = Chart()

// It's none while the plan is still being worked out.
pub var verdict: Verdict? = none

// The verdict, for as long as it's of the plan that's on the screen.
pub live advice = if planner.is_dragging { none } else { @verdict }

// The last verdict that was reached before this plan's.
pub var earlier: Verdict? = none

// Whether the worker couldn't be downloaded the last time that it was needed.
pub var is_missing = false

var retries = 0

task forecast {
  restart on planner.settled, @retries

  if @verdict is not none { @earlier = @verdict.take() }
  @charted = Chart()
  plan = planner.settled
  var ahead = await worker.keep(() => begin(plan)) else {
    @is_missing = true
    await sleep(5s)
    @retries += 1
    return
  }

  @is_missing = false
  waits = await ahead.run((edit it) => copy it.waits)
  while @verdict is none {
    progress = await ahead.run((edit it) => it.forecaster.run_on())
    @charted.append(progress.piece)
    @verdict = progress.outcome.map(outcome => Verdict.of(outcome, waits, Layout.of(plan).sites))
  }
}

// What the worker holds. The runners' waits are in ticks, and are known before the race is run.
type Ahead { forecaster: Forecaster, waits: List<Int> }

fn begin(plan: Plan) -> Ahead {
  // The worker starts from the very race that the map does, and has the wait of everyone in it.
  claim result.forecaster.race == Morning.of(plan, Field.invent()).race
  claim result.waits == Morning.of(plan, Field.invent()).starters.map(it => plan.wait_of(it))

  // It charges each stretch's own street, for each runner's own wave.
  claim result.forecaster.ledger.streets.map(id => city.street_names[id])
    == Layout.of(plan).sites.map(site => city.blocks[site.block].street)
  claim result.forecaster.ledger.waves
    == Morning.of(plan, Field.invent()).starters.map(it => waves.id_of(it.entrant.course, it.wave))

  layout = Layout.of(plan)
  (track, starters) = (layout.track, plan.line_up(Field.invent()))
  Ahead {
    forecaster: forecaster.begin(
      track.widths,
      copy track.stretches(:long),
      copy track.stretches(:short),
      starters.map(starter => starter.entrant),
      layout.sites.map(site => city.street_of(site.block)),
      starters.map(starter => waves.id_of(starter.entrant.course, starter.wave)),
    ),
    waits: starters.map(starter => plan.wait_of(starter)),
  }
}
