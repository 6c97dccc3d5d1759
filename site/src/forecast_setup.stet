// Turns a plan into the plain data that the forecaster runs.
import ./city
import ./field { Field }
import ./forecaster { Forecaster }
import ./layout { Layout }
import ./morning { Morning }
import ./plan { Plan }
import ./waves

pub fn begin(plan: Plan) -> Forecaster {
  // The worker starts from the very race that the map does, and has the wait of everyone in it.
  claim result.race == Morning.of(plan, Field.invent()).race
  claim result.waits.map(ticks => Int(ticks))
    == Morning.of(plan, Field.invent()).starters.map(it => plan.wait_of(it))

  // It charges each stretch's own street, for each runner's own wave.
  claim result.ledger.streets.map(id => city.street_names[id])
    == Layout.of(plan).sites.map(site => city.blocks[site.block].street)
  claim result.ledger.waves
    == Morning.of(plan, Field.invent()).starters.map(it => waves.id_of(it.entrant.course, it.wave))

  layout = Layout.of(plan)
  (track, starters) = (layout.track, plan.line_up(Field.invent()))
  forecaster.begin(
    track.widths,
    copy track.stretches(:long),
    copy track.stretches(:short),
    starters.map(starter => starter.entrant),
    layout.sites.map(site => city.street_of(site.block)),
    starters.map(starter => waves.id_of(starter.entrant.course, starter.wave)),
    starters.map(starter => u32(plan.wait_of(starter))),
  )
}
