// One running of a plan.
import ./field { Field, Starter }
import ./layout { Layout }
import ./plan { Plan }
import ./race { Race }

// `starters` is in the same order as the race's runners.
pub type Morning {
  pub readonly plan: Plan,
  pub readonly layout: Layout,
  pub readonly starters: List<Starter>,
  pub readonly race: Race,
}

pub fn Morning.of(take plan: Plan, field: Field) -> Morning {
  layout = Layout.of(plan)
  starters = plan.line_up(field)
  race = Race.new(layout.track, starters.map(starter => starter.entrant))
  Morning { plan, layout, starters, race }
}

// Runs the race toward a tick, by no more than `most_ticks`, and no further than its end. A race
// can't be run backward, so for an earlier tick it starts again.
pub fn Morning.seek(edit self, tick: Int, most_ticks: Int) {
  if tick < @race.clock {
    @race = Race.new(@layout.track, @starters.map(starter => starter.entrant))
  }

  for _ in 0..min(tick - @race.clock, most_ticks) {
    if @race.is_over() { return }
    @race.tick()
  }
}
