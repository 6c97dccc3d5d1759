// One running of a plan.
import ./field { Field, Starter }
import ./layout { Layout, is_laid_out }
import ./plan { Plan }
import ./race { Race }
import ./runner { Entrant }

// `starters` is in the same order as the race's runners.
pub type Morning {
  pub readonly plan: Plan,
  pub readonly layout: Layout,
  pub readonly starters: List<Starter>,
  pub readonly race: Race,
}
  // The race that's watched is always the plan's own, on its streets and with its starters.
  claim is_laid_out(@plan, @race.track, @layout.sites) and identical(@race.track, @layout.track)
  claim @race.runners.size == @starters.size
  claim every i, runner in @race.runners {
    @starters[i].entrant
      == Entrant { course: runner.course, stride: runner.stride, start: runner.start }
  }

pub fn Morning.of(take plan: Plan, field: Field) -> Morning {
  claim identical(result.plan, plan) and result.plan.is_line_up(result.starters, field)
  claim result.race.clock == 0

  layout = Layout.of(plan)
  starters = plan.line_up(field)
  race = Race.new(layout.track, starters.map(starter => starter.entrant))
  Morning { plan, layout, starters, race }
}

// Nobody is due before their gun, and the time from it to their finish is their wait plus their
// free-running time plus their delay, exactly.
pub proof fn time_adds_up(morning: Morning, field: Field, i: Size) {
  require morning.plan.is_line_up(morning.starters, field) and i < morning.starters.size

  spec (starter, runner) = (morning.starters[i], morning.race.runners[i])
  spec wait = morning.plan.wait_of(starter)
  claim wait >= 0
  claim if runner.finish is some(finish) {
    finish - morning.plan.gun_for(starter)
      == wait + runner.free_time(morning.race.track) + runner.delay
  }
}

// Runs the race toward a tick, by no more than `most_ticks`, and no further than its end. A race
// can't be run backward, so for an earlier tick it starts again.
pub fn Morning.seek(edit self, tick: Int, most_ticks: Int) {
  claim identical(@plan, old @plan) and @starters == old @starters

  if tick < @race.clock {
    @race = Race.new(@layout.track, @starters.map(starter => starter.entrant))
  }

  for _ in 0..min(tick - @race.clock, most_ticks) {
    if @race.is_over() { return }
    @race.tick()
  }
}
