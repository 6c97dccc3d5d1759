// Charges each lost tick to the head of its queue.
import ./city { StreetId }
import ./race { Race }
import ./runner { Runner }
import ./tracing { head_from }
import ./waves { WaveId, wave_ids }

// `streets` has each stretch's street, and `waves` each runner's wave. The charges are in ticks:
// `by_tick[street]` has one for each tick so far, and `by_wave[wave]` one for each street.
pub data Ledger {
  streets: List<StreetId>,
  waves: List<WaveId>,
  by_stretch: List<u32>,
  by_tick: List<List<u32>>,
  by_wave: List<List<u32>>,
}
  where by_stretch.size == streets.size
    and by_tick.size == city.street_names.size
    and by_wave.size == wave_ids
    and by_wave.all(charges => charges.size == city.street_names.size)

pub fn Ledger.new(take streets: List<StreetId>, take waves: List<WaveId>) -> Ledger {
  claim result.streets == streets and result.waves == waves

  Ledger {
    by_stretch: List.filled(streets.size, u32(0)),
    by_tick: List.filled(city.street_names.size, List<u32>()),
    by_wave: List.filled(wave_ids, List.filled(city.street_names.size, u32(0))),
    streets,
    waves,
  }
}

// Charges the tick that the race has just run.
pub fn Ledger.charge(edit self, race: Race) {
  require @streets.size == race.track.widths.size and @waves.size == race.runners.size
  claim @streets == old @streets and @waves == old @waves

  // Each runner who lost it adds one to the stretch that they're traced to, to its street, and to
  // that street for their own wave. Nothing else is charged.
  claim every stretch, charge in @by_stretch {
    charge
      == (old @by_stretch)[stretch] + race.held.count(it => head_from(it.ahead, race) == stretch)
  }

  claim every street, charges in @by_tick {
    was = (old @by_tick)[street]
    charges.size == was.size + 1
      and charges[..was.size] == was
      and charges[was.size] == race.held.count(it => @streets[head_from(it.ahead, race)] == street)
  }

  claim every wave, charges in @by_wave {
    every street, charge in charges {
      charge
        == (old @by_wave)[wave][street] + race.held.count(
          it => @waves[it.runner] == wave and @streets[head_from(it.ahead, race)] == street
        )
    }
  }

  // So each is charged to exactly one street.
  claim @total() == old @total() + race.held.size
  claim every wave, charges in @by_wave {
    charges.sum() == (old @by_wave)[wave].sum() + race.held.count(it => @waves[it.runner] == wave)
  }

  heads = tracing.heads(race)
  var this_tick = List.filled(city.street_names.size, u32(0))
  for done, holdup in race.held {
    invariant this_tick.sum() == done
    invariant every street, charge in this_tick {
      charge == race.held[..done].count(it => @streets[head_from(it.ahead, race)] == street)
    }

    invariant every wave, charges in @by_wave {
      every street, charge in charges {
        charge
          == (old @by_wave)[wave][street] + race.held[..done].count(
            it => @waves[it.runner] == wave and @streets[head_from(it.ahead, race)] == street
          )
      }
    }

    invariant every wave, charges in @by_wave {
      charges.sum()
        == (old @by_wave)[wave].sum() + race.held[..done].count(it => @waves[it.runner] == wave)
    }

    head = heads[holdup.ahead]
    street = @streets[head]
    @by_stretch[head] += 1
    this_tick[street] += 1
    @by_wave[@waves[holdup.runner]][street] += 1
  }

  for street, charge in this_tick {
    invariant @by_tick.size == this_tick.size and every k, charges in @by_tick {
      charges == if k < street { (old @by_tick)[k] + [this_tick[k]] } else { (old @by_tick)[k] }
    }

    invariant @by_tick.sum(charges => charges.sum()) == old @total() + this_tick[..street].sum()

    @by_tick[street].push(charge)
  }
}

// ## The words for its claims

// The streets' charges add up to everyone's delay exactly, and so do each wave's to that wave's.
pub spec fn Ledger.adds_up(self, delays: [u32]) -> Bool {
  delays.size == @waves.size
    and @total() == delays.sum()
    and every wave, charges in @by_wave { charges.sum() == delay_of(wave, @waves, delays) }
}

pub spec fn Ledger.total(self) -> Int { @by_tick.sum(charges => charges.sum()) }

spec fn delay_of(wave: Int, waves: [WaveId], delays: [u32]) -> Int {
  range_list(0, waves.size).sum(i => if waves[i] == wave { delays.get(i) else 0 } else { 0 })
}

// The delay that a tick adds, to everyone and to each wave, is one for each runner who is held.
pub proof fn held_lost_a_tick(before: [Runner], race: Race, waves: [WaveId]) {
  require before.size == race.runners.size and waves.size == before.size
  require every i, runner in race.runners { runner.delay == before[i].delay + Int(runner.is_held) }

  spec (was, now) = (before.map(it => it.delay), race.runners.map(it => it.delay))
  claim now.sum() == was.sum() + race.held.size
  claim every wave: Int {
    delay_of(wave, waves, now)
      == delay_of(wave, waves, was) + race.held.count(it => waves[it.runner] == wave)
  }

  all = range_list(0, before.size)
  prove every wave: Int {
    delay_of(wave, waves, now)
      == delay_of(wave, waves, was) + all.count(i => race.runners[i].is_held and waves[i] == wave)
  }

  prove every wave: Int {
    race.held.count(it => waves[it.runner] == wave)
      == all.filter(i => race.runners[i].is_held).count(i => waves[i] == wave)
  }
}
