part of field

// The ranks before the wave, in it and after it are all different, so none of those three groups
// can have more than its share. They add up to the whole field, so none has less.
proof fn wave_is_filled(waves: Waves, wave: Int, ranks: [Size]) {
  require ranks.size == waves.entrants and is_seeding(ranks) and 0 <= wave < waves.list.size
  claim ranks.count(it => takes(waves, wave, it)) == waves.list[wave].size

  ahead = waves.list[..wave].sum(it => it.size)
  behind = ahead + waves.list[wave].size
  pigeonhole_in_range(ranks.filter(it => it < ahead), it => it, 0, ahead)
  pigeonhole_in_range(ranks.filter(it => takes(waves, wave, it)), it => it, ahead, behind)
  pigeonhole_in_range(ranks.filter(it => it >= behind), it => it, behind, ranks.size)
}

proof fn bib_has_one_wave(field: Field, a: Starter, b: Starter, waves: Waves, is_seeded: Bool) {
  require field.is_in_own_wave(a, waves, is_seeded) and field.is_in_own_wave(b, waves, is_seeded)
  require a.entrant.course == b.entrant.course
  claim if a.bib == b.bib { a.wave == b.wave }
}

proof fn slots_hold_everyone(waves: Waves, slots: [Slot]) {
  require is_permutation(slots.map(slot => slot.wave), range_list(0, waves.list.size))
  claim slots.sum(slot => waves.list[slot.wave].size) == waves.entrants

  prove slots.sum(slot => waves.list[slot.wave].size)
    == slots.map(slot => slot.wave).sum(wave => waves.list[wave].size)
}

pub proof fn races_come_apart(mixed: [Starter], long: [Starter], short: [Starter]) {
  require is_permutation(mixed, long + short)
  require every starter in long { starter.entrant.course == :long }
  require every starter in short { starter.entrant.course == :short }
  claim is_permutation(of_race(mixed, :long), long)
    and is_permutation(of_race(mixed, :short), short)

  prove of_race(short, :short) == short and of_race(long, :short).size == 0
}

pub proof fn order_is_free(field: Field, shuffled: [Starter], starters: [Starter]) {
  require is_permutation(shuffled, starters)
  claim every course: Course, waves: Waves, per_minute: Int, is_seeded: Bool {
    if field.is_line_up(starters, course, waves, per_minute, is_seeded) {
      field.is_line_up(shuffled, course, waves, per_minute, is_seeded)
    }
  }
}
