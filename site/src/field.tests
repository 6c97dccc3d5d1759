fn two_waves(course: Course) -> Waves {
  var waves = Waves.mass_start(entrants(course))
  waves.split(0)
  waves.set_gun(1, 40)
  waves
}

fn mean_pace(starters: [Starter], wave: Size) -> F64 {
  paces = starters.filter(it => it.wave == wave).map(it => pace_of(it.entrant.stride))
  paces.sum() / F64(paces.size)
}

test "all sixty thousand line up, once each" {
  (field, is_seeded) = (Field.invent(), each(true, false))
  starters = Course.all.flat_map(course => field.line_up(course, two_waves(course), 600, is_seeded))
  expect starters.map(it => it.bib).sorted() == List.filled_by(60_000, k => k + 1)
}

test "a wave crosses the line at a steady rate, from its own gun" {
  starters = Field.invent().line_up(:long, two_waves(:long), 600, true)
  for place, starter in starters {
    expected = if place < 16_000 { (0, place / 20) } else { (1, 1200 + (place - 16_000) / 20) }
    expect (starter.wave, Int(starter.entrant.start)) == expected
  }
}

test "seeding puts the faster runners in the first wave" {
  field = Field.invent()
  seeded = field.line_up(:short, two_waves(:short), 600, true)
  mixed = field.line_up(:short, two_waves(:short), 600, false)
  expect mean_pace(seeded, 1) - mean_pace(seeded, 0) > 100.0
  expect (mean_pace(mixed, 1) - mean_pace(mixed, 0)).abs() < 5.0
}

test "uneven waves take the bibs in order, even when the slower one goes first" {
  var waves = two_waves(:short)
  waves.resize(0, 1100)
  waves.set_gun(0, 90)
  starters = Field.invent().line_up(:short, waves, 600, true)
  (slower, faster) = (starters[..26_900], starters[26_900..])
  expect faster.map(it => it.bib).sorted() == List.filled_by(1100, k => 32_001 + k)
  expect faster.all(it => it.wave == 0) and slower.all(it => it.wave == 1)
  expect slower[0].entrant.start == 1200 and faster[0].entrant.start == 2700
}

expect stride_of(400.0) == 500 and pace_of(500) == 400.0
