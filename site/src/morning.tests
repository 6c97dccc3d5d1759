import ./plan { Preset }

test "seeking goes a little at a time, and going back gives the same race again" {
  set_time_limit(2m)
  var morning = Morning.of(Preset.mass_start.plan(), Field.invent())
  morning.seek(60, 40)
  expect morning.race.clock == 40
  morning.seek(60, 40)
  earlier = morning.race
  expect earlier.clock == 60

  morning.seek(90, 40)
  morning.seek(60, 99)
  expect morning.race == earlier
}
