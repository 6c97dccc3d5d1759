import ./runner { Entrant }
import ./track { Stretch, Track }

// The rows of a column that aren't empty.
fn lit_rows(race: Race) -> List<Int> {
  var chart = Chart()
  chart.add_column(race)
  expect chart.pixels.size == 112
  List.filled_by(112, row => row).filter(row => chart.pixels[row] != 0)
}

test "a runner is charted in their own race's band, as far up it as they are along its course" {
  // A row is 20 m of the long course, and 10 m of the short one.
  numbers = List.filled_by(112, k => Stretch(k))
  track = Track.of(List.filled(112, 24), numbers, numbers[56..]) else panic("the numbers rise")
  var race = Race.new(track, [
    Entrant { course: :long, stride: 900, start: 0 },
    Entrant { course: :short, stride: 700, start: 10 },
  ])

  var charted = List<List<Int>>()
  while race.clock <= 130 {
    if race.clock is 0 | 10 | 20 | 90 | 130 { charted.push(lit_rows(race)) }
    race.tick()
  }

  expect charted == [[], [56 + 4], [7, 56 + 9], [56 + 40], []]
}
