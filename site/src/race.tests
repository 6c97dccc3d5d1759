import ./sample_races { pack }
import ./track { Course, Stretch, Width }

// Both courses begin apart, and then share stretches 2 and 3.
fn merging_track(shared_width: Width) -> Track {
  Track.of([24, 24, shared_width, shared_width], [0, 2, 3], [1, 2, 3])
    else panic("the numbers rise")
}

fn run_to_end(track: Track, entrants: [Entrant]) -> Race {
  var race = Race.new(track, entrants)
  while race.runners.any(runner => runner.finish is none) { race.tick() }
  race
}

test "a lone runner takes the free-running time, counted from their own start" {
  race = run_to_end(merging_track(4), pack(1, :long, 700, 10))
  expect race.runners[0].finish == 15 and race.runners[0].delay == 0
  expect race.stains == [0, 0, 0, 0]
}

test "a street that's four meters wide takes twenty runners, and holds up the next" {
  expect run_to_end(merging_track(4), pack(20, :long, 500, 0)).stains.sum() == 0

  race = run_to_end(merging_track(4), pack(21, :long, 500, 0))
  expect race.runners[20].delay == 2 and race.runners[20].finish == 8
  expect race.stains == [2, 0, 0, 0]
}

test "two races collide where they merge, unless they come at different times" {
  long = pack(15, :long, 500, 0)
  expect run_to_end(merging_track(4), long + pack(15, :short, 500, 0)).stains == [0, 20, 0, 0]
  expect run_to_end(merging_track(4), long + pack(15, :short, 500, 2)).stains.sum() == 0
}

test "someone who can't get over the start line stains their own course's first stretch" {
  track = Track.of([24, 4, 24], [0, 2], [1, 2]) else panic("the numbers rise")
  expect run_to_end(track, pack(1, :short, 500, 1) + pack(20, :short, 500, 0)).stains == [0, 1, 0]
}

test "a fast runner overtakes a slow pack only if the street has room" {
  field = pack(20, :long, 100, 0) + pack(1, :long, 900, 20)
  (narrow, wide) = (run_to_end(merging_track(4), field), run_to_end(merging_track(5), field))
  expect wide.runners[20].finish == 24 and wide.runners[0].finish == 30
  expect narrow.runners[20].finish == 31 and narrow.runners[0].finish == 30
}

test "a track is refused if its courses could wait for each other" {
  expect Track.of([4, 4], [0, 1], [1, 0]) is none
  expect Track.of([4, 4], [0, 1, 0], [1]) is none
  expect Track.of([4, 4], [0, 2], [1]) is none
  expect Track.of([4, 4], [], [1]) is none
}

type PackSize = Int where 0 <= it <= 30
type BriskStride = Int where 200 <= it < 1000
type EarlyTick = Int where 0 <= it <= 6
data Pack { size: PackSize, course: Course, stride: BriskStride, start: EarlyTick }

// This model keeps no tallies, and counts heads at every turn.
fn expect_as_modeled(
  widths: List<Width>,
  long: List<Stretch>,
  short: List<Stretch>,
  packs: [Pack],
) {
  field = packs.flat_map(it => pack(it.size, it.course, it.stride, u32(it.start)))
  var distances = List.filled(field.size, 0), finishes = List.filled(field.size, 0)
  var stretches = List.filled(field.size, -1), stains = List.filled(widths.size, 0), clock = 0
  while finishes.has(0) {
    for i, entrant in field {
      if entrant.start > clock or finishes[i] > 0 { continue }
      reached = distances[i] + entrant.stride
      next: Int = (if entrant.course == :long { long } else { short }).get(reached / 1000) else -1
      if next >= 0
          and next != stretches[i]
          and stretches.count(it => it == next) == widths[next] * 5 {
        stains[if distances[i] == 0 { next } else { stretches[i] }] += 1
        continue
      }

      (distances[i], stretches[i]) = (reached, next)
      if next < 0 { finishes[i] = clock + 1 }
    }

    clock += 1
  }

  race = run_to_end(Track.of(widths, long, short) else panic("the numbers rise"), field)
  expect race.runners.map(runner => Int(runner.finish else 0)) == finishes
  expect race.stains.map(stain => Int(stain)) == stains
}

test "finishes and stains match a plain model" (packs: [Pack; 4]) {
  expect_as_modeled([24, 24, 4, 4], [0, 2, 3], [1, 2, 3], packs)
}

type Users = long | short | both
type NarrowWidth = Int where 4 <= it <= 6
data Paving { users: Users, width: NarrowWidth }

test "they match it on courses of different lengths, which part and meet again" (
  pavings: [Paving; 5],
  packs: [Pack; 4],
) {
  all = pavings[..] + [Paving { users: :both, width: 5 }]
  numbers = List.filled_by(all.size, k => Stretch(k))
  (long, short) =
    (numbers.filter(k => all[k].users != :short), numbers.filter(k => all[k].users != :long))
  expect_as_modeled(all.map(it => Width(it.width)), long, short, packs)
}
