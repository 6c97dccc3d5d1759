// A picture of the whole morning. Time runs to the right and each course runs upward, so each
// wave is a fan of slanting lines, and a jam is a bright patch where they bend.
import shading { Rgba, saturate, transparent, white }
import ./colors
import ./race { Race }
import ./runner { Stride }
import ./track { Course }

pub const ticks_per_column = 10

// Each race has a band of this many rows.
const rows = 56

// Each column has the short race's pixels and then the long race's, from start line to finish.
pub data Chart { pixels: List<u32> }

pub const column_size = 2 * rows

pub fn Chart.new() -> Chart { Chart { pixels: [] } }

pub fn Chart.add_column(edit self, race: Race) { @pixels += band(race, :short) + band(race, :long) }

pub fn Chart.append(edit self, later: Chart) { @pixels += later.pixels }

// The runners on one row's length of the course.
data Bin { count: Int = 0, held: Int = 0, strides: Int = 0 }

fn band(race: Race, course: Course) -> List<u32> {
  length = race.track.length(course)
  var bins = List.filled(rows, Bin {})
  for runner in race.runners {
    if runner.course != course or not (0 < runner.distance < length) { continue }
    edit bin = bins[runner.distance * rows / length]
    bin.count += 1
    bin.strides += runner.stride
    if runner.is_held { bin.held += 1 }
  }

  bins.map(bin => bin.color(course, F32(length / rows) / 100).to_packed())
}

// It's at its brightest with this many runners on each meter of the course.
const dense: F32 = 6

fn Bin.color(self, course: Course, meters: F32) -> Rgba {
  if @count == 0 { return transparent }
  running = colors.of_pace(course, Stride(@strides / @count))
  jammed = colors.lost_time.high.mix(white, saturate(F32(@held) / F32(@count) - 0.45))
  light = running.mix(jammed, saturate(F32(@held) / F32(@count) * 3.5))
  (light * saturate(F32(@count) / meters / dense).pow(0.9)).opaque()
}
