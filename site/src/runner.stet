// One runner, and the rules for a single stride.
import ./track { Course, Stretch, Track, stretch_length }
import ./turns

pub const seconds_per_tick = 2

// How far a runner goes in a tick. It's less than a stretch, so that nobody can jump one.
pub type Stride = Int where 0 < it < stretch_length

// `start` is the tick at which the runner is due to cross the start line.
pub data Entrant { course: Course, stride: Stride, start: u32 }

// `delay` counts the ticks for which the runner has been held up, and `is_held` says whether the
// latest was one of them. `finish` is the tick at which they crossed the finish line.
pub data Runner {
  course: Course,
  stride: Stride,
  start: u32,
  distance: u32 = 0,
  delay: u32 = 0,
  is_held: Bool = false,
  finish: u32? = none,
}

// The runner with this index lost a tick, because the stretch `ahead` was full. `here` is the one
// that they stand on, which is none in a pen.
pub data Holdup { runner: Size, course: Course, here: Stretch?, ahead: Stretch }

pub fn Entrant.lined_up(self) -> Runner {
  Runner { course: @course, stride: @stride, start: @start }
}

pub fn Runner.is_racing(self, clock: u32) -> Bool { @start <= clock and @finish is none }

pub fn Runner.stretch(self, track: Track) -> Stretch? {
  claim result == turns.standing(self, track)

  track.stretch_at(@course, @distance)
}

// Where one more stride would put the runner.
pub fn Runner.stretch_ahead(self, track: Track) -> Stretch? {
  claim result == turns.heading(self, track)

  track.stretch_at(@course, Int(@distance) + @stride)
}

// The ticks that the whole course would take with nobody else on it.
pub fn Runner.free_time(self, track: Track) -> Int {
  claim (result - 1) * @stride < turns.course_length(track, @course) <= result * @stride

  // So the page can show this and the delay as the two parts of a finishing time.
  claim if @finish is some(finish) and turns.has_exact_time(self, track) {
    finish - @start == result + @delay
  }

  track.length(@course).ceil_div(@stride)
}
