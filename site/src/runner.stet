// One runner, and the rules for a single stride.
import ./track { Course, Stretch, Track, stretch_length }

pub const seconds_per_tick = 2

// How far a runner goes in a tick. It's less than a stretch, so that nobody can jump one.
pub type Stride = Int where 0 < it < stretch_length

// `start` is the tick at which the runner is due to cross the start line.
pub data Entrant { course: Course, stride: Stride, start: u32 }

// `delay` counts the ticks for which the runner has been held up, and `is_held` says whether the
// latest was one of them. `finish` is the tick at which they crossed the finish line.
pub data Runner {
  course: Course,
  stride: Stride,
  start: u32,
  distance: u32 = 0,
  delay: u32 = 0,
  is_held: Bool = false,
  finish: u32? = none,
}

pub fn Entrant.lined_up(self) -> Runner {
  Runner { course: @course, stride: @stride, start: @start }
}

pub fn Runner.is_racing(self, clock: u32) -> Bool { @start <= clock and @finish is none }

pub fn Runner.stretch(self, track: Track) -> Stretch? { track.stretch_at(@course, @distance) }

// Where one more stride would put the runner.
pub fn Runner.stretch_ahead(self, track: Track) -> Stretch? {
  track.stretch_at(@course, Int(@distance) + @stride)
}

// The ticks that the whole course would take with nobody else on it.
pub fn Runner.free_time(self, track: Track) -> Int { track.length(@course).ceil_div(@stride) }

// Every tick since the runner's start was either one full stride or one tick of delay, and they
// finished with the first stride that reached the line.
pub spec fn Runner.is_accounted_for(self, track: Track, clock: Int) -> Bool {
  ticks = max((@finish else clock) - @start, 0)
  @distance == (ticks - @delay) * @stride
    and @distance < track.length(@course) + @stride
    and (@finish is not none) == (@distance >= track.length(@course))
}

pub spec fn Runner.has_exact_time(self, track: Track) -> Bool {
  if @finish is some(finish) { finish - @start == @free_time(track) + @delay } else { true }
}
