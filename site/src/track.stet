// The streets as the rules see them: numbered stretches, and the courses that run through them.

// Distances are whole centimeters, so that nothing is ever rounded.
pub const stretch_length = 1000

// A runner needs two square meters, so ten meters of street hold five for each meter of width.
pub const places_per_meter = 5

pub const most_stretches = 8000

pub type Stretch = Int where 0 <= it < most_stretches

// In meters.
pub type Width = Int where 4 <= it <= 24

pub table Course | title: Str {
  long           | "Long race"
  short          | "Short race"
}

pub fn Course.other(self) -> Course {
  if self == :long { :short } else { :long }
}

// A stretch that both courses use has one number, and that's how the two races meet.
//
// The numbers rise along each course. So nobody can wait for someone who is waiting for them, and
// the streets can never lock solid.
pub type Track { pub readonly widths: List<Width>, long: List<Stretch>, short: List<Stretch> }
  claim is_course(@long, @widths.size) and is_course(@short, @widths.size)

fn is_course(stretches: [Stretch], stretch_count: Size) -> Bool {
  1 <= stretches.size <= most_stretches
    and stretches.all(stretch => stretch < stretch_count)
    and every i in 1..stretches.size { stretches[i - 1] < stretches[i] }
}

// Returns none if a course is empty, has a stretch with no width, or has numbers that don't rise.
pub fn Track.of(widths: List<Width>, long: List<Stretch>, short: List<Stretch>) -> Track? {
  claim (result is not none) == (is_course(long, widths.size) and is_course(short, widths.size))
  claim if result is some(track) {
    track.widths == widths and track.stretches(:long) == long and track.stretches(:short) == short
  }

  if not is_course(long, widths.size) or not is_course(short, widths.size) { return none }
  Track { widths, long, short }
}

pub fn Track.stretches(self, course: Course) -> [Stretch] {
  match course {
    :long => @long
    :short => @short
  }
}

pub fn Track.length(self, course: Course) -> Int { @stretches(course).size * stretch_length }

pub fn Track.capacity(self, stretch: Int) -> Int { @widths[stretch] * places_per_meter }

// It's none both before the start line and past the finish, where there's room for everyone.
pub fn Track.stretch_at(self, course: Course, distance: Int) -> Stretch? {
  if distance <= 0 or distance >= @length(course) { return none }
  @stretches(course)[distance / stretch_length]
}
