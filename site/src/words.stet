// How times and distances are written.
import ./waves { ticks_per_minute }

const first_hour = 8

pub fn time_of_day(tick: Int) -> Text {
  minutes = tick / ticks_per_minute
  "{(first_hour + minutes / 60) % 24}:{(minutes % 60).zero_pad(2)}"
}

pub fn kilometers(centimeters: Int) -> Text { "{(F64(centimeters) / 100_000.0).to_fixed(1)} km" }

// As on a stopwatch.
pub fn duration(seconds: Int) -> Text {
  (minutes, rest) = (seconds / 60, (seconds % 60).zero_pad(2))
  if minutes < 60 {
    "{minutes}:{rest}"
  } else {
    "{minutes / 60}:{(minutes % 60).zero_pad(2)}:{rest}"
  }
}

// The time that many runners have lost between them. It's rounded up to a minute below ten hours,
// and down to an hour from there on.
pub fn runner_time(seconds: Int) -> Text {
  if seconds >= 10 * 3600 { return "{(seconds / 3600).with_commas()} h" }
  minutes = seconds.ceil_div(60)
  match (minutes / 60, minutes % 60) {
    (0, rest) => "{rest} min"
    (hours, 0) => "{hours} h"
    (hours, rest) => "{hours} h {rest} min"
  }
}

expect duration(8) == "0:08" and duration(3599) == "59:59" and duration(3725) == "1:02:05"
expect runner_time(2) == "1 min" and runner_time(7_203_000) == "2,000 h"
expect kilometers(953_000) == "9.5 km"
expect time_of_day(0) == "8:00" and time_of_day(3779) == "10:05"
