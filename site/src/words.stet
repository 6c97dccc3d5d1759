// How times and distances are written.
import ./waves { ticks_per_minute }

const first_hour = 8

pub fn time_of_day(tick: Int) -> Text {
  minutes = tick / ticks_per_minute
  "{(first_hour + minutes / 60) % 24}:{(minutes % 60).zero_pad(2)}"
}

pub fn kilometers(centimeters: Int) -> Text { "{(F64(centimeters) / 100_000.0).to_fixed(1)} km" }

expect kilometers(953_000) == "9.5 km"
expect time_of_day(0) == "8:00" and time_of_day(3779) == "10:05"
