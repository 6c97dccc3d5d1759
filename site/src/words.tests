test "a loss of a few hours keeps its minutes" {
  expect runner_time(2 * 3600 + 46 * 60 + 50) == "2 h 47 min"
  expect runner_time(3598) == "1 h" and runner_time(35_998) == "10 h"
}

// What a reader takes a loss such as "2 h 47 min" to be.
fn seconds_in(loss: Str) -> Int? {
  match loss.replace(",", "").words().list() {
    [minutes, "min"] => (try minutes.to_int()) * 60
    [hours, "h"] => (try hours.to_int()) * 3600
    [hours, "h", minutes, "min"] => (try hours.to_int()) * 3600 + (try minutes.to_int()) * 60
    else => none
  }
}

test "no loss under ten hours reads too low, or a whole minute too high" {
  for seconds in 1..36_000 {
    written = runner_time(seconds)
    expect seconds_in(written) is some(taken) and seconds <= taken < seconds + 60
  }
}

test "a loss of ten hours or more is in whole hours, rounded down" (beyond: u32) {
  seconds = 36_000 + Int(beyond)
  expect seconds_in(runner_time(seconds)) == seconds - seconds % 3600
}
