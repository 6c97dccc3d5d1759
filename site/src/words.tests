test "a loss of a few hours keeps its minutes" {
  expect runner_time(2 * 3600 + 46 * 60 + 50) == "2 h 47 min"
  expect runner_time(3598) == "1 h" and runner_time(35_998) == "10 h"
}
