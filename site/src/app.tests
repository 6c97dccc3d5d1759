import test_tabs { css, open_tab, role, wait }
import ./driver { color_at, colors_along, draw, is_warm, open_world, play_until }

with test_tabs

test "the race is drawn again after the GPU is lost" {
  set_time_limit(6m)
  tab = open_world()
  play_until(tab, "8:02")
  tab.lose_gpu(1s)
  wait(4s)
  draw(tab)
  expect tab.texts(role(:timer)) == ["8:02"] and colors_along(tab, 4.5, 12, 4.7, 12).any(is_warm)
}

test "the page fits a phone" {
  set_time_limit(6m)
  tab = open_world()
  tab.resize(390, 800)
  draw(tab)
  expect not tab.overflows_horizontally(css("html")) and is_warm(color_at(tab, 3.2, 12))
}

test "random use of the controls breaks nothing" {
  set_time_limit(10m)
  open_world().run_random_steps(25)
}

test "a browser without a GPU is told so" {
  expect open_tab("/").is_visible("This page needs WebGPU.")
}
