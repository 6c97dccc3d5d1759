import test_tabs { TestColor, open_tab }
import ./tabs { color_at, draw, open_world }

with test_tabs

fn is_water(color: TestColor) -> Bool { color.b > color.g + 10 and color.g > color.r + 15 }

fn is_grass(color: TestColor) -> Bool { color.g > color.r + 10 and color.g > color.b }

test "the city has a river, bridges and parks" {
  set_time_limit(3m)
  tab = open_world()
  draw(tab)
  expect is_water(color_at(tab, 12, 7.5)) and not is_water(color_at(tab, 12, 8))
  expect is_grass(color_at(tab, 8.5, 8)) and not is_grass(color_at(tab, 8.5, 9.5))
}

test "the map zooms in and out" {
  set_time_limit(3m)
  tab = open_world()
  tab.click("Zoom in")
  tab.click("Zoom in")
  draw(tab)
  expect is_water(color_at(tab, 10, 7.5))

  tab.click("Show all")
  draw(tab)
  expect not is_water(color_at(tab, 10, 7.5))
}

test "a browser without a GPU is told so" {
  expect open_tab("/").is_visible("This page needs WebGPU.")
}
