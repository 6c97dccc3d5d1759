import test_tabs { TestColor, open_tab }
import ./tabs { color_at, colors_along, draw, open_world }

with test_tabs

fn is_water(color: TestColor) -> Bool { color.b > color.g + 10 and color.g > color.r + 15 }

fn is_grass(color: TestColor) -> Bool { color.g > color.r + 10 and color.g > color.b }

fn is_asphalt(color: TestColor) -> Bool { (color.r, color.g, color.b) == (0x22, 0x28, 0x38) }

fn is_warm(color: TestColor) -> Bool { color.r > 110 and color.r > color.b + 40 }

fn is_cool(color: TestColor) -> Bool {
  max(color.g, color.b) > max(color.r + 50, 100) and color.g > color.r
}

test "the city has a river, bridges and parks" {
  set_time_limit(3m)
  tab = open_world()
  draw(tab)
  expect is_water(color_at(tab, 12, 7.5)) and not is_water(color_at(tab, 12, 8))
  expect is_grass(color_at(tab, 8.5, 8)) and not is_grass(color_at(tab, 8.5, 9.5))
}

test "each race's streets are paved, with curbs in its color" {
  set_time_limit(3m)
  tab = open_world()
  draw(tab)
  expect is_asphalt(color_at(tab, 19, 1)) and not is_asphalt(color_at(tab, 12, 2.1))
  expect colors_along(tab, 19, 0.7, 19, 1).any(is_warm)
  expect colors_along(tab, 16, 9.7, 16, 10).any(is_cool)

  // They share the last street.
  across = colors_along(tab, 19.6, 7.5, 20.4, 7.5)
  expect across.any(is_warm) and across.any(is_cool)
}

test "the map zooms in and out" {
  set_time_limit(3m)
  tab = open_world()
  tab.click("Zoom in")
  tab.click("Zoom in")
  draw(tab)
  expect is_water(color_at(tab, 10, 7.5))

  tab.click("Show all")
  draw(tab)
  expect not is_water(color_at(tab, 10, 7.5))
}

test "a browser without a GPU is told so" {
  expect open_tab("/").is_visible("This page needs WebGPU.")
}
