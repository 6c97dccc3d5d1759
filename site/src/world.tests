import test_tabs { css, role, wait }
import ./driver {
  color_at, colors_along, draw, is_asphalt, is_cool, is_grass, is_held, is_stain, is_warm, is_water,
  open_world, paint, play_until,
}

with test_tabs

test "the city has a river, bridges and parks" {
  set_time_limit(6m)
  tab = open_world()
  draw(tab)
  expect is_water(color_at(tab, 12, 7.5)) and not is_water(color_at(tab, 12, 8))
  expect is_grass(color_at(tab, 8.5, 8)) and not is_grass(color_at(tab, 8.5, 9.5))
}

test "each race's streets are paved, with curbs in its color" {
  set_time_limit(6m)
  tab = open_world()
  draw(tab)
  expect is_asphalt(color_at(tab, 19, 1)) and not is_asphalt(color_at(tab, 12, 2.1))
  expect colors_along(tab, 19, 0.7, 19, 1).any(is_warm)
  expect colors_along(tab, 16, 9.7, 16, 10).any(is_cool)

  finish_line = colors_along(tab, 19.8, 9.03, 20.2, 9.03)
  expect finish_line.any(color => color.r > 200 and color.b > 200)
    and finish_line.any(color => color.b < 35)

  // They share the last street.
  across = colors_along(tab, 19.6, 7.5, 20.4, 7.5)
  expect across.any(is_warm) and across.any(is_cool)
}

test "runners leave their pens, follow their own courses and gather at the finish" {
  set_time_limit(6m)
  tab = open_world()
  draw(tab)
  expect is_warm(color_at(tab, 3.2, 12)) and is_cool(color_at(tab, 3.2, 3))
  expect is_grass(color_at(tab, 19.9, 11.1)) and is_warm(color_at(tab, 1.4, 12))
  expect colors_along(tab, 7.5, 11, 7.8, 11).all(is_asphalt)

  play_until(tab, "8:36")
  draw(tab)
  (union_avenue, foundry_street) =
    (colors_along(tab, 7.5, 11, 7.8, 11), colors_along(tab, 6, 2, 6, 2.3))
  expect union_avenue.any(is_warm) and not union_avenue.any(is_cool)
  expect foundry_street.any(is_cool) and not foundry_street.any(is_warm)
  expect colors_along(tab, 9, 2.5, 9, 3).any(is_held)
  expect not union_avenue.any(is_held)
  expect is_grass(color_at(tab, 1.4, 12)) and is_cool(color_at(tab, 19.9, 11.1))
}

test "runners whom a jam keeps from the start line are held up, and flash white in their pen" {
  set_time_limit(6m)
  tab = open_world()
  paint(tab, 4, (5.4, 12), (5.6, 12))
  tab.type("Time", "10")
  wait(3s)

  // A long wave of 6,400 has been due by 8:10, and six minutes of a short one at 960 a minute.
  expect tab.texts(role(:timer)) == ["8:10"]
  expect tab.texts(css(".tally li"))[0] == "47,840 to start"
  draw(tab)
  expect colors_along(tab, 3.3, 12, 3.7, 12).any(is_held) and is_warm(color_at(tab, 2, 12))
}

test "the pavement keeps a stain where runners were held up, and only there" {
  set_time_limit(6m)
  tab = open_world()
  play_until(tab, "9:00")
  draw(tab)
  expect colors_along(tab, 10.5, 4.6, 10.5, 4.7).any(is_stain) and is_stain(color_at(tab, 8, 1))
  expect not colors_along(tab, 9, 13.6, 9, 14.4).any(is_stain)

  // Nobody is held up on Common Road, and just a few where it narrows into Foundry Street.
  expect colors_along(tab, 4.6, 12, 5, 12).all(is_asphalt) and not is_asphalt(color_at(tab, 6, 13))

  tab.click("Back to the start")
  draw(tab)
  expect is_asphalt(color_at(tab, 10.5, 5))
}
