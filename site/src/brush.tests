import shading { vec2 }
import test_tabs { css, wait }
import ./causes
import ./driver {
  await_clock, choose_brush, click_at, colors_along, drag, draw, is_asphalt, open_playing,
  open_world, paint, point_of, street_at,
}
import ./ledger { Ledger }
import ./plan { Preset }
import ./ribbon
import ./sample_plans { tangled_plan }
import ./sample_routes { doubling_back }
import ./track { Course, Width }

// The blocks that are painted by a stroke from point to point, in order of their ids.
fn painted_by(points: [Vec2], plan: Plan, layout: Layout, slack: F32) -> List<BlockId> {
  var painted = List<BlockId>()
  for k in 0..points.size {
    for block in blocks_under(plan, layout, points[max(k - 1, 0)], points[k], slack) {
      if not painted.has(block) { painted.push(block) }
    }
  }

  painted.sorted()
}

// With the whole map in view, a pixel is about four meters.
type Wobble = Int where -15 <= it <= 15

// The stretches from one of the pointer's events to the next.
type Haste = Int where 1 <= it <= 5

test "a stroke along a course paints all of its streets, and none that only the other race uses" (
  seed: u16,
  course: Course,
  wobble: Wobble,
  haste: Haste,
) {
  set_time_limit(2m)
  plan = tangled_plan(seed)
  layout = Layout.of(plan)
  points = layout.markers(course)
    .chunks(haste)
    .map(markers => markers[0].at + markers[0].side.normalize_or_zero() * F32(wobble))

  expect painted_by(points, plan, layout, 30) == plan.blocks(course).sorted()
}

test "a dab paints a street from within its slack of the curb, and not from farther off" (
  width: Width,
  slack: u8,
) {
  var plan = Preset.first_draft.plan()
  plan.widths.fill(width)
  layout = Layout.of(plan)

  // There's no other course to the south of Harbor Road.
  spot = layout.spot_at(city.on_map(vec2(8.5, 14)), 0) else panic("the long race goes there")
  curb = F32(width) * ribbon.widening / 2
  (near, far) = (curb + F32(slack) * 0.9 - 3, curb + F32(slack) * 1.1 + 3)
  expect painted_by([spot.at + vec2(0, near)], plan, layout, F32(slack))
    == [layout.sites[spot.stretch].block]
  expect painted_by([spot.at + vec2(0, far)], plan, layout, F32(slack)).is_empty()
}

// Where the mark is if this stretch is the only one that was charged.
fn mark_for(stretch: Size, layout: Layout) -> Vec2 {
  site = layout.sites[stretch]
  var ledger = Ledger([city.street_of(site.block)], [])
  ledger.by_stretch[0] = 1
  ledger.by_tick[city.street_of(site.block)].push(1)
  causes.bottlenecks_in(ledger, [site])[0].place()
}

// On a phone's map, the nearest pixel can be this many meters off each way.
type Miss = Int where -6 <= it <= 6

fn expect_marks_hit(plan: Plan, first: Size, miss: Vec2) {
  layout = Layout.of(plan)

  // The shortest block has 15 stretches.
  for stretch in first..layout.sites.size by 15 {
    (block, pointer) = (layout.sites[stretch].block, mark_for(stretch, layout) + miss)
    spot = layout.spot_aimed_at(pointer, 30) else panic("a mark is on a course")
    expect layout.sites[spot.stretch].block == block
    for place in [spot.at, pointer] { expect painted_by([place], plan, layout, 30) == [block] }
  }
}

test "whichever stretch is charged, its mark is where the brush and the card find its block alone" (
  seed: u16,
  east: Miss,
  south: Miss,
) {
  set_time_limit(2m)

  // The hardest street to find is a narrow one beside a wide one.
  var plan = tangled_plan(seed)
  for edit width in plan.widths {
    width = if width < 14 { 4 } else { 24 }
  }

  expect_marks_hit(plan, seed % 15, vec2(F32(east), F32(south)))
}

test "a narrow block's mark is found even where a wide boulevard is drawn over it" {
  set_time_limit(2m)
  var plan = Preset.first_draft.plan()
  plan.routes = doubling_back()
  for id, block in city.blocks {
    plan.widths[id] = if block.street is "Regent Parade" | "Coronation Drive" { 24 } else { 4 }
  }

  expect_marks_hit(plan, 0, vec2(F32(each(-6, 0, 6)), F32(each(-6, 0, 6))))
}

// ## On the page

test "painting changes the width of every street that the brush passes" with test_tabs {
  set_time_limit(6m)
  tab = open_world()
  paint(tab, 4, (7.5, 14), (9.5, 14))
  draw(tab)
  paved = [6.5, 7.5, 8.5, 9.5, 10.5].map(column => {
    colors_along(tab, F32(column), 13.7, F32(column), 14.3).count(is_asphalt)
  })

  expect paved[1..4].all(pixels => 1 <= pixels <= 4) and paved[0] > 12 and paved[4] > 12
  expect tab.is_visible("Long race, 9.5 km") and tab.is_enabled("Undo")
}

test "a stroke that's a little off the middle of a course leaves the other race's street alone"
    with test_tabs {
  set_time_limit(6m)
  tab = open_world()
  choose_brush(tab, 4)
  drag(tab, (8.5, 4.9), (9, 4.9))
  (x, y) = point_of(tab, 10.5, 4.9)
  tab.point_at(css("#map"), x, y)
  tab.pointer_up()
  expect street_at(tab, 9.5, 5) == "High Street, 4 m wide"
  expect street_at(tab, 9, 4.5) == "College Avenue, 18 m wide"
}

test "a finger that's near enough to begin a stroke is near enough to go on with it"
    with test_tabs {
  set_time_limit(6m)
  tab = open_world()
  tab.resize(390, 800)
  wait(200ms)
  choose_brush(tab, 4)
  ((x, y), (to_x, to_y)) = (point_of(tab, 17.5, 1), point_of(tab, 19.5, 1))
  tab.finger_down(css("#map"), x, y - 10.0)
  tab.finger_move(css("#map"), to_x, to_y - 10.0)
  tab.finger_up()

  tab.resize(1280, 800)
  wait(200ms)
  expect [16.5, 17.5, 18.5, 19.5, 20.5].map(column => street_at(tab, F32(column), 1))
    == [18, 4, 4, 4, 18].map(width => "Orchard Road, {width} m wide")
}

test "a dab that changes no width picks no runner, and leaves Undo and Redo alone" with test_tabs {
  set_time_limit(6m)
  tab = open_playing()
  await_clock(tab, "8:31")
  tab.type("Plan", "Well spaced")
  tab.click("Undo")
  choose_brush(tab, 14)
  await_clock(tab, "8:32")
  click_at(tab, point_of(tab, 12, 5))
  expect tab.count(css(".followed")) == 0
  expect tab.value("Plan") == "first_draft" and tab.is_disabled("Undo")

  // There are runners on the bridge, whom the other tool does pick.
  tab.click("Drag routes")
  click_at(tab, point_of(tab, 12, 5))
  expect tab.count(css(".followed")) == 1
  tab.click("Redo")
  expect tab.value("Plan") == "well_spaced"
}
