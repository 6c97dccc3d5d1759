import shading { vec2 }
import ./causes
import ./ledger { Ledger }
import ./plan { Preset }
import ./ribbon
import ./sample_plans { tangled_plan }
import ./sample_routes { doubling_back }
import ./track { Course, Width }

// The streets that are painted by a stroke from point to point, in order of their ids.
fn painted_by(points: [Vec2], plan: Plan, layout: Layout, slack: F32) -> List<StreetId> {
  var painted = List<StreetId>()
  for k in 0..points.size {
    for street in streets_under(plan, layout, points[max(k - 1, 0)], points[k], slack) {
      if not painted.has(street) { painted.push(street) }
    }
  }

  painted.sorted()
}

// With the whole map in view, a pixel is about four meters.
type Wobble = Int where -15 <= it <= 15

// The stretches from one of the pointer's events to the next.
type Haste = Int where 1 <= it <= 5

test "a stroke along a course paints all of its streets, and none that only the other race uses" (
  seed: u16,
  course: Course,
  wobble: Wobble,
  haste: Haste,
) {
  set_time_limit(2m)
  plan = tangled_plan(seed)
  layout = Layout.of(plan)
  points = layout.markers(course)
    .chunks(haste)
    .map(markers => markers[0].at + markers[0].side.normalize_or_zero() * F32(wobble))

  expect painted_by(points, plan, layout, 30) == plan.streets(course).sorted()
}

test "a dab paints a street from within its slack of the curb, and not from farther off" (
  width: Width,
  slack: u8,
) {
  var plan = Preset.first_draft.plan()
  plan.widths.fill(width)
  layout = Layout.of(plan)

  // There's no other course to the south of Harbor Road.
  spot = layout.spot_at(city.on_map(vec2(8.5, 14)), 0) else panic("the long race goes there")
  curb = F32(width) * ribbon.widening / 2
  (near, far) = (curb + F32(slack) * 0.9 - 3, curb + F32(slack) * 1.1 + 3)
  expect painted_by([spot.at + vec2(0, near)], plan, layout, F32(slack))
    == [layout.sites[spot.stretch].street]
  expect painted_by([spot.at + vec2(0, far)], plan, layout, F32(slack)).is_empty()
}

// Where the mark is if this stretch is the only one that was charged.
fn mark_for(stretch: Size, layout: Layout) -> Vec2 {
  site = layout.sites[stretch]
  var ledger = Ledger([city.name_id(site.street)], [])
  ledger.by_stretch[0] = 1
  ledger.by_tick[city.name_id(site.street)].push(1)
  causes.bottlenecks_in(ledger, [site])[0].place()
}

// On a phone's map, the nearest pixel can be this many meters off each way.
type Miss = Int where -6 <= it <= 6

fn expect_marks_hit(plan: Plan, first: Size, miss: Vec2) {
  layout = Layout.of(plan)

  // The shortest block has 15 stretches.
  for stretch in first..layout.sites.size by 15 {
    (block, pointer) = (layout.sites[stretch].street, mark_for(stretch, layout) + miss)
    spot = layout.stretch_at(pointer, 30) else panic("a mark is on a course")
    expect layout.sites[spot.stretch].street == block
    for place in [spot.at, pointer] { expect painted_by([place], plan, layout, 30) == [block] }
  }
}

test "whichever stretch is charged, its mark is where the brush and the card find its block alone" (
  seed: u16,
  east: Miss,
  south: Miss,
) {
  set_time_limit(2m)

  // The hardest street to find is a narrow one beside a wide one.
  var plan = tangled_plan(seed)
  for edit width in plan.widths {
    width = if width < 14 { 4 } else { 24 }
  }

  expect_marks_hit(plan, seed % 15, vec2(F32(east), F32(south)))
}

test "a narrow block's mark is found even where a wide boulevard is drawn over it" {
  set_time_limit(2m)
  var plan = Preset.first_draft.plan()
  plan.routes = doubling_back()
  for id, street in city.streets {
    plan.widths[id] = if street.name is "Regent Parade" | "Coronation Drive" { 24 } else { 4 }
  }

  expect_marks_hit(plan, 0, vec2(F32(each(-6, 0, 6)), F32(each(-6, 0, 6))))
}
