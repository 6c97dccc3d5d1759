import shading
import ./plan { Preset }
import ./routes { Routes, through }
import ./sample_routes { block_between }

fn shared_sites(layout: Layout) -> List<Site> {
  shared = layout.track.stretches(:long).filter(it => layout.track.stretches(:short).has(it))
  shared.map(stretch => layout.sites[stretch])
}

fn place(column: F32, row: F32) -> Vec2 { city.on_map(shading.vec2(column, row)) }

test "the usual courses are about ten and five kilometers, and share the Old Bridge" {
  layout = Layout.of(Preset.first_draft.plan())
  expect 950_000 < layout.track.length(:long) < 1_050_000
  expect 450_000 < layout.track.length(:short) < 550_000

  // College Avenue only gives its name to the junction where the short race comes in.
  names = Set.of(shared_sites(layout).map(site => city.blocks[site.block].street))
  expect names == Set.of(["College Avenue", "High Street", "Old Bridge", "Festival Avenue"])
}

test "a stretch is as wide as the plan says that its street is" {
  var plan = Preset.first_draft.plan()
  bridge = city.blocks.find_where(block => block.street == "Old Bridge") else panic("it's there")
  plan.widths[bridge] = 5
  layout = Layout.of(plan)
  narrow = layout.track.stretches(:short).filter(stretch => layout.track.capacity(stretch) == 25)
  expect narrow.size == steps_in(bridge) - 1
  expect narrow.all(stretch => (layout.sites[stretch].at - place(12, 5)).length() < 160)
}

// The races cross at column 6 and row 3, and don't meet again until the finish.
fn crossing_plan() -> Plan {
  long = through([(4, 12), (6, 12), (6, 2), (16, 2), (16, 5), (20, 5), (20, 9)])
  short = through([(4, 3), (9, 3), (9, 5), (15, 5), (15, 9), (20, 9)])
  Plan {
    ..Preset.first_draft.plan(),
    routes: Routes.of(long, short) catch _ { panic("they meet in order") },
  }
}

test "races that only cross share the junction" {
  layout = Layout.of(crossing_plan())
  expect shared_sites(layout).map(site => site.at) == [place(6, 3), place(20, 9)]
}

fn width_at(plan: Plan, column: F32, row: F32) -> Width? {
  layout = Layout.of(plan)
  layout.track.widths[try layout.sites.find_where(site => site.at == place(column, row))]
}

test "a crossing is as wide as the widest of its four streets, whichever race uses that" {
  var plan = crossing_plan()
  plan.widths.fill(5)
  plan.widths[block_between((6, 3), each((5, 3), (7, 3), (6, 2), (6, 4)))] = 9
  expect width_at(plan, 6, 3) == 9
}

test "a street that neither race uses doesn't widen a corner, a start or the finish" {
  var plan = crossing_plan()
  plan.widths.fill(24)
  for course in Course.all {
    for block in plan.blocks(course) { plan.widths[block] = 5 }
  }

  plan.widths[block_between((6, 12), (6, 11))] = 7
  plan.widths[block_between((19, 9), (20, 9))] = 6
  expect width_at(plan, 6, 12) == 7 and width_at(plan, 4, 12) == 5 and width_at(plan, 20, 9) == 6
}

data Pull { course: Course, held: u8, column: u8, row: u8 }

fn pulled_plan(pulls: [Pull]) -> Plan {
  var plan = Preset.first_draft.plan()
  for pull in pulls {
    held = Int(pull.held) % plan.routes.junctions(pull.course).size
    target = city.nearest_junction(place(F32(pull.column % 25), F32(pull.row % 16)))
    plan.routes = plan.routes.pulled(pull.course, held, target) catch _ { continue }
  }

  plan
}

test "however the routes are pulled, each course is an unbroken line from start to finish" (
  pulls: [Pull; 4],
) {
  layout = Layout.of(pulled_plan(pulls))
  for course in Course.all {
    points = layout.track.stretches(course).map(stretch => layout.sites[stretch].at)
    expect points.first() == city.on_map(city.start(course).on_grid())
    expect points.last() == place(20, 9)
    for k in 1..points.size { expect 8 < (points[k] - points[k - 1]).length() < 12 }
  }
}
