import ./plan { Preset }
import ./poses { Doing }
import ./runner { Entrant }
import ./track { Course }

test "a runner is drawn between the curbs of their own course, near their true place" {
  (layout, course) = (Layout.of(Preset.first_draft.plan()), each(Course.all))
  (own, markers) = (layout.markers(course), all_markers(layout))
  for k, marker in own {
    starter = Starter {
      entrant: Entrant { course, stride: 500, start: 0 },
      bib: k,
      wave: 0,
      place: 0,
    }

    placed = Look.of(starter, layout)
      .placement(Pose { doing: :held, distance: F32(k) + 0.999 }, 0, markers)
    expect own[max(k - 2, 0)..k + 1].any(it => (placed.at - it.at).length() < it.side.length() + 3)
    expect placed.heading.dot(marker.side.perpendicular()) < 0
  }
}

test "between ticks a runner glides forward, unless they're held up" {
  layout = Layout.of(Preset.first_draft.plan())
  entrant = Entrant { course: :short, stride: 600, start: 0 }
  look = Look.of(Starter { entrant, bib: 7, wave: 0, place: 0 }, layout)
  doing = each(Doing.running, Doing.held)
  before = look.placement(Pose { doing, distance: 15 }, 1, all_markers(layout))
  after = look.placement(Pose { doing, distance: 15 }, 0, all_markers(layout))
  meters = (after.at - before.at).dot(after.heading)
  expect if doing == :held { meters == 0 } else { 5.5 < meters < 6.5 }
}
