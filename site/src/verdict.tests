import ./field { Field }
import ./layout { Layout }
import ./plan { Plan, Preset }
import ./track { Course }

fn verdict_on(plan: Plan) -> Verdict {
  layout = Layout.of(plan)
  (track, entrants) = (layout.track, plan.line_up(Field.invent()).map(starter => starter.entrant))
  var ahead = forecaster.begin(
    track.widths,
    copy track.stretches(:long),
    copy track.stretches(:short),
    entrants,
  )
  loop {
    if ahead.run_on().outcome is some(outcome) { return Verdict.of(outcome, layout.sites) }
  }
}

test "everyone finishes, and spacing the waves out trades delay for a longer morning" {
  set_time_limit(10m)
  (draft, spaced) = (verdict_on(Preset.first_draft.plan()), verdict_on(Preset.well_spaced.plan()))
  expect spaced.mean_delay_seconds * 4 < draft.mean_delay_seconds
  expect spaced.never_held_percent > draft.never_held_percent
  expect spaced.last_finish > draft.last_finish
}

test "a pinched street loses most time in the queue that leads up to it" {
  set_time_limit(10m)
  var plan = Preset.well_spaced.plan()

  // This is Harbor Road, from column 8 to column 9.
  plan.widths[plan.streets(:long)[6]] = 4
  worst = verdict_on(plan).troubles[0]
  expect worst.street == "Harbor Road"
  expect city.on_grid(worst.at).x < 8.1 and city.on_grid(worst.at).y > 11.9
}

test "everyone finishes even if every street is as narrow as it can be" {
  set_time_limit(10m)
  var plan = Preset.mass_start.plan()
  plan.widths.fill(4)

  // The starters are let loose on wide first streets, so that the queues reach back into the pens.
  for course in Course.all { plan.widths[plan.streets(course)[0]] = 24 }
  verdict = verdict_on(plan)
  expect verdict.mean_delay_seconds > 3600 and verdict.last_finish < 8 * 1800
}
