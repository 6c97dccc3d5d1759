// The copy of the plan that the browser keeps, which all of its tabs share.
import json
import ./plan { Plan, Preset }

pub const key = "plan"

// What the browser held when this tab last read it or wrote it.
var text = Storage.get(:local, key)

live found = if @text is some(text) { json.try_decode<Plan>(text) } else { none }

pub live kept = @found else Preset.first_draft.plan()
pub live is_unreadable = @text is not none and @found is none

// Whether the browser wouldn't take the latest change.
pub var was_refused = false

pub fn keep(plan: Plan) {
  written = json.encode(plan)
  @was_refused = not Storage.set(:local, key, written)
  if not @was_refused { @text = written }
}

// Returns whether another tab has changed it.
pub fn read_again() -> Bool {
  latest = Storage.get(:local, key)
  if latest == @text { return false }
  (@text, @was_refused) = (latest, false)
  true
}
