// The plan, as the organizer changes it.
import extra/undo
import ./layout { Layout }
import ./plan { Plan, Preset }

// The plan that's being run.
pub var settled = Preset.first_draft.plan()

// The plan with any drag that's under way. The race only starts again once the drag is over.
pub var draft = Preset.first_draft.plan()

pub live layout = Layout.of(@draft)

var history = undo.History<Plan>.new()

pub live can_undo = @history.can_undo()
pub live can_redo = @history.can_redo()

pub fn sketch(take changed: Plan) { @draft = changed }

pub fn settle() {
  if @draft == @settled { return }
  @history.record(@settled)
  @settled = @draft
}

pub fn adopt(take changed: Plan) {
  sketch(changed)
  settle()
}

pub fn abandon_draft() { @draft = @settled }

pub fn go_back() {
  @history.undo(edit @settled)
  abandon_draft()
}

pub fn go_forward() {
  @history.redo(edit @settled)
  abandon_draft()
}
