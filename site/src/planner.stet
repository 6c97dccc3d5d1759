// The plan, as the organizer changes it.
import storage
import tab as this_tab
import extra/undo
import ./drags { CourseDrag, Drag }
import ./keeper
import ./layout { Layout }
import ./plan { Plan }

// The plan that's being run.
pub var settled = keeper.kept

// The plan with any drag that's under way. The race only starts again once the drag is over.
pub var draft = keeper.kept

// The one drag that's under way, wherever it is.
pub var drag: Drag? = none

tested claim @drag is not none or @draft == @settled

// A reload would give back the plan that's being run, or else the page says that it won't.
tested claim keeper.was_refused or keeper.kept == @settled

pub live is_dragging = @drag is not none
pub live course_drag: CourseDrag? = if @drag is some(:course(it)) { it } else { none }
pub live layout = Layout.of(@draft)

var history = undo.History<Plan>.new()

pub live can_undo = @history.can_undo()
pub live can_redo = @history.can_redo()

live other_tabs = storage.watch(keeper.key, on.outside_change: follow_other_tab())

// A tab hears of no changes while it's frozen, or in the browser's Back and Forward cache.
task catch_up {
  run while this_tab.visible

  follow_other_tab()
}

// Undo is emptied, since it would erase the other tab's work.
fn follow_other_tab() {
  if not keeper.read_again() { return }
  @settled = keeper.kept
  @history.clear()
  cancel_drag()
}

// Another drag or change cancels the one that's under way, so that half a drag is never kept.
pub fn begin_drag(begun: Drag) {
  if @is_dragging { cancel_drag() }
  @drag = begun
}

// A pointer may go on moving after its drag is cancelled, and that changes nothing.
pub fn sketch(moved: Drag, change: fn(edit Plan)) {
  if @drag == moved { change_draft(change) }
}

// A drag on a course changes as it goes, along with the plan.
pub fn sketch_course(change: fn(edit CourseDrag, edit Plan)) {
  var moved = @course_drag else return
  change_draft((edit plan) => change(edit moved, edit plan))
  @drag = :course(moved)
}

pub fn finish_drag(ended: Drag) {
  if @drag != ended { return }
  @drag = none
  settle()
}

pub fn cancel_drag() { (@drag, @draft) = (none, @settled) }

// Makes a change at once, as one step.
pub fn commit(change: fn(edit Plan)) {
  cancel_drag()
  change_draft(change)
  settle()
}

fn change_draft(change: fn(edit Plan)) {
  var changed = @draft
  change(edit changed)
  if changed != @draft { @draft = changed }
}

fn settle() {
  if @draft == @settled { return }
  @history.record(@settled)
  @settled = @draft
  keeper.keep(@settled)
}

pub fn go_back() {
  if @history.undo(edit @settled) { keeper.keep(@settled) }
  cancel_drag()
}

pub fn go_forward() {
  if @history.redo(edit @settled) { keeper.keep(@settled) }
  cancel_drag()
}
