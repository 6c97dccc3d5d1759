// The plan, as the organizer changes it.
import storage
import tab as this_tab
import extra/undo
import ./keeper
import ./layout { Layout }
import ./plan { Plan }

// The plan that's being run.
pub var settled = keeper.kept

// The plan with any drag that's under way. The race only starts again once the drag is over.
pub var draft = keeper.kept

// Where a drag is made, and by which pointer, so that no other can move or end it. The map keeps
// track of its own pointers, and a slider that's moved by a key has none.
pub type Surface = map | start_line(pointer: Int) | slider(pointer: Int?)

// There's only ever one drag under way.
pub var dragged: Surface? = none

tested claim @dragged is not none or @draft == @settled

// A reload would give back the plan that's being run, or else the page says that it won't.
tested claim keeper.was_refused or keeper.kept == @settled

pub live is_dragging = @dragged is not none
pub live layout = Layout.of(@draft)

var history = undo.History<Plan>.new()

pub live can_undo = @history.can_undo()
pub live can_redo = @history.can_redo()

live other_tabs = storage.watch(keeper.key, on.outside_change: follow_other_tab())

// A tab hears of no changes while it's frozen, or in the browser's Back and Forward cache.
task catch_up {
  run while this_tab.visible

  follow_other_tab()
}

// Undo is emptied, since it would erase the other tab's work.
fn follow_other_tab() {
  if not keeper.read_again() { return }
  @settled = keeper.kept
  @history.clear()
  cancel_drag()
}

// Another drag or change cancels the one that's under way, so that half a drag is never kept.
pub fn begin_drag(surface: Surface) {
  cancel_drag()
  @dragged = surface
}

// A pointer may go on moving after its drag is cancelled, and that changes nothing.
pub fn sketch(surface: Surface, change: fn(edit Plan)) {
  if @dragged == surface { change_draft(change) }
}

pub fn finish_drag(surface: Surface) {
  if @dragged != surface { return }
  @dragged = none
  settle()
}

pub fn cancel_drag() { (@dragged, @draft) = (none, @settled) }

// Makes a change at once, as one step.
pub fn commit(change: fn(edit Plan)) {
  cancel_drag()
  change_draft(change)
  settle()
}

fn change_draft(change: fn(edit Plan)) {
  var changed = @draft
  change(edit changed)
  @draft = changed
}

fn settle() {
  if @draft == @settled { return }
  @history.record(@settled)
  @settled = @draft
  keeper.keep(@settled)
}

pub fn go_back() {
  if @history.undo(edit @settled) { keeper.keep(@settled) }
  cancel_drag()
}

pub fn go_forward() {
  if @history.redo(edit @settled) { keeper.keep(@settled) }
  cancel_drag()
}
