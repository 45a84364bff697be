// Undo and Redo, which last until a reload or a change in another tab.
part of desk

import extra/undo as undoing

var history = undoing.History<Comparison>.new(max_steps: 200)

pub live can_undo = @history.can_undo()
pub live can_redo = @history.can_redo()

// Every change goes through here, as one step that can be undone.
fn step_to(next: Comparison) {
  if next == @compared { return }
  @history.record(@compared)
  show(next)
}

pub fn undo() {
  var state = copy @compared
  if @history.undo(edit state) { show(state) }
}

pub fn redo() {
  var state = copy @compared
  if @history.redo(edit state) { show(state) }
}

fn show(next: Comparison) {
  cancel_swap()
  save(next)
}

// Undo, or a half-made change, would otherwise erase what another tab has done.
fn follow_other_tab() {
  @history.clear()
  dialogs.close()
  cancel_swap()
}
