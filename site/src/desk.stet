// The page's state, and every change that the organizer can make to it.
import storage
import extra/undo as undoing
import widgets/toasts
import ./plan { Plan, Room }
import ./roster { Roster }
import ./sample
import ./search
import ./timetable { Timetable }

live saved = storage.slot("warm-up-room", sample.plan(), on.outside_change: forget_history())
var history = undoing.History<Plan>.new(max_steps: 200)

pub live plan = @saved.value
pub live times = Timetable(@plan)
pub live hardest_hit = @times.hardest_hit()
pub live is_sample = @plan.roster == sample.roster()
pub live can_undo = @history.can_undo()
pub live can_redo = @history.can_redo()

// Every change goes through here, as one step that can be undone.
fn change_to(next: Plan) {
  if next == @plan { return }
  @history.record(@saved.value)
  @saved.set(next)
}

// Undo would otherwise erase what another tab has done.
fn forget_history() { @history.clear() }

pub fn undo() {
  var state = copy @saved.value
  if @history.undo(edit state) { @saved.set(state) }
}

pub fn redo() {
  var state = copy @saved.value
  if @history.redo(edit state) { @saved.set(state) }
}

pub fn load(roster: Roster) {
  // Sending the list back as it was shouldn't undo the moves that were made by hand.
  if roster == @plan.roster { return }
  change_to(search.rematch(@plan.with_roster(roster)))
}

pub fn rematch() {
  matched = search.rematch(@plan)
  moved = matched.count_moved_since(@plan)
  change_to(matched)
  toasts.show(
    if moved == 0 {
      "The search found nothing fairer, so nobody moved."
    } else {
      "Rematching moved {moved.with_noun("lifter", "lifters")}."
    }
  )
}

pub fn rematch_in(room: Room) {
  changed = @plan.with_room(room) else {
    toasts.show(
      "Unpin the lifters on the platform that would go, or move them first.",
      kind: :warning,
    )
    return
  }

  change_to(search.rematch(changed))
}

pub fn toggle_pin(lifter: Int) {
  var next = copy @plan
  next.toggle_pin(lifter)
  change_to(next)
}
