// The plan that's shown, and every change that the organizer can make to it. `compared` has that
// plan and the kept one, and comes from saving.stet. Each change is a step in history.stet.
import locale
import time
import widgets/toasts
import ./coaching { splits_only_for_pins }
import ./comparison { Comparison }
import ./dialogs
import ./plan {
  Plan, PlatformCount, Priority, Room, Settings, carries_pins, changes_only, have_same_settings,
  keeps_pins,
}
import ./roster { Opener, Roster }
import ./sample
import ./search
import ./timetable { Timetable }
import ./wording { listed }

part saving, history

// The first lifter of a swap that's under way. Any change to the plan calls the swap off.
pub var swapping: Int? = none

pub live plan = @compared.plan
pub live times = Timetable(@plan)
pub live kept_times = Timetable(@compared.kept)
pub live is_changed = @plan != @compared.kept
pub live hardest_hit = @times.hardest_hit()
pub live is_sample = @plan.roster == sample.roster()
pub live has_record = not @plan.record.is_empty()

// This is private, so a view can only change the plan by one of the functions below, whose claims
// say what they may save.
fn change_to(next: Plan) { step_to(@compared.with_plan(next)) }

pub fn keep() { step_to(@compared.with_plan_kept()) }

pub fn go_back() {
  claim before change_to(next) { next.record == @plan.record }
  claim before change_to(next) { @plan.record.is_empty() or next.roster == @plan.roster }
  claim before change_to(next) { have_same_settings(next.room, @plan.room) }
  claim before change_to(next) { next == @compared.kept }

  change_to(@compared.kept)
}

pub fn loses_kept_to(roster: Roster) -> Bool { @compared.loses_kept_to(roster) }

pub fn load(roster: Roster) {
  claim before change_to(_) { @plan.record.is_empty() }
  claim before change_to(next) { next.roster == roster and carries_pins(@plan, next) }
  claim before change_to(next) { next.room.priority != :coaches or splits_only_for_pins(next) }

  if @has_record { return }

  // Sending the list back as it was shouldn't undo the moves that were made by hand.
  if roster == @plan.roster { return }
  lost = @plan.pins_lost_to(roster).map(lifter => @plan.lifter(lifter).name)
  change_to(search.rematch_for(@plan, roster))
  if not lost.is_empty() {
    toasts.show("Pinned, but not on the new list: {listed(lost)}.", kind: :warning)
  }
}

pub fn rematch() {
  claim before change_to(_) { @plan.record.is_empty() }
  claim before change_to(next) { keeps_pins(@plan, next) }
  claim before change_to(next) { next.room.priority != :coaches or splits_only_for_pins(next) }

  if @has_record { return }
  matched = search.rematch(@plan)
  moved = @plan.count_moved(matched.platforms())
  change_to(matched)
  toasts.show(
    if moved == 0 {
      "The search found nothing fairer, so nobody moved."
    } else {
      "Rematching moved {moved.with_noun("lifter", "lifters")}."
    }
  )
}

pub fn rematch_with(platforms: PlatformCount, priority: Priority) {
  claim before change_to(_) { @plan.record.is_empty() }
  claim before change_to(next) { next.room == Room { ..@plan.room, platforms, priority } }
  claim before change_to(next) { keeps_pins(@plan, next) }
  claim before change_to(next) { next.room.priority != :coaches or splits_only_for_pins(next) }

  if @has_record { return }
  changed = @plan.with_room(Room { ..@plan.room, platforms, priority }) else {
    toasts.show(
      "Unpin the lifters on the platform that would go, or move them first.",
      kind: :warning,
    )
    return
  }

  change_to(search.rematch(changed))
}

pub fn change_settings(settings: Settings) {
  claim before change_to(next) { next.record == @plan.record }
  claim before change_to(next) { next.roster == @plan.roster and next.places == @plan.places }

  change_to(@plan.with_settings(settings))
}

pub fn toggle_pin(lifter: Int) {
  claim before change_to(changed) { changed.record == @plan.record }
  claim before change_to(changed) { changes_only(@plan, changed, lifter) }

  var next = copy @plan
  next.toggle_pin(lifter)
  change_to(next)
}

pub fn move(lifter: Int, platform: Int) {
  claim before change_to(changed) { changed.record == @plan.record }
  claim before change_to(changed) { changes_only(@plan, changed, lifter) }

  var next = copy @plan
  next.move(lifter, platform)
  change_to(next)
}

pub fn revise(lifter: Int, snatch: Opener, jerk: Opener, platform: Int) {
  claim before change_to(next) { next.record == @plan.record }
  claim before change_to(next) { changes_only(@plan, next, lifter) }

  if @plan.openers_refusal(lifter, snatch, jerk) is not none { return }
  change_to(@plan.revised(lifter, snatch, jerk, platform))
}

// A swap takes two picks, on different platforms. Picking the same lifter again calls it off.
pub fn pick_for_swap(lifter: Int) {
  claim before change_to(changed) { changed.record == @plan.record }
  claim before change_to(changed) {
    changed.roster == @plan.roster and every i in 0..@plan.places.size {
      i == lifter or @swapping == i or changed.places[i] == @plan.places[i]
    }
  }

  if swapped_with(lifter) is some(next) { return change_to(next) }
  @swapping = if @swapping == lifter { none } else { some(lifter) }
}

pub fn cancel_swap() { @swapping = none }

// The plan that picking this lifter would lead to, if that would finish a swap.
pub fn swapped_with(lifter: Int) -> Plan? {
  first = try @swapping
  if @plan.places[first].platform == @plan.places[lifter].platform { return none }
  var next = @plan
  next.swap(first, lifter)
  next
}

pub fn record_result(lifter: Int, is_good: Bool) {
  claim before change_to(next) { next.places == @plan.places and next.roster == @plan.roster }

  now = Clock.now()
  offset = locale.utc_offset(now) else panic("the device knows its own time zone")
  change_to(@plan.with_result(lifter, is_good, time.time_of_day(now + offset)) else return)
}

pub fn take_back() {
  claim before change_to(next) { next.places == @plan.places and next.roster == @plan.roster }
  claim before change_to(next) { @plan.without_latest() == next }

  change_to(@plan.without_latest() else return refuse("There’s no result to take back."))
}

fn refuse(reason: Str) { toasts.show(reason, kind: :warning, duration: 15s) }

pub fn set_next_kilos(lifter: Int, kilos: Int) {
  claim before change_to(next) {
    next.places == @plan.places and changes_only(@plan, next, lifter)
  }

  change_to(@plan.with_next_kilos(lifter, kilos) else return)
}

pub fn withdraw(lifter: Int) {
  claim before change_to(next) { next.places == @plan.places and next.roster == @plan.roster }

  change_to(@plan.with_withdrawal(lifter) else return)
}

pub fn reinstate(lifter: Int) {
  claim before change_to(next) { next.places == @plan.places and next.roster == @plan.roster }
  claim before change_to(next) { @plan.without_withdrawal(lifter) == next }

  if @plan.reinstating_refusal(lifter) is some(reason) { return refuse(reason) }
  change_to(@plan.without_withdrawal(lifter))
}

pub fn clear_record() {
  claim before change_to(next) { next.places == @plan.places and next.roster == @plan.roster }
  claim before change_to(next) { next.record.is_empty() }

  change_to(@plan.without_record())
}
