// Proves that a wrong press can be put right at once. The plan is then just as it was, and so is
// the timetable, with every attempt, time and loss.
import time { TimeOfDay }
import ../plan { Plan }
import ../timetable { Timetable }

pub proof fn taking_back_restores(
  before: Plan,
  after: Plan,
  lifter: Int,
  is_good: Bool,
  time: TimeOfDay,
) {
  require before.with_result(lifter, is_good, time) == after
  claim after.without_latest() == before
  claim after.without_latest() is some(restored) and Timetable(restored) == Timetable(before)
}

pub proof fn reinstating_restores(before: Plan, after: Plan, lifter: Int) {
  require 0 <= lifter < before.places.size, before.with_withdrawal(lifter) == after
  claim after.reinstating_refusal(lifter) is none
  claim after.without_withdrawal(lifter) == before
  claim Timetable(after.without_withdrawal(lifter)) == Timetable(before)
}
