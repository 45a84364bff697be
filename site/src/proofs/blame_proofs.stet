// Proves that the loss by which a platform-mate is blamed is the one that their move really leaves.
part of blame

import ../plan { changes_only }

spec fn is_seated(times: Timetable, lifter: Int, other: Int) -> Bool {
  other == lifter or are_mates(times, lifter, other)
}

proof fn seats_follow_places(times: Timetable, lifter: Int, other: Int) {
  require 0 <= lifter < times.plan.places.size
  claim times.platform_of(lifter).members.has(other) == is_seated(times, lifter, other)
}

// `after` is the timetable once the mate has been moved to any other platform.
pub proof fn a_move_leaves_that_loss(before: Timetable, after: Timetable, lifter: Int, mate: Int) {
  require Timetable(before.plan) == before, Timetable(after.plan) == after
  require 0 <= lifter < before.plan.places.size, are_mates(before, lifter, mate)
  require changes_only(before.plan, after.plan, mate)
  require after.plan.roster == before.plan.roster, after.plan.record == before.plan.record
  require not are_mates(after, lifter, mate)
  claim if loss_without(before, lifter, mate) returns foretold and after.loss(lifter) returns lost {
    lost.seconds() == foretold
  }

  // The stage asks the same of everyone, wherever they warm up.
  prove after.jerk.calls == before.jerk.calls
  prove after.snatch == before.snatch
  prove after.jerk == before.jerk

  // Those who are left on the platform are the same, and in the same order.
  spec (left, staying) = (after.platform_of(lifter).members, members_without(before, lifter, mate))
  spec all = before.platform_of(lifter).members
  prove every j in 0..all.size {
    every i in 0..j { all[i] < all[j] }
  }

  prove every j in 0..staying.size {
    every i in 0..j { staying[i] < staying[j] }
  }

  prove every it in left { is_seated(after, lifter, it) } by {
    seats_follow_places(after, lifter, it)
  }

  prove every it in left { all.has(it) and it != mate }
  prove every it in left { staying.has(it) }
  prove every it in staying { left.has(it) } by {
    seats_follow_places(before, lifter, it)
    seats_follow_places(after, lifter, it)
  }

  same_members_sorted(left, staying, (a, b) => a < b)
  prove after.platform_of(lifter) == Platform(left, after.snatch, after.jerk)
}
