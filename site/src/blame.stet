// Finds the platform-mate whose leaving would help a lifter most.
import ./timetable { Platform, Timetable }

part proofs/blame_proofs

fn members_without(times: Timetable, lifter: Int, mate: Int) -> List<Int> {
  times.platform_of(lifter).members.filter(it => it != mate)
}

// What the lifter would lose over both halves, in seconds, if the mate were on another platform.
fn loss_without(times: Timetable, lifter: Int, mate: Int) -> Int {
  staying = members_without(times, lifter, mate)
  seat = staying.find(lifter) else panic("the lifter stays")
  Platform(staying, times.snatch, times.jerk).loss(seat).seconds()
}

spec fn are_mates(times: Timetable, a: Int, b: Int) -> Bool {
  places = times.plan.places
  a != b and 0 <= b < places.size and places[a].platform == places[b].platform
}

// Returns none for a lifter who has a platform to themselves.
pub fn most_to_blame(times: Timetable, lifter: Int) -> Int? {
  require 0 <= lifter < times.plan.places.size
  claim if result is some(blamed) { are_mates(times, lifter, blamed) }
  claim every mate in 0..times.plan.places.size {
    if are_mates(times, lifter, mate) {
      result is some(blamed)
        and loss_without(times, lifter, blamed) <= loss_without(times, lifter, mate)
        and if loss_without(times, lifter, blamed) == loss_without(times, lifter, mate) {
          times.plan.lifter(blamed).name <= times.plan.lifter(mate).name
        }
    }
  }

  mates = times.platform_of(lifter).members.filter(mate => mate != lifter)
  prove every mate in 0..times.plan.places.size {
    mates.has(mate) == are_mates(times, lifter, mate)
  }

  mates.min_by(mate => (loss_without(times, lifter, mate), times.plan.lifter(mate).name[..]))
}
