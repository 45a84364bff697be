// One platform's lifts as people read them, with names and times of day.
import ./roster { Half }
import ./sharing { Lift, kilos_before, plates_before, weights_of }
import ./timetable { Timetable, steps_of }
import ./warm_up { lift_seconds, plate_seconds, rest_seconds }

part proofs/running_order_proofs

// The lifter finds `from` kilos on the bar, and moves `plates` to make it `kilos`.
pub data Entry {
  key time: Int,
  lifter: Int,
  name: Text,
  from: Int,
  kilos: Int,
  plates: Int,
  wait: Int,
}

// A platform that the room doesn't have has no lifts.
pub fn entries(times: Timetable, platform: Int, half: Half) -> List<Entry> {
  spec plan = times.plan

  // A lifter's whole warm-up is listed on their own platform, and none of it on any other.
  claim every lifter in 0..plan.places.size {
    kilos_for(result, lifter)
      == if plan.places[lifter].platform == platform { steps_of(plan, lifter, half) } else { [] }
  }

  // Each lift has its lifter's name, and leaves them a full rest before their call.
  claim every entry in result {
    0 <= entry.lifter < plan.places.size and entry.name == plan.roster.lifters[entry.lifter].name
  }

  claim every entry in result {
    if times.call(entry.lifter, half) returns call {
      call is some(time) and entry.time + rest_seconds <= time
    }
  }

  // By the times that are shown, the bar has one lift at a time, and each lifter is rested.
  claim every later in 0..result.size {
    every earlier in 0..later {
      result[later].time - result[earlier].time
        >= if result[later].lifter == result[earlier].lifter { rest_seconds } else { lift_seconds }
    }
  }

  // There's time to move the plates that are listed.
  claim every i in 1..result.size {
    result[i].from == result[i - 1].kilos
      and result[i].time - result[i - 1].time >= lift_seconds + result[i].plates * plate_seconds
  }

  if platform >= times.platforms.size { return [] }
  (lifts, bar) = (times.platforms[platform].run(half).lifts, times.plan.room.bar)
  members = times.platforms[platform].members
  listed = List.filled_by(lifts.size, i => {
    lifter = members[lifts[i].seat]
    Entry {
      time: times.clock(half, lifts[i].start),
      lifter,
      name: times.plan.lifter(lifter).name,
      from: kilos_before(lifts, i, bar),
      kilos: lifts[i].kilos,
      plates: plates_before(lifts, i, bar),
      wait: lifts[i].wait,
    }
  })

  // The timetable's claims are about seats, so these steps restate them for lifters.
  prove every seat in 0..members.size {
    kilos_for(listed, members[seat]) == weights_of(lifts, seat)
  } by {
    same_weights(listed, lifts, members[seat], seat)
  }

  prove every lifter in 0..plan.places.size {
    if plan.places[lifter].platform == platform {
      members.has(lifter)
    } else {
      not members.has(lifter)
    }
  }

  prove every lifter in members { kilos_for(listed, lifter) == steps_of(plan, lifter, half) }

  listed
}

spec fn kilos_for(listed: [Entry], lifter: Int) -> [Int] {
  listed.filter(entry => entry.lifter == lifter).map(entry => entry.kilos)
}
