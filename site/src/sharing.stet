// Fits several lifters' warm-ups onto one bar.
import ./plates { Bar }
import ./warm_up { WarmUp, lift_seconds, plate_seconds, rest_seconds }

// `seat` says which of the platform's lifters takes the lift. `wait` is how much longer than their
// usual rest they then stand around, because the bar wasn't free any later.
pub data Lift { seat: Int, kilos: Int, start: Int, wait: Int }

pub spec fn never_overlap(lifts: [Lift]) -> Bool {
  every later in 0..lifts.size {
    every earlier in 0..later { lifts[earlier].start + lift_seconds <= lifts[later].start }
  }
}

pub spec fn leave_time_to_load(lifts: [Lift], bar: Bar) -> Bool {
  every i in 1..lifts.size {
    lifts[i].start - lifts[i - 1].start
      >= lift_seconds + bar.plates_moved(lifts[i - 1].kilos, lifts[i].kilos) * plate_seconds
  }
}

pub spec fn are_rested(lifts: [Lift]) -> Bool {
  every later in 0..lifts.size {
    every earlier in 0..later {
      lifts[earlier].seat != lifts[later].seat
        or lifts[earlier].start + rest_seconds <= lifts[later].start
    }
  }
}

spec fn are_on_time(lifts: [Lift], warm_ups: [WarmUp]) -> Bool {
  every lift in lifts {
    0 <= lift.seat < warm_ups.size and lift.start + rest_seconds <= warm_ups[lift.seat].call
  }
}

pub spec fn weights_of(lifts: [Lift], seat: Int) -> [Int] {
  lifts.filter(lift => lift.seat == seat).map(lift => lift.kilos)
}

// How many of a lifter's lifts are still to be placed, and the latest that the last can start.
data Pending { count: Int, deadline: Int }

// The stage waits for nobody, so this works backward from the calls. Where two lifters want the bar
// at once, one of them lifts early, and so do all of that lifter's lighter lifts.
pub fn share(warm_ups: [WarmUp], bar: Bar) -> List<Lift> {
  claim never_overlap(result) and leave_time_to_load(result, bar)

  // Sharing never rushes a lifter, makes them late or costs them a lift.
  claim are_rested(result) and are_on_time(result, warm_ups)
  claim every seat in 0..warm_ups.size { weights_of(result, seat) == warm_ups[seat].weights }

  var pending =
    warm_ups.map(it => Pending { count: it.weights.size, deadline: it.call - rest_seconds })
  var lifts = List<Lift>()
  loop {
    invariant every lift in lifts { pending[lift.seat].deadline + rest_seconds <= lift.start }
    invariant every i in 0..pending.size {
      0 <= pending[i].count <= warm_ups[i].weights.size
        and pending[i].deadline + rest_seconds <= warm_ups[i].call
    }

    invariant every i in 0..pending.size {
      weights_of(lifts, i) == warm_ups[i].weights[pending[i].count..]
    }

    seat = latest_pending(pending, warm_ups) else return lifts
    (step, deadline) = (pending[seat].count - 1, pending[seat].deadline)
    kilos = warm_ups[seat].weights[step]
    var start = deadline
    if lifts.first() is some(next) {
      loading = bar.plates_moved(kilos, next.kilos) * plate_seconds
      start = min(deadline, next.start - loading - lift_seconds)
    }

    lifts.insert(0, Lift { seat, kilos, start, wait: deadline - start })
    pending[seat] = Pending { count: step, deadline: start - rest_seconds }
  }
}

// Of two who want the bar at the same moment, the one who is called sooner gets it.
fn latest_pending(pending: [Pending], warm_ups: [WarmUp]) -> Int? {
  claim if result is some(seat) { 0 <= seat < pending.size and pending[seat].count > 0 }
  claim if result is none {
    every it in pending { it.count <= 0 }
  }

  var latest: Int? = none
  for seat, it in pending {
    if it.count <= 0 { continue }
    if latest is some(other) {
      if pending[other].deadline > it.deadline { continue }
      is_tie = pending[other].deadline == it.deadline
      if is_tie and warm_ups[other].call <= warm_ups[seat].call { continue }
    }

    latest = seat
  }

  latest
}

// The weight that the lifter finds on the bar, which starts out empty.
pub fn kilos_before(lifts: [Lift], index: Int, bar: Bar) -> Int {
  if index == 0 { bar.kilos } else { lifts[index - 1].kilos }
}

pub fn plates_before(lifts: [Lift], index: Int, bar: Bar) -> Int {
  bar.plates_moved(kilos_before(lifts, index, bar), lifts[index].kilos)
}
