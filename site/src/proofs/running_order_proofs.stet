// Proves what a running order promises across the break, and that heavy warm-ups are warned of.
part of running_order

pub proof fn halves_never_overlap(times: Timetable, platform: Size) {
  claim every snatch in entries(times, platform, :snatch) {
    every jerk in entries(times, platform, :jerk) { snatch.time + lift_seconds <= jerk.time }
  }
}

// There's time to empty the bar after the snatch, and then to move the plates that are listed.
pub proof fn halves_leave_time_to_reload(times: Timetable, platform: Size) {
  spec bar = times.plan.room.bar
  claim if entries(times, platform, :snatch).last() is some(last)
      and entries(times, platform, :jerk).first() is some(first) {
    first.time - last.time
      >= lift_seconds + (bar.plates_moved(last.kilos, first.from) + first.plates) * plate_seconds
  }
}

// By the times that are shown, nobody warms up for the clean and jerk within three minutes of the
// end of their last snatch.
pub proof fn everyone_rests_after_the_snatch(times: Timetable, platform: Size) {
  claim every entry in entries(times, platform, :jerk) {
    entry.time - times.clock(:snatch, 0) >= times.snatch.finishes[entry.lifter] + 3 * 60
  }
}

pub proof fn heavy_warm_ups_are_warned_of(times: Timetable, platform: Size, half: Half) {
  claim every entry in entries(times, platform, half) {
    if entry.kilos > times.plan.roster.lifters[entry.lifter].opener(half) {
      times.plan.lighter_than_empty_bar().has(entry.lifter)
    }
  }
}

// A step in the proof of `entries`.
proof fn same_weights(listed: [Entry], lifts: [Lift], lifter: Int, seat: Int) {
  require listed.size == lifts.size
  require every i in 0..lifts.size {
    listed[i].kilos == lifts[i].kilos and (listed[i].lifter == lifter) == (lifts[i].seat == seat)
  }

  claim kilos_for(listed, lifter) == weights_of(lifts, seat)

  if lifts.size > 0 { same_weights(listed[1..], lifts[1..], lifter, seat) }
}
