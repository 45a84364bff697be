// The attempts that are still to come on the stage, as people read them.
import ./roster { Half }
import ./stage { Call }
import ./timetable { Timetable }

// The time is in seconds since midnight, and `out` is how many of the attempts come before this.
// `is_next` says that it's the first of its lifter's.
pub data Line { time: Int, lifter: Int, number: Int, kilos: Int, out: Int, is_next: Bool }

pub fn remaining(times: Timetable, half: Half) -> List<Line> {
  (calls, progress) = (times.demand(half).calls, times.plan.progress(half))
  recorded = progress.results.size
  List.filled_by(calls.size - recorded, out => {
    Call { lifter, kilos, time } = calls[recorded + out]
    number = calls[..=recorded + out].count(it => it.lifter == lifter)
    is_next = number == progress.taken(lifter) + 1
    Line { time: times.clock(half, time), lifter, number, kilos, out, is_next }
  })
}

// What a coach counts at the start of a warm-up lift: the attempts that are called from then until
// the lifter's opener. There's nothing to count before the half's first call.
pub fn attempts_out(times: Timetable, half: Half, lifter: Int, time: Int) -> Int? {
  (demand, start) = (times.demand(half), time - times.clock(half, 0))
  if start < 0 { return none }
  demand.calls.count(call => start <= call.time < demand.warm_ups[lifter].call)
}
