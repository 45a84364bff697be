// The attempts that are still to come on the stage, as people read them.
import ./roster { Half }
import ./timetable { Timetable }

// The time is in seconds since midnight, and `out` is how many of the attempts come before this one.
pub data Line { time: Int, lifter: Int, number: Int, kilos: Int, out: Int }

pub fn remaining(times: Timetable, half: Half) -> List<Line> {
  calls = times.demand(half).calls
  List.filled_by(calls.size, i => Line {
    time: times.clock(half, calls[i].time),
    lifter: calls[i].lifter,
    number: calls[..=i].count(call => call.lifter == calls[i].lifter),
    kilos: calls[i].kilos,
    out: i,
  })
}

// What a coach counts at the start of a warm-up lift: the attempts that are called from then until
// the lifter's opener. There's nothing to count before the half's first call.
pub fn attempts_out(times: Timetable, half: Half, lifter: Int, time: Int) -> Int? {
  (demand, start) = (times.demand(half), time - times.clock(half, 0))
  if start < 0 { return none }
  demand.calls.count(call => start <= call.time < demand.warm_ups[lifter].call)
}
