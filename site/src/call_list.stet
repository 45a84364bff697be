// The attempts that are still to come on the stage, as people read them.
import ./roster { Half }
import ./timetable { Timetable }

// The time is in seconds since midnight, and `out` is how many of the attempts come before this
// one.
pub data Line { time: Int, lifter: Int, number: Int, kilos: Int, out: Int }

pub fn remaining(times: Timetable, half: Half) -> List<Line> {
  calls = times.demand(half).calls
  recorded = times.plan.record.results(half).size
  List.filled_by(calls.size - recorded, out => {
    call = calls[recorded + out]
    Line {
      time: times.clock(half, call.time),
      lifter: call.lifter,
      number: calls[..=recorded + out].count(it => it.lifter == call.lifter),
      kilos: call.kilos,
      out,
    }
  })
}

// What a coach counts at the start of a warm-up lift: the attempts that are called from then until
// the lifter's opener. There's nothing to count before the half's first call.
pub fn attempts_out(times: Timetable, half: Half, lifter: Int, time: Int) -> Int? {
  (demand, start) = (times.demand(half), time - times.clock(half, 0))
  if start < 0 { return none }
  demand.calls.count(call => start <= call.time < demand.warm_ups[lifter].call)
}
