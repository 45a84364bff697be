// The attempts that are still to come on the stage, as people read them.
import ./roster { Half }
import ./timetable { Timetable }

// The time is in seconds since midnight, and `out` is how many of the attempts come before this one.
pub data Line { time: Int, lifter: Int, number: Int, kilos: Int, out: Int }

pub fn remaining(times: Timetable, half: Half) -> List<Line> {
  calls = times.demand(half).calls
  List.filled_by(calls.size, i => Line {
    time: times.clock(half, calls[i].time),
    lifter: calls[i].lifter,
    number: calls[..=i].count(call => call.lifter == calls[i].lifter),
    kilos: calls[i].kilos,
    out: i,
  })
}
