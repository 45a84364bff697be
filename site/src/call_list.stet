// The attempts that are still to come on the stage, as people read them.
import ./proofs/stage_rules { are_calls_of }
import ./roster { Half }
import ./stage { Call }
import ./timetable { Timetable }

// The time is in seconds since midnight, and `out` is how many of the attempts come before this.
// `is_next` says that it's the first of its lifter's.
pub data Line { time: Int, lifter: Int, number: Int, kilos: Int, out: Int, is_next: Bool }

pub fn remaining(times: Timetable, half: Half) -> List<Line> {
  spec results = times.plan.record.results(half)

  // The bar never gets lighter, from the last result on, and nobody is listed for a fourth attempt.
  claim if results.last() is some(last) and result.first() is some(first) {
    last.kilos <= first.kilos
  }

  claim every i in 1..result.size { result[i - 1].kilos <= result[i].kilos }
  claim every line in result { 1 <= line.number <= 3 }

  // Everyone has exactly three attempts, except that a lifter who's withdrawn has none to come.
  claim every lifter in 0..times.plan.places.size {
    spec taken = results.count(it => it.lifter == lifter)
    taken <= 3
      and result.count(it => it.lifter == lifter)
        == if times.plan.record.withdrawn.has(lifter) { 0 } else { 3 - taken }
  }

  (calls, progress) = (times.demand(half).calls, times.plan.progress(half))
  recorded = progress.results.size
  lines = List.filled_by(calls.size - recorded, out => {
    Call { lifter, kilos, time } = calls[recorded + out]
    number = calls[..=recorded + out].count(it => it.lifter == lifter)
    is_next = number == progress.taken(lifter) + 1
    Line { time: times.clock(half, time), lifter, number, kilos, out, is_next }
  })

  prove are_calls_of(calls, progress, times.plan.room.pace) and progress.is_sound()
  prove every lifter in 0..times.plan.places.size {
    calls.count(it => it.lifter == lifter) == progress.taken(lifter) + progress.left(lifter) <= 3
  }

  prove every lifter in 0..times.plan.places.size {
    calls[..recorded].count(it => it.lifter == lifter) == progress.taken(lifter)
  }

  prove every lifter in 0..times.plan.places.size {
    calls[recorded..].count(it => it.lifter == lifter) == lines.count(it => it.lifter == lifter)
  }

  prove every i in 0..calls.size { 0 <= calls[i].lifter < times.plan.places.size }
  prove every i in 0..calls.size {
    calls[..=i].count(it => it.lifter == calls[i].lifter)
      <= calls.count(it => it.lifter == calls[i].lifter)
  }

  lines
}

// What a coach counts at the start of a warm-up lift: the attempts that are called from then until
// the lifter's opener. There's nothing to count before the half's first call.
pub fn attempts_out(times: Timetable, half: Half, lifter: Int, time: Int) -> Int? {
  (demand, start) = (times.demand(half), time - times.clock(half, 0))
  if start < 0 { return none }
  demand.calls.count(call => start <= call.time < demand.warm_ups[lifter].call)
}
