// Estimates the order of a half's attempts, and when each is called to the competition platform.
import time { TimeOfDay }
import ./proofs/stage_rules {
  are_calls_of, are_spaced, begins_with, count_in, is_expected, is_no_later, is_taken_back,
  kilos_after, last_in,
}

part proofs/stage_proofs

pub type Pace = Int where 30 <= it <= 180, "Give 30 to 180 seconds."

pub const attempts_each = 3

// An attempt that's still to come is assumed to be good, and the next to be this much of the
// opener heavier.
pub const jump_percent = 3

// A lifter who follows themselves is given two minutes on the clock in place of one.
const follow_self_seconds = 60

// `next_kilos` is what the lifter goes on to, if they have an attempt left. The time is when this
// was recorded, by the device's clock.
pub data Result { lifter: Int, kilos: Int, is_good: Bool, next_kilos: Int, time: TimeOfDay }

// One half, as far as it has gone.
pub data Progress { openers: List<Int>, results: List<Result> = [], withdrawn: List<Int> = [] }

pub fn Progress.taken(self, lifter: Int) -> Int { @results.count(it => it.lifter == lifter) }

pub fn Progress.left(self, lifter: Int) -> Int {
  if @withdrawn.has(lifter) { 0 } else { attempts_each - @taken(lifter) }
}

pub fn Progress.is_over(self) -> Bool {
  every lifter in 0..@openers.size { @left(lifter) <= 0 }
}

// Where the lifter's latest result is, if they have one.
pub fn Progress.last_of(self, lifter: Int) -> Int? {
  @results.find_last_where(it => it.lifter == lifter)
}

pub fn Progress.next_kilos(self, lifter: Int) -> Int {
  if @last_of(lifter) is some(last) { @results[last].next_kilos } else { @openers[lifter] }
}

// The weight of the half's last recorded attempt, which is 0 before the first.
pub fn Progress.last_kilos(self) -> Int { @results.last()?.kilos else 0 }

// Each lifter began at their opener and has had no more than three attempts. The bar hasn't got any
// lighter, and won't have to for anyone who's waiting.
pub fn Progress.is_sound(self) -> Bool {
  @results.all(it => 0 <= it.lifter < @openers.size)
    and (every i in 1..@results.size { @results[i - 1].kilos <= @results[i].kilos })
    and every lifter in 0..@openers.size {
      @first_kilos(lifter) == @openers[lifter]
        and @taken(lifter) <= attempts_each
        and (@left(lifter) <= 0 or @last_kilos() <= @next_kilos(lifter))
    }
}

fn Progress.first_kilos(self, lifter: Int) -> Int {
  @results.first_where(it => it.lifter == lifter)?.kilos else @openers[lifter]
}

// Lots may break a tie differently from the page, so anyone at the lightest weight can be next.
pub fn Progress.may_go_next(self, lifter: Int) -> Bool {
  0 <= lifter < @openers.size and @left(lifter) > 0 and every other in 0..@openers.size {
    @left(other) <= 0 or @next_kilos(lifter) <= @next_kilos(other)
  }
}

// What to record for a lifter's next attempt. After a miss, they're expected to try it again.
pub fn Progress.result_for(self, lifter: Int, is_good: Bool, time: TimeOfDay) -> Result {
  kilos = @next_kilos(lifter)
  next_kilos = if is_good { kilos + jump(@openers[lifter]) } else { kilos }
  Result { lifter, kilos, is_good, next_kilos, time }
}

fn jump(opener: Int) -> Int { max((opener * jump_percent + 50) / 100, 1) }

// The time is in seconds from the first call of the half.
pub data Call { lifter: Int, kilos: Int, time: Int }

// A lifter's next attempt. `left` counts that one too, and `previous` is where their last one comes
// in the order.
data Next { lifter: Int, kilos: Int, left: Int, previous: Int }

// As in the sport's rules, the lightest bar goes first, then the lower attempt, then whoever lifted
// earlier. The order of the list stands in for the lot numbers.
fn first_up(waiting: [Next]) -> Next? {
  claim if result is some(first) {
    first.left > 0 and waiting.has(first) and every it in waiting {
      it.left <= 0
        or is_no_later(
          (first.kilos, -first.left, first.previous, first.lifter),
          (it.kilos, -it.left, it.previous, it.lifter),
        )
    }
  } else {
    every it in waiting { it.left <= 0 }
  }

  waiting.filter(it => it.left > 0).min_by(it => (it.kilos, -it.left, it.previous, it.lifter))
}

// The recorded attempts, and then those that are expected.
pub fn Progress.calls(self, pace: Pace) -> List<Call> {
  proved require @is_sound()
  claim are_calls_of(result, self, pace)

  var found = List<Call>()
  for at, it in @results {
    invariant found.size == at and are_spaced(found, pace)
    invariant every i in 0..at {
      found[i].lifter == @results[i].lifter and found[i].kilos == @results[i].kilos
    }

    found.push(call_after(found, it.lifter, it.kilos, pace))
  }

  var waiting = List.filled_by(@openers.size, lifter => Next {
    lifter,
    kilos: @next_kilos(lifter),
    left: @left(lifter),
    previous: @last_of(lifter) else 0,
  })

  prove every i in 0..waiting.size { count_in(found, i) == @taken(i) }
  prove every i in 0..waiting.size { last_in(found, i) == @last_of(i) }

  loop {
    invariant begins_with(found, @results) and are_spaced(found, pace)
    invariant every i in 1..found.size { found[i - 1].kilos <= found[i].kilos }
    invariant every it in found { 0 <= it.lifter < @openers.size }
    invariant waiting.size == @openers.size and every i in 0..waiting.size {
      waiting[i].lifter == i
        and waiting[i].left >= 0
        and count_in(found, i) + waiting[i].left == @taken(i) + @left(i)
    }

    invariant every i in 0..waiting.size {
      waiting[i].kilos == kilos_after(found, self, i)
        and waiting[i].previous == (last_in(found, i) else 0)
    }

    invariant every it in waiting {
      it.left <= 0 or found.is_empty() or found[found.size - 1].kilos <= it.kilos
    }

    invariant every i in @results.size..found.size { is_expected(found[i], found[..i], self) }

    Next { lifter, kilos, left, .. } = first_up(waiting) else return found
    call = call_after(found, lifter, kilos, pace)
    prove is_expected(call, found, self)
    spec before = found
    waiting[lifter] = Next {
      lifter,
      kilos: kilos + jump(@openers[lifter]),
      left: left - 1,
      previous: found.size,
    }

    found.push(call)
    prove every i in 0..waiting.size {
      last_in(found, i) == if i == lifter { some(before.size) } else { last_in(before, i) }
    }

    prove every i in 0..=before.size { found[..i] == before[..i] }
  }
}

fn call_after(called: [Call], lifter: Int, kilos: Int, pace: Pace) -> Call {
  last = called.last() else return Call { lifter, kilos, time: 0 }
  extra = if last.lifter == lifter { follow_self_seconds } else { 0 }
  Call { lifter, kilos, time: last.time + pace + extra }
}

// From a lifter's first call to the end of their last attempt.
pub data Turn { called: Int, finished: Int }

// A lifter who's never called has a turn of no length, at the start.
pub fn turn_of(lifter: Int, called: [Call], pace: Pace) -> Turn {
  own = called.filter(call => call.lifter == lifter)
  if own.is_empty() { return Turn { called: 0, finished: 0 } }
  Turn { called: own[0].time, finished: own[own.size - 1].time + pace }
}
