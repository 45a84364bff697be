// Estimates the order of a half's attempts, and when each is called to the competition platform.

pub type Pace = Int where 30 <= it <= 180, "Give 30 to 180 seconds."

pub const attempts_each = 3

// Each attempt is assumed to be good, and the next to be this much of the opener heavier.
pub const jump_percent = 3

// A lifter who follows themselves is given two minutes on the clock in place of one.
const follow_self_seconds = 60

pub data Attempt { lifter: Int, kilos: Int }

// A lifter's next attempt. `left` counts that one too, and `previous` is where their last one comes
// in the order.
data Next { lifter: Int, kilos: Int, left: Int, previous: Int }

// As in the sport's rules, the lightest bar goes first, then the lower attempt, then whoever lifted
// earlier. The order of the list stands in for the lot numbers.
fn first_up(waiting: [Next]) -> Next? {
  waiting.filter(it => it.left > 0).min_by(it => (it.kilos, -it.left, it.previous, it.lifter))
}

pub fn order(openers: [Int]) -> List<Attempt> {
  var found = List<Attempt>()
  var waiting = List.filled_by(openers.size, lifter => Next {
    lifter,
    kilos: openers[lifter],
    left: attempts_each,
    previous: 0,
  })

  loop {
    Next { lifter, kilos, left, .. } = first_up(waiting) else return found
    waiting[lifter] = Next {
      lifter,
      kilos: kilos + jump(openers[lifter]),
      left: left - 1,
      previous: found.size,
    }

    found.push(Attempt { lifter, kilos })
  }
}

fn jump(opener: Int) -> Int { max((opener * jump_percent + 50) / 100, 1) }

// The time is in seconds from the first call of the half.
pub data Call { lifter: Int, kilos: Int, time: Int }

pub fn calls(attempts: [Attempt], pace: Pace) -> List<Call> {
  var found = List<Call>(), now = 0
  for attempt in attempts {
    if found.last()?.lifter == attempt.lifter { now += follow_self_seconds }
    found.push(Call { lifter: attempt.lifter, kilos: attempt.kilos, time: now })
    now += pace
  }

  found
}

// From a lifter's first call to the end of their last attempt.
pub data Turn { called: Int, finished: Int }

pub fn turn_of(lifter: Int, called: [Call], pace: Pace) -> Turn {
  own = called.filter(call => call.lifter == lifter)
  Turn { called: own[0].time, finished: own[own.size - 1].time + pace }
}
