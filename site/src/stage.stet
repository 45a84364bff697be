// Estimates when each lifter is called to the competition platform.

pub type Pace = Int where 30 <= it <= 180, "Give 30 to 180 seconds."

// Each attempt is assumed to be good, and the next to be this much of the opener heavier.
pub const jump_percent = 3

// A lifter who follows themselves is given two minutes on the clock in place of one.
const follow_self_seconds = 60

// In seconds from the first call of the half.
pub data Turn { called: Int, finished: Int }

data Attempt { lifter: Int, kilos: Int, number: Int, previous_call: Int }

// Returns a turn for each opener. As in the sport's rules, the lightest bar goes first, then the
// lower attempt, then whoever lifted earlier. The order of the list stands in for the lot numbers.
pub fn turns(openers: [Int], pace: Pace) -> List<Turn> {
  claim result.size == openers.size

  var found = List.filled(openers.size, Turn { called: 0, finished: 0 })
  var waiting = List.filled_by(openers.size, lifter => Attempt {
    lifter,
    kilos: openers[lifter],
    number: 1,
    previous_call: 0,
  })

  var now = 0, last_lifter: Int? = none
  while not waiting.is_empty() {
    waiting.sort_by(it => (it.kilos, it.number, it.previous_call, it.lifter))
    attempt = waiting.remove(0)
    lifter = attempt.lifter
    if last_lifter == lifter { now += follow_self_seconds }
    if attempt.number == 1 { found[lifter].called = now }
    if attempt.number < 3 {
      kilos = attempt.kilos + jump(openers[lifter])
      waiting.push(Attempt { lifter, kilos, number: attempt.number + 1, previous_call: now })
    }

    now += pace
    found[lifter].finished = now
    last_lifter = lifter
  }

  found
}

fn jump(opener: Int) -> Int { max((opener * jump_percent + 50) / 100, 1) }
