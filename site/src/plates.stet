// How a bar is loaded.

pub table Bar | kilos: Int | label: Str {
  men         | 20         | "20 kg (men’s)"
  women       | 15         | "15 kg (women’s)"
}

// What a pair of each size of plate weighs, from the 25s down to the halves.
const pairs = [50, 40, 30, 20, 10, 5, 4, 3, 2, 1]

fn heaviest_pair_in(kilos: Int) -> Int {
  claim if kilos > 0 { 1 <= result <= kilos } else { result == 0 }

  pairs.first_where(pair => pair <= kilos) else 0
}

fn pairs_in(kilos: Int) -> Int {
  claim result >= 0

  var left = kilos, count = 0
  while left > 0 {
    left -= heaviest_pair_in(left)
    count += 1
  }

  count
}

// Counts the plates that come off and go on, at both ends. The heaviest go on first, so changing
// an inner plate means taking off all those outside it.
pub fn Bar.plates_moved(self, from: Int, to: Int) -> Int {
  claim result >= 0

  var coming_off = from - @kilos, going_on = to - @kilos
  while coming_off > 0 {
    inner = heaviest_pair_in(coming_off)
    if inner != heaviest_pair_in(going_on) { break }
    coming_off -= inner
    going_on -= inner
  }

  2 * (pairs_in(coming_off) + pairs_in(going_on))
}
