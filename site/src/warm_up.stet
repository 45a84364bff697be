// What a lifter would do with a platform of their own. All times are in seconds.
import ./plates { Bar }
import ./roster { Half, Opener }

// From the start of one warm-up lift to the start of the next, or from the last one to the call.
pub const rest_seconds = 180
pub const lift_seconds = 30
pub const plate_seconds = 4

pub fn percents(half: Half) -> List<Int> {
  match half {
    :snatch => [40, 50, 60, 70, 80, 88, 94]
    :jerk => [50, 65, 78, 87, 94]
  }
}

// Below this share of the opener, nobody bothers with the small plates.
pub const exact_from_percent = 85

pub data WarmUp { weights: List<Int>, call: Int }

pub fn weights(half: Half, opener: Opener, bar: Bar) -> List<Int> {
  // Nobody is asked to lift more than their opener, unless the empty bar is already heavier.
  claim every kilos in result { bar.kilos <= kilos <= max(opener, bar.kilos) }

  // No step is left out, and none is lighter than the one before.
  claim result.size == if half == :snatch { 7 } else { 5 }
  claim every i in 1..result.size { result[i - 1] <= result[i] }

  // With a very light opener, rounding up to 5 kg could pass the first exact weight.
  first_exact = percents(half).first_where(percent => percent >= exact_from_percent) else 100
  percents(half).map(percent => {
    ceiling = share_of(opener, max(percent, first_exact))
    max(min(share_of(opener, percent), ceiling), bar.kilos)
  })
}

fn share_of(opener: Opener, percent: Int) -> Int {
  if percent < exact_from_percent { return (opener * percent + 250) / 500 * 5 }
  (opener * percent + 50) / 100
}

pub fn WarmUp.plates_alone(self, bar: Bar) -> Int {
  var loaded = bar.kilos, count = 0
  for kilos in @weights {
    count += bar.plates_moved(loaded, kilos)
    loaded = kilos
  }

  count
}
