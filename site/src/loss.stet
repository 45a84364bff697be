// What sharing costs a lifter, compared with having a platform of their own.
import ./plates { Bar }
import ./sharing { Lift, plates_before }
import ./warm_up { WarmUp, plate_seconds }

pub data Loss { waiting: Int = 0, plates: Int = 0 }

pub fn Loss.seconds(self) -> Int { @waiting + @plates * plate_seconds }

pub fn Loss.plus(self, other: Loss) -> Loss {
  Loss { waiting: @waiting + other.waiting, plates: @plates + other.plates }
}

// Returns a loss for each seat. Each lifter is charged for loading the bar before their own lifts.
// Now and then sharing saves a few plates, but that doesn't make up for any waiting.
pub fn losses(lifts: [Lift], warm_ups: [WarmUp], bar: Bar) -> List<Loss> {
  var found = warm_ups.map(it => Loss { plates: -it.plates_alone(bar) })
  for index, lift in lifts {
    found[lift.seat].waiting += lift.wait
    found[lift.seat].plates += plates_before(lifts, index, bar)
  }

  found.map(it => Loss { ..it, plates: max(it.plates, 0) })
}
