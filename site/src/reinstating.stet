// Whether a lifter who's withdrawn can come back.
import ./record { Record }
import ./roster { Half, Roster }

pub type Refusal =
  | not_withdrawn
  | snatch_is_over
  | bar_has_passed(half: Half, kilos: Int, last_kilos: Int, is_opener: Bool)

// In each half, they've either had all three attempts, or the stage hasn't gone past their next.
pub spec fn is_allowed(record: Record, roster: Roster, lifter: Int) -> Bool {
  record.withdrawn.has(lifter) and every half: Half {
    progress = record.progress(roster, half)
    progress.taken(lifter) >= 3
      or ((half == :jerk or record.jerk.is_empty())
        and if progress.results.last() is some(last) {
          last.kilos <= progress.next_kilos(lifter)
        } else {
          true
        })
  }
}

// Why the lifter can't be reinstated, if they can't. The results stay, so the stage can't go back
// to a lighter bar for them, or to the snatch.
pub fn refusal(record: Record, roster: Roster, lifter: Int) -> Refusal? {
  if not record.withdrawn.has(lifter) { return :not_withdrawn }
  returned = record.reinstated(lifter)
  if not record.jerk.is_empty() and returned.progress(roster, :snatch).left(lifter) > 0 {
    return :snatch_is_over
  }

  half = record.latest_half()
  progress = returned.progress(roster, half)
  (kilos, last_kilos) = (progress.next_kilos(lifter), progress.last_kilos())
  if progress.left(lifter) <= 0 or last_kilos <= kilos { return none }
  :bar_has_passed(half, kilos, last_kilos, progress.taken(lifter) == 0)
}

pub fn Refusal.reason(self, name: Str) -> Text {
  match self {
    :not_withdrawn => "{name} isn’t withdrawn."
    :snatch_is_over =>
      "{name} can’t be reinstated with a snatch left, since the clean and jerk has begun. "
        + "Take back its results first."
    :bar_has_passed(half, kilos, last_kilos, is_opener) => {
      cure = if is_opener { "Raise their opener, or take" } else { "Take" }
      "{name} can’t be reinstated at {kilos} kg. The last {half.label} was at {last_kilos} kg, "
        + "and the bar can’t get lighter. {cure} back the heavier results first."
    }
  }
}
