// Which changes of weight the stage allows.
import ./roster { Half, heaviest_opener, lightest_opener }
import ./stage { Progress }

pub const heaviest_attempt = 350

pub type Refusal =
  | no_attempt_left
  | opener_taken
  | not_an_opener
  | not_an_attempt
  | lighter_than_last(kilos: Int)
  | already_made(kilos: Int)

// Leaving an opener as it is is always allowed.
pub fn opener_refusal(progress: Progress, lifter: Int, kilos: Int) -> Refusal? {
  if kilos == progress.openers[lifter] { return none }
  if progress.taken(lifter) > 0 { return :opener_taken }
  if not (lightest_opener <= kilos <= heaviest_opener) { return :not_an_opener }
  if kilos < progress.last_kilos() { return :lighter_than_last(progress.last_kilos()) }
  none
}

pub spec fn is_allowed(progress: Progress, lifter: Int, kilos: Int) -> Bool {
  results = progress.results
  taken = results.count(it => it.lifter == lifter)
  taken < 3
    and not progress.withdrawn.has(lifter)
    and (if taken == 0 { 15 <= kilos <= 300 } else { kilos <= 350 })
    and (if results.last() is some(last) { last.kilos <= kilos } else { true })
    and every it in results { it.lifter != lifter or not it.is_good or it.kilos < kilos }
}

// Why the lifter's next attempt can't be at this weight, if it can't.
pub fn next_refusal(progress: Progress, lifter: Int, kilos: Int) -> Refusal? {
  claim if progress.is_sound()
      and 0 <= lifter < progress.openers.size
      and 15 <= progress.openers[lifter] <= 300 {
    (result is none) == is_allowed(progress, lifter, kilos)
  }

  if progress.left(lifter) <= 0 { return :no_attempt_left }
  if progress.taken(lifter) == 0 { return opener_refusal(progress, lifter, kilos) }
  if kilos > heaviest_attempt { return :not_an_attempt }
  if kilos < progress.last_kilos() { return :lighter_than_last(progress.last_kilos()) }
  made = progress.results.last_where(it => it.lifter == lifter and it.is_good and it.kilos >= kilos)
  made.map(it => Refusal.already_made(it.kilos))
}

pub fn Refusal.reason(self, half: Half) -> Text {
  match self {
    :no_attempt_left => "This lifter has no {half.label} left."
    :opener_taken => "The {half.label} opener has been taken, so it’s fixed."
    :not_an_opener =>
      "This is the opener, so give whole kilos from {lightest_opener} to {heaviest_opener}."
    :not_an_attempt => "Give whole kilos, up to {heaviest_attempt}."
    :lighter_than_last(kilos) =>
      "The last {half.label} was at {kilos} kg, and the bar can’t get lighter."
    :already_made(kilos) => "This lifter has already made {kilos} kg, so give more than that."
  }
}
