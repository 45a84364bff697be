// What has happened on the stage so far.
import ./roster { Half, Roster }
import ./stage { Progress, Result }

pub data Record { snatch: List<Result> = [], jerk: List<Result> = [], withdrawn: List<Int> = [] }

pub fn Record.is_empty(self) -> Bool { self == Record {} }

pub fn Record.results(self, half: Half) -> edit List<Result> {
  if half == :snatch { @snatch } else { @jerk }
}

pub fn Record.progress(self, roster: Roster, half: Half) -> Progress {
  Progress { openers: roster.openers(half), results: @results(half), withdrawn: @withdrawn }
}

// A lifter who's withdrawn has no part in a half, unless they already have a result in it.
pub fn Record.takes_part(self, lifter: Int, half: Half) -> Bool {
  not @withdrawn.has(lifter) or @results(half).any(it => it.lifter == lifter)
}

pub fn Record.reinstated(self, lifter: Int) -> Record {
  Record { ..self, withdrawn: @withdrawn.filter(it => it != lifter) }
}

// Whether all of this could have happened to these lifters.
pub fn Record.fits(self, roster: Roster) -> Bool {
  @progress(roster, :snatch).is_sound()
    and @progress(roster, :jerk).is_sound()
    and (@jerk.is_empty() or @progress(roster, :snatch).is_over())
    and @withdrawn.all(lifter => 0 <= lifter < roster.lifters.size)
    and any lifter in 0..roster.lifters.size { not @withdrawn.has(lifter) }
}

// The half that the latest result is in, if there's been one.
pub fn Record.latest_half(self) -> Half {
  if @jerk.is_empty() { :snatch } else { :jerk }
}

pub fn Record.latest(self) -> Result? { @results(@latest_half()).last() }
