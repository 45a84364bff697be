// What has happened on the stage so far.
import ./roster { Half, Roster }
import ./stage { Progress, Result }

pub data Record { snatch: List<Result> = [], jerk: List<Result> = [] }

pub fn Record.is_empty(self) -> Bool { self == Record {} }

pub fn Record.results(self, half: Half) -> edit List<Result> {
  if half == :snatch { @snatch } else { @jerk }
}

pub fn Record.progress(self, roster: Roster, half: Half) -> Progress {
  Progress { openers: roster.openers(half), results: @results(half) }
}

// Whether all of this could have happened to these lifters.
pub fn Record.fits(self, roster: Roster) -> Bool {
  @progress(roster, :snatch).is_sound()
    and @progress(roster, :jerk).is_sound()
    and (@jerk.is_empty() or @progress(roster, :snatch).is_over())
}

// The half that the latest result is in, if there's been one.
pub fn Record.latest_half(self) -> Half {
  if @jerk.is_empty() { :snatch } else { :jerk }
}

pub fn Record.latest(self) -> Result? { @results(@latest_half()).last() }
