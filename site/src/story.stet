// Says who has it hardest, and why.
import ./blame { most_to_blame }
import ./loss { Loss }
import ./plan { Plan }
import ./roster { Half }
import ./score { platforms_of }
import ./timetable { Timetable, usual_break_seconds }
import ./warm_up { plate_seconds }
import ./wording { duration, listed, time_of_day }

pub data Story { headline: Text, summary: Text }

table Cause | phrase: Str  | noun: Str {
  waiting   | "waiting on" | "waiting"
  plates    | "reloading"  | "reloading"
}

fn Cause.seconds(self, lost: Loss) -> Int {
  if self == :waiting { lost.waiting } else { lost.plates * plate_seconds }
}

pub fn Story.new(times: Timetable) -> Story {
  lifter = times.hardest_hit().first() else return Story {
    headline: "Nobody has it hard in this warm-up room",
    summary: "No lifter waits, or moves more plates than they would on a platform of their own.",
  }

  (name, lost) = (times.plan.lifter(lifter).name, times.loss(lifter))
  cause = if 2 * lost.waiting >= lost.seconds() { Cause.waiting } else { Cause.plates }
  half = worse_half(times, lifter, cause)
  rival = most_to_blame(times, lifter) else panic("nobody loses time on a platform of their own")
  rival_name = times.plan.lifter(rival).name
  Story {
    headline: "{name} has it hardest, {cause.phrase} a bar shared with {rival_name}",
    summary: "{loss_sentence(times, lifter)} "
      + "The {cause.noun} is worst in the {half.label}{gap(times, lifter, rival, half)}."
      + ties(times),
  }
}

pub fn loss_sentence(times: Timetable, lifter: Int) -> Text {
  (name, lost) = (times.plan.lifter(lifter).name, times.loss(lifter))
  platform = "platform {times.plan.places[lifter].platform + 1}"
  if lost.seconds() == 0 { return "{name} loses no time on {platform}." }
  waiting = if lost.waiting == 0 { "no waiting" } else { "{duration(lost.waiting)} of waiting" }
  plates = if lost.plates == 0 { "no" } else { "{lost.plates}" }
  "{name} loses {duration(lost.seconds())} by sharing {platform}, "
    + "with {waiting} and {plates} extra plates to move."
}

fn worse_half(times: Timetable, lifter: Int, cause: Cause) -> Half {
  platform = times.platform_of(lifter)
  seat = times.seat_of(lifter)
  in_snatch = cause.seconds(platform.snatch.losses[seat])
  if in_snatch >= cause.seconds(platform.jerk.losses[seat]) { :snatch } else { :jerk }
}

// Ends the sentence about a half. There's nothing to add if either lifter has no part in it.
fn gap(times: Timetable, a: Int, b: Int, half: Half) -> Text {
  (some(first), some(second)) = (times.call(a, half), times.call(b, half)) else return ""
  kilos = (times.plan.lifter(a).opener(half) - times.plan.lifter(b).opener(half)).abs()
  opening = if kilos == 0 { "at the same weight" } else { "{kilos} kg apart" }
  ", where the two open {opening} and are called {duration((first - second).abs())} apart"
}

fn ties(times: Timetable) -> Text {
  names = times.hardest_hit()[1..].map(lifter => times.plan.lifter(lifter).name)
  if names.is_empty() { "" } else { " It’s just as hard for {listed(names)}." }
}

pub fn coaches_note(plan: Plan) -> Text {
  teams = plan.roster.teams().filter(team => not platforms_of(team, plan).is_empty())
  var split = List<Text>()
  for team in teams {
    numbers = platforms_of(team, plan).map(platform => "{platform + 1}")
    if numbers.size > 1 {
      split.push("{team.coach} covers platforms {listed(numbers)}.")
    }
  }

  if teams.is_empty() { return "" }
  if split.is_empty() { return "Every coach has all their lifters on one platform." }
  if split.size < teams.size { split.push("Every other coach stays on one.") }
  split.join(" ")
}

pub fn timing_note(times: Timetable) -> Text {
  (snatch, jerk) = (time_of_day(times.clock(:snatch, 0)), time_of_day(times.clock(:jerk, 0)))
  pause = duration(times.break_seconds())
  starts = "The snatch starts at {snatch}, and the clean and jerk at about {jerk}"
  if times.break_seconds() == usual_break_seconds { return "{starts}, after a break of {pause}." }
  "{starts}. The break has to stretch to {pause} for everyone to warm up again."
}
