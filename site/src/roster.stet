// The lifters of one session.
import json { Json }
import unicode

part proofs/roster_proofs

// A session rarely has more than 20 lifters. The limit keeps the search quick.
pub const max_lifters = 40

// No bar weighs less than 15 kg, and nobody has lifted 300.
pub const lightest_opener = 15
pub const heaviest_opener = 300

pub type Opener = Int
  where lightest_opener <= it <= heaviest_opener, "Give whole kilos from 15 to 300."

// The two halves of a session.
pub table Half | label: Str       | title: Str {
  snatch       | "snatch"         | "Snatch"
  jerk         | "clean and jerk" | "Clean and jerk"
}

// The coach is empty for a lifter who came alone.
pub data Lifter { name: Text, coach: Text, snatch: Opener, jerk: Opener }

pub fn Lifter.opener(self, half: Half) -> Opener {
  match half {
    :snatch => @snatch
    :jerk => @jerk
  }
}

// A name is the same name in any capitals and with either apostrophe, both within a list and from
// one list to the next.
fn key_of(name: Str) -> Text { unicode.name_key(name).replace("’", "'") }

pub fn Lifter.identity(self) -> Text { key_of(@name) }

pub spec fn are_same_name(a: Str, b: Str) -> Bool {
  unicode.name_key(a).replace("’", "'") == unicode.name_key(b).replace("’", "'")
}

pub spec fn are_same_person(a: Lifter, b: Lifter) -> Bool { are_same_name(a.name, b.name) }

fn are_all_different(identities: [Text]) -> Bool {
  claim result == every later in 0..identities.size {
    every earlier in 0..later { identities[earlier] != identities[later] }
  }

  for i, identity in identities {
    if identities[..i].has(identity) { return false }
  }

  true
}

// Everything else knows a lifter by their position here. Since that follows from the names alone,
// nothing can depend on the order in which they were pasted.
pub type Roster { pub readonly lifters: List<Lifter> }
  claim 1 <= @lifters.size <= max_lifters
  claim every i in 1..@lifters.size { @lifters[i - 1].name < @lifters[i].name }
  claim are_all_different(@lifters.map(lifter => lifter.identity()))

pub Roster is Json

// Returns none if there are too few or too many lifters, or if two have the same name.
pub fn Roster.from(lifters: [Lifter]) -> Roster? {
  claim if result is some(roster) { is_permutation(roster.lifters, lifters) }
  claim (result is not none)
    == (1 <= lifters.size <= max_lifters and lifters.all_distinct(lifter => lifter.identity()))

  sorted = lifters.sorted_by(lifter => lifter.name)
  if not (1 <= sorted.size <= max_lifters) { return none }
  if not are_all_different(sorted.map(lifter => lifter.identity())) { return none }
  Roster { lifters: sorted }
}

pub fn Roster.openers(self, half: Half) -> List<Int> {
  @lifters.map(lifter => Int(lifter.opener(half)))
}

pub spec fn have_same_people(a: Roster, b: Roster) -> Bool {
  a.lifters.size == b.lifters.size and every lifter in b.lifters {
    any other in a.lifters { are_same_person(other, lifter) }
  }
}

// These lifters, with their names as `other` has them. Returns none if that has other people.
pub fn Roster.respelled_as(self, other: Roster) -> Roster? {
  claim (result is not none) == have_same_people(self, other)

  identities = @lifters.map(lifter => lifter.identity())
  if @lifters.size != other.lifters.size { return none }
  if not other.lifters.all(lifter => identities.has(lifter.identity())) { return none }
  lifters = other.lifters.map(lifter => {
    was = identities.find(lifter.identity()) else panic("everyone is on both rosters")
    Lifter { ..@lifters[was], name: lifter.name }
  })

  Roster { lifters }
}

pub fn Roster.set_openers(edit self, lifter: Int, snatch: Opener, jerk: Opener) {
  require 0 <= lifter < @lifters.size
  claim @lifters.size == old @lifters.size
  claim @lifters[lifter] == Lifter { ..old @lifters[lifter], snatch, jerk }
  claim every i in 0..@lifters.size { i == lifter or @lifters[i] == old @lifters[i] }

  @lifters[lifter].snatch = snatch
  @lifters[lifter].jerk = jerk
}

const words_for_nobody: List<Text> = ["n/a", "none", "no coach", "unattached", "tba", "tbc", "tbd"]

// The coach whom a cell names, which is empty if it names nobody.
pub fn coach_in(cell: Str) -> Text {
  if not cell.chars.any(it => unicode.is_letter(it) or unicode.is_digit(it)) { return "" }
  if words_for_nobody.has(unicode.name_key(cell)) { "" } else { cell }
}

pub fn Roster.with_coaches(self, coaches: [Text]) -> Roster {
  require coaches.size == @lifters.size
  claim result.openers(:snatch) == @openers(:snatch) and result.openers(:jerk) == @openers(:jerk)

  Roster {
    lifters: List.filled_by(@lifters.size, i => Lifter { ..@lifters[i], coach: coaches[i] }),
  }
}

// Lifters are in one team if their coaches have the same name.
pub fn Lifter.team(self) -> Text? {
  if @coach.is_empty() { return none }
  key_of(@coach)
}

pub data Team { coach: Text, members: List<Int> }

pub fn Roster.teams(self) -> List<Team> {
  var teams = Map<Text, Team>()
  for index, lifter in @lifters {
    team = lifter.team() else continue
    first = Team { coach: lifter.coach, members: [] }
    teams.get_or_insert(team, first).members.push(index)
  }

  teams.values()
}
