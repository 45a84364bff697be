// Everything that the organizer enters: who is lifting, in what room and on which platform, and
// what has happened so far.
import json { Json }
import time { TimeOfDay }
import ./plates { Bar }
import ./record { Record }
import ./reinstating
import ./roster { Half, Lifter, Opener, Roster, are_same_person }
import ./stage { Pace, Progress, Result }
import ./stage_rules { is_taken_back }
import ./weights { next_refusal, opener_refusal }

pub const max_platforms = 10

pub type PlatformCount = Int where 1 <= it <= max_platforms

// `seconds` is what the worst-off lifter may be made to lose, to spare a coach one more platform.
// A day is more than any lifter can lose.
pub table Priority | seconds: Int | label: Str {
  lifters          | 0            | "Lifters first"
  balanced         | 30           | "Balanced"
  coaches          | 86_400       | "Coaches first"
}

pub data Room {
  platforms: PlatformCount = 4,
  priority: Priority = :balanced,
  bar: Bar = :men,
  pace: Pace = 60,
  first_call: TimeOfDay = TimeOfDay { hour: 10, minute: 0, second: 0, ms: 0 },
}

// These belong to the session, and not to any one plan for it.
pub spec fn have_same_settings(a: Room, b: Room) -> Bool {
  a.first_call == b.first_call and a.pace == b.pace and a.bar == b.bar
}

pub data Place { platform: Int, is_pinned: Bool = false }

pub type Plan {
  pub readonly roster: Roster,
  pub readonly room: Room,
  pub readonly places: List<Place>,
  pub readonly record: Record = Record {},
}
  // Every lifter has exactly one platform, and it's one that the room has.
  claim @places.size == @roster.lifters.size
  claim every place in @places { 0 <= place.platform < @room.platforms }
  claim @record.fits(@roster)

pub Plan is Json

// Everyone starts on the first platform, until they're matched.
pub fn Plan.new(roster: Roster, room: Room) -> Plan {
  Plan { roster, room, places: List.filled(roster.lifters.size, Place { platform: 0 }) }
}

pub fn Plan.size(self) -> Int { @places.size }

pub fn Plan.lifter(self, index: Int) -> read Lifter { @roster.lifters[index] }

pub fn Plan.platforms(self) -> List<Int> { @places.map(place => place.platform) }

pub fn Plan.names(self) -> List<Text> { @roster.lifters.map(lifter => lifter.name) }

pub fn Plan.count_moved(self, platforms: [Int]) -> Int {
  var count = 0
  for lifter, place in @places {
    if place.platform != platforms[lifter] { count += 1 }
  }

  count
}

// The lifters who have an opener that's lighter than the empty bar.
pub fn Plan.lighter_than_empty_bar(self) -> List<Int> {
  claim every lifter in 0..@places.size {
    result.has(lifter) == any half: Half { @roster.lifters[lifter].opener(half) < @room.bar.kilos }
  }

  // The page offers the lighter bar as the cure.
  claim if @room.bar == :women { result.is_empty() }

  everyone = List.filled_by(@size(), lifter => Int(lifter))
  everyone.filter(lifter => min(@lifter(lifter).snatch, @lifter(lifter).jerk) < @room.bar.kilos)
}

// The room is as it was, and so are everyone else's platform, pin, name, coach and openers.
pub spec fn changes_only(before: Plan, after: Plan, lifter: Int) -> Bool {
  after.room == before.room
    and after.places.size == before.places.size
    and every i in 0..before.places.size {
      if i != lifter {
        after.places[i] == before.places[i] and after.roster.lifters[i] == before.roster.lifters[i]
      }
    }
}

pub fn Plan.toggle_pin(edit self, lifter: Int) {
  require 0 <= lifter < @places.size
  claim changes_only(old self, self, lifter) and @roster == old @roster
  claim @places[lifter].platform == old @places[lifter].platform
  claim @places[lifter].is_pinned != old @places[lifter].is_pinned

  @places[lifter].is_pinned = not @places[lifter].is_pinned
}

// A pin only holds against rematching. If the organizer moves a lifter, the pin goes with them.
pub fn Plan.move(edit self, lifter: Int, platform: Int) {
  require 0 <= lifter < @places.size, 0 <= platform < @room.platforms
  claim changes_only(old self, self, lifter) and @roster == old @roster
  claim @places[lifter] == Place { ..old @places[lifter], platform }

  @places[lifter].platform = platform
}

pub fn Plan.swap(edit self, a: Int, b: Int) {
  require 0 <= a < @places.size, 0 <= b < @places.size
  claim @places.size == old @places.size and @roster == old @roster and @room == old @room
  claim @places[a] == Place { ..old @places[a], platform: old @places[b].platform }
  claim @places[b] == Place { ..old @places[b], platform: old @places[a].platform }
  claim every i in 0..@places.size { i == a or i == b or @places[i] == old @places[i] }

  (first, second) = (@places[a].platform, @places[b].platform)
  @places[a].platform = second
  @places[b].platform = first
}

// Why a lifter can't have these openers, if they can't.
pub fn Plan.openers_refusal(self, lifter: Int, snatch: Opener, jerk: Opener) -> Text? {
  opener_refusal(@progress(:snatch), lifter, snatch)?.reason(:snatch)
    else opener_refusal(@progress(:jerk), lifter, jerk)?.reason(:jerk)
}

pub fn Plan.set_openers(edit self, lifter: Int, snatch: Opener, jerk: Opener) {
  require 0 <= lifter < @places.size, @openers_refusal(lifter, snatch, jerk) is none
  claim changes_only(old self, self, lifter) and @places == old @places
  claim @roster.lifters[lifter] == Lifter { ..old @roster.lifters[lifter], snatch, jerk }

  @roster.set_openers(lifter, snatch, jerk)
}

// All that a lifter's dialog can change.
pub fn Plan.revised(self, lifter: Int, snatch: Opener, jerk: Opener, platform: Int) -> Plan {
  require 0 <= lifter < @places.size, 0 <= platform < @room.platforms
  require @openers_refusal(lifter, snatch, jerk) is none
  claim changes_only(self, result, lifter)
  claim result.places[lifter] == Place { ..@places[lifter], platform }
  claim result.roster.lifters[lifter] == Lifter { ..@roster.lifters[lifter], snatch, jerk }

  var draft = self
  draft.set_openers(lifter, snatch, jerk)
  draft.move(lifter, platform)
  draft
}

pub spec fn keeps_pins(before: Plan, after: Plan) -> Bool {
  after.roster == before.roster and every i in 0..before.places.size {
    if before.places[i].is_pinned {
      after.places[i] == before.places[i]
    } else {
      not after.places[i].is_pinned
    }
  }
}

// Takes a search's proposal, except where that would move a pinned lifter.
pub fn Plan.with_platforms(self, proposed: [Int]) -> Plan {
  require proposed.size == @places.size, proposed.all(it => 0 <= it < @room.platforms)
  claim keeps_pins(self, result) and result.room == @room
  claim every i in 0..@places.size {
    @places[i].is_pinned or result.places[i].platform == proposed[i]
  }

  places = List.filled_by(@places.size, i => if @places[i].is_pinned {
    @places[i]
  } else {
    Place { platform: proposed[i] }
  })

  Plan { ..self, places }
}

// Returns none if the room lacks a platform that someone is pinned to.
pub fn Plan.with_room(self, room: Room) -> Plan? {
  claim (result is none)
    == any place in @places { place.is_pinned and place.platform >= room.platforms }
  claim if result is some(changed) { keeps_pins(self, changed) and changed.room == room }
  claim if result is some(changed) { changed.record == @record }

  // Only a lifter whose platform has gone is moved.
  claim if result is some(changed) {
    every i in 0..@places.size {
      if @places[i].platform < room.platforms { changed.places[i] == @places[i] }
    }
  }

  if @places.any(it => it.is_pinned and it.platform >= room.platforms) { return none }
  places = @places.map(it => Place { ..it, platform: min(it.platform, room.platforms - 1) })
  Plan { ..self, room, places }
}

// Takes the other room's first call, pace and bar.
pub fn Plan.with_settings_of(self, other: Room) -> Plan {
  claim result == Plan { ..self, room: result.room } and have_same_settings(result.room, other)
  claim result.room.platforms == @room.platforms and result.room.priority == @room.priority

  Plan { ..self, room: Room { ..other, platforms: @room.platforms, priority: @room.priority } }
}

// Whoever was pinned, and is still listed, is pinned to the same platform.
pub spec fn carries_pins(before: Plan, after: Plan) -> Bool {
  opaque

  every was in 0..before.places.size {
    every now in 0..after.places.size {
      if before.places[was].is_pinned
          and are_same_person(before.roster.lifters[was], after.roster.lifters[now]) {
        after.places[now] == before.places[was]
      }
    }
  }
}

// Lifters who are on the new list too keep their places and their pins. A record is of one list, so
// it's left behind.
pub fn Plan.with_roster(self, roster: Roster) -> Plan {
  claim result.roster == roster and result.room == @room
  claim every now in 0..roster.lifters.size {
    every was in 0..@places.size {
      if are_same_person(@roster.lifters[was], roster.lifters[now]) {
        result.places[now] == @places[was]
      }
    }
  }

  // A newcomer never inherits a pin.
  claim every now in 0..roster.lifters.size {
    if result.places[now].is_pinned {
      any known in @roster.lifters { are_same_person(known, roster.lifters[now]) }
    }
  }

  identities = @roster.lifters.map(lifter => lifter.identity())
  places = roster.lifters.map(lifter => if identities.find(lifter.identity()) is some(was) {
    @places[was]
  } else {
    Place { platform: 0 }
  })

  Plan { roster, room: @room, places, record: Record {} }
}

pub fn Plan.with_real_coaches(self) -> Plan { Plan { ..self, roster: @roster.with_real_coaches() } }

// The pinned lifters whom a new list leaves out, or spells so differently that they're lost.
pub fn Plan.pins_lost_to(self, roster: Roster) -> List<Int> {
  claim every was in 0..@places.size {
    result.has(was)
      == (@places[was].is_pinned
        and not any now in roster.lifters { are_same_person(@roster.lifters[was], now) })
  }

  identities = roster.lifters.map(lifter => lifter.identity())
  List
    .filled_by(@size(), lifter => Int(lifter))
    .filter(lifter => @places[lifter].is_pinned and not identities.has(@lifter(lifter).identity()))
}

pub fn Plan.progress(self, half: Half) -> Progress { @record.progress(@roster, half) }

// Returns none once the session is over.
pub fn Plan.current_half(self) -> Half? {
  if not @progress(:snatch).is_over() { return :snatch }
  if not @progress(:jerk).is_over() { return :jerk }
  none
}

// Returns none unless the lifter's next attempt is at the lightest weight that's waiting.
pub fn Plan.with_result(self, lifter: Int, is_good: Bool, time: TimeOfDay) -> Plan? {
  claim (result is not none)
    == (@current_half() is some(half) and @progress(half).may_go_next(lifter))
  claim if result is some(next) { next == Plan { ..self, record: next.record } }

  // Only that result is added. After a miss the same weight is expected, and otherwise 3% more.
  claim if result is some(next) and @current_half() is some(half) {
    kilos = @progress(half).next_kilos(lifter)
    jump = max((@roster.lifters[lifter].opener(half) * 3 + 50) / 100, 1)
    added = Result {
      lifter,
      kilos,
      is_good,
      next_kilos: if is_good { kilos + jump } else { kilos },
      time,
    }

    next.record.withdrawn == @record.withdrawn
      and next.record.snatch == @record.snatch + (if half == :snatch { [added] } else { [] })
      and next.record.jerk == @record.jerk + (if half == :jerk { [added] } else { [] })
  }

  half = try @current_half()
  if not @progress(half).may_go_next(lifter) { return none }
  var record = @record
  added = @progress(half).result_for(lifter, is_good, time)
  record.results(half).push(added)
  proof stage.a_result_is_sound(@progress(half), record.progress(@roster, half), added)
  Plan { ..self, record }
}

// Takes back the latest result. Returns none if there isn't one.
pub fn Plan.without_latest(self) -> Plan? {
  claim (result is none) == (@record.snatch.is_empty() and @record.jerk.is_empty())
  claim if result is some(next) { next == Plan { ..self, record: next.record } }
  claim if result is some(next) {
    next.record.withdrawn == @record.withdrawn
      and if @record.jerk.is_empty() {
        is_taken_back(@progress(:snatch), next.progress(:snatch)) and next.record.jerk.is_empty()
      } else {
        is_taken_back(@progress(:jerk), next.progress(:jerk))
          and next.record.snatch == @record.snatch
      }
  }

  half = @record.latest_half()
  var record = @record
  latest = try record.results(half).pop()

  // The attempt comes again at the weight that was recorded. If it's their first, that's the
  // opener.
  if record.progress(@roster, half).last_of(latest.lifter) is some(last) {
    record.results(half)[last].next_kilos = latest.kilos
  }

  proof stage.taking_back_is_sound(@progress(half), record.progress(@roster, half))
  Plan { ..self, record }
}

// Returns none if the current half doesn't allow that weight. A first attempt is the opener, which
// isn't part of the record.
pub fn Plan.with_next_kilos(self, lifter: Int, kilos: Int) -> Plan? {
  require 0 <= lifter < @places.size
  claim if result is some(next) { changes_only(self, next, lifter) and next.places == @places }
  claim (result is not none)
    == (@current_half() is some(half) and weights.is_allowed(@progress(half), lifter, kilos))
  claim if result is some(next) and @current_half() is some(half) {
    next.progress(half).next_kilos(lifter) == kilos
  }

  half = try @current_half()
  if next_refusal(@progress(half), lifter, kilos) is not none { return none }
  var next = self
  if @progress(half).last_of(lifter) is some(last) {
    next.record.results(half)[last].next_kilos = kilos
  } else if half == :snatch {
    next.set_openers(lifter, kilos, @lifter(lifter).jerk)
  } else {
    next.set_openers(lifter, @lifter(lifter).snatch, kilos)
  }

  next
}

pub fn Plan.is_withdrawn(self, lifter: Int) -> Bool { @record.withdrawn.has(lifter) }

pub fn Plan.may_withdraw(self, lifter: Int) -> Bool {
  not @is_withdrawn(lifter)
    and any other in 0..@size() { other != lifter and not @is_withdrawn(other) }
}

// Returns none for a lifter who's already withdrawn, or who's the last one left.
pub fn Plan.with_withdrawal(self, lifter: Int) -> Plan? {
  require 0 <= lifter < @places.size
  claim if result is some(next) {
    next == Plan { ..self, record: next.record }
      and next.record.snatch == @record.snatch
      and next.record.jerk == @record.jerk
      and next.record.withdrawn == @record.withdrawn + [lifter]
  } else {
    @is_withdrawn(lifter)
      or every other in 0..@places.size { other == lifter or @is_withdrawn(other) }
  }

  if not @may_withdraw(lifter) { return none }
  record = Record { ..@record, withdrawn: @record.withdrawn + [lifter] }
  proof stage.a_withdrawal_is_sound(@progress(:snatch), record.progress(@roster, :snatch), lifter)
  proof stage.a_withdrawal_is_sound(@progress(:jerk), record.progress(@roster, :jerk), lifter)
  Plan { ..self, record }
}

pub fn Plan.reinstating_refusal(self, lifter: Int) -> Text? {
  require 0 <= lifter < @places.size
  claim (result is none) == reinstating.is_allowed(@record, @roster, lifter)

  reinstating.refusal(@record, @roster, lifter)?.reason(@lifter(lifter).name)
}

pub fn Plan.without_withdrawal(self, lifter: Int) -> Plan {
  require 0 <= lifter < @places.size, @reinstating_refusal(lifter) is none
  claim result == Plan { ..self, record: result.record }
  claim result.record.snatch == @record.snatch and result.record.jerk == @record.jerk
  claim every other in 0..@places.size {
    result.is_withdrawn(other) == (other != lifter and @is_withdrawn(other))
  }

  record = @record.reinstated(lifter)
  proof stage.a_reinstatement_is_sound(
    @progress(:snatch),
    record.progress(@roster, :snatch),
    lifter,
  )
  proof stage.a_reinstatement_is_sound(@progress(:jerk), record.progress(@roster, :jerk), lifter)
  Plan { ..self, record }
}

pub fn Plan.without_record(self) -> Plan { Plan { ..self, record: Record {} } }

// This plan's platforms, pins and priority, with the other's settings, openers and record.
pub fn Plan.with_session_of(self, other: Plan) -> Plan {
  require other.places.size == @places.size

  Plan { ..@with_settings_of(other.room), roster: other.roster, record: other.record }
}
