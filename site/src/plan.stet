// Everything that the organizer enters: who is lifting, in what room and on which platform, and
// what has happened so far. This file gives lifters their platforms, pins and openers, and
// session.stet changes the record.
import json { Json }
import time { TimeOfDay }
import ./plates { Bar }
import ./record { Record }
import ./roster { Half, Lifter, Opener, Roster, are_same_person }
import ./stage { Pace, Progress, Result }

part session

pub const max_platforms = 10

pub type PlatformCount = Int where 1 <= it <= max_platforms

// `seconds` is what the worst-off lifter may be made to lose, to spare a coach one more platform.
// A day is more than any lifter can lose.
pub table Priority | seconds: Int | label: Str {
  lifters          | 0            | "Lifters first"
  balanced         | 30           | "Balanced"
  coaches          | 86_400       | "Coaches first"
}

// These belong to the session, and not to any one plan for it.
pub data Settings { bar: Bar, pace: Pace, first_call: TimeOfDay }

// The first two are a plan's own choices, which change by a rematch. The rest are its copy of the
// session's settings, which change together, as a Settings. They're in one record because that's
// how they're saved.
pub data Room {
  platforms: PlatformCount = 4,
  priority: Priority = :balanced,
  bar: Bar = :men,
  pace: Pace = 60,
  first_call: TimeOfDay = TimeOfDay { hour: 10, minute: 0, second: 0, ms: 0 },
}

pub fn Room.settings(self) -> Settings {
  Settings { bar: @bar, pace: @pace, first_call: @first_call }
}

pub spec fn have_same_settings(a: Room, b: Room) -> Bool {
  a.first_call == b.first_call and a.pace == b.pace and a.bar == b.bar
}

pub data Place { platform: Int, is_pinned: Bool = false }

pub type Plan {
  pub readonly roster: Roster,
  pub readonly room: Room,
  pub readonly places: List<Place>,
  pub readonly record: Record = Record {},
}
  // Every lifter has exactly one platform, and it's one that the room has.
  claim @places.size == @roster.lifters.size
  claim every place in @places { 0 <= place.platform < @room.platforms }
  claim @record.fits(@roster)

pub Plan is Json

// Everyone starts on the first platform, until they're matched.
pub fn Plan.new(roster: Roster, room: Room) -> Plan {
  Plan { roster, room, places: List.filled(roster.lifters.size, Place { platform: 0 }) }
}

pub fn Plan.size(self) -> Int { @places.size }

pub fn Plan.lifter(self, index: Int) -> read Lifter { @roster.lifters[index] }

pub fn Plan.platforms(self) -> List<Int> { @places.map(place => place.platform) }

pub fn Plan.names(self) -> List<Text> { @roster.lifters.map(lifter => lifter.name) }

pub fn Plan.count_moved(self, platforms: [Int]) -> Int {
  var count = 0
  for lifter, place in @places {
    if place.platform != platforms[lifter] { count += 1 }
  }

  count
}

// The lifters who have an opener that's lighter than the empty bar.
pub fn Plan.lighter_than_empty_bar(self) -> List<Int> {
  claim every lifter in 0..@places.size {
    result.has(lifter) == any half: Half { @roster.lifters[lifter].opener(half) < @room.bar.kilos }
  }

  // The page offers the lighter bar as the cure.
  claim if @room.bar == :women { result.is_empty() }

  everyone = List.filled_by(@size(), lifter => Int(lifter))
  everyone.filter(lifter => min(@lifter(lifter).snatch, @lifter(lifter).jerk) < @room.bar.kilos)
}

// The room is as it was, and so are everyone else's platform, pin, name, coach and openers.
pub spec fn changes_only(before: Plan, after: Plan, lifter: Int) -> Bool {
  after.room == before.room
    and after.places.size == before.places.size
    and every i in 0..before.places.size {
      if i != lifter {
        after.places[i] == before.places[i] and after.roster.lifters[i] == before.roster.lifters[i]
      }
    }
}

pub fn Plan.toggle_pin(edit self, lifter: Int) {
  require 0 <= lifter < @places.size
  claim changes_only(old self, self, lifter) and @roster == old @roster
  claim @places[lifter].platform == old @places[lifter].platform
  claim @places[lifter].is_pinned != old @places[lifter].is_pinned

  @places[lifter].is_pinned = not @places[lifter].is_pinned
}

// A pin only holds against rematching. If the organizer moves a lifter, the pin goes with them.
pub fn Plan.move(edit self, lifter: Int, platform: Int) {
  require 0 <= lifter < @places.size, 0 <= platform < @room.platforms
  claim changes_only(old self, self, lifter) and @roster == old @roster
  claim @places[lifter] == Place { ..old @places[lifter], platform }

  @places[lifter].platform = platform
}

pub fn Plan.swap(edit self, a: Int, b: Int) {
  require 0 <= a < @places.size, 0 <= b < @places.size
  claim @places.size == old @places.size and @roster == old @roster and @room == old @room
  claim @places[a] == Place { ..old @places[a], platform: old @places[b].platform }
  claim @places[b] == Place { ..old @places[b], platform: old @places[a].platform }
  claim every i in 0..@places.size { i == a or i == b or @places[i] == old @places[i] }

  (first, second) = (@places[a].platform, @places[b].platform)
  @places[a].platform = second
  @places[b].platform = first
}

pub fn Plan.set_openers(edit self, lifter: Int, snatch: Opener, jerk: Opener) {
  require 0 <= lifter < @places.size, @openers_refusal(lifter, snatch, jerk) is none
  claim changes_only(old self, self, lifter) and @places == old @places
  claim @roster.lifters[lifter] == Lifter { ..old @roster.lifters[lifter], snatch, jerk }

  @roster.set_openers(lifter, snatch, jerk)
}

// All that a lifter's dialog can change.
pub fn Plan.revised(self, lifter: Int, snatch: Opener, jerk: Opener, platform: Int) -> Plan {
  require 0 <= lifter < @places.size, 0 <= platform < @room.platforms
  require @openers_refusal(lifter, snatch, jerk) is none
  claim changes_only(self, result, lifter)
  claim result.places[lifter] == Place { ..@places[lifter], platform }
  claim result.roster.lifters[lifter] == Lifter { ..@roster.lifters[lifter], snatch, jerk }

  var draft = self
  draft.set_openers(lifter, snatch, jerk)
  draft.move(lifter, platform)
  draft
}

pub spec fn keeps_pins(before: Plan, after: Plan) -> Bool {
  after.roster == before.roster and every i in 0..before.places.size {
    if before.places[i].is_pinned {
      after.places[i] == before.places[i]
    } else {
      not after.places[i].is_pinned
    }
  }
}

// Takes a search's proposal, except where that would move a pinned lifter.
pub fn Plan.with_platforms(self, proposed: [Int]) -> Plan {
  require proposed.size == @places.size, proposed.all(it => 0 <= it < @room.platforms)
  claim keeps_pins(self, result) and result.room == @room
  claim every i in 0..@places.size {
    @places[i].is_pinned or result.places[i].platform == proposed[i]
  }

  places = List.filled_by(@places.size, i => if @places[i].is_pinned {
    @places[i]
  } else {
    Place { platform: proposed[i] }
  })

  Plan { ..self, places }
}

// Returns none if the room lacks a platform that someone is pinned to.
pub fn Plan.with_room(self, room: Room) -> Plan? {
  claim (result is none)
    == any place in @places { place.is_pinned and place.platform >= room.platforms }
  claim if result is some(changed) { keeps_pins(self, changed) and changed.room == room }
  claim if result is some(changed) { changed.record == @record }

  // Only a lifter whose platform has gone is moved.
  claim if result is some(changed) {
    every i in 0..@places.size {
      if @places[i].platform < room.platforms { changed.places[i] == @places[i] }
    }
  }

  if @places.any(it => it.is_pinned and it.platform >= room.platforms) { return none }
  places = @places.map(it => Place { ..it, platform: min(it.platform, room.platforms - 1) })
  Plan { ..self, room, places }
}

pub fn Plan.with_settings(self, settings: Settings) -> Plan {
  claim result == Plan { ..self, room: result.room }
  claim result.room.platforms == @room.platforms and result.room.priority == @room.priority
  claim result.room.bar == settings.bar
    and result.room.pace == settings.pace
    and result.room.first_call == settings.first_call

  Settings { bar, pace, first_call } = settings
  Plan { ..self, room: Room { ..@room, bar, pace, first_call } }
}

// Whoever was pinned, and is still listed, is pinned to the same platform.
pub spec fn carries_pins(before: Plan, after: Plan) -> Bool {
  opaque

  every was in 0..before.places.size {
    every now in 0..after.places.size {
      if before.places[was].is_pinned
          and are_same_person(before.roster.lifters[was], after.roster.lifters[now]) {
        after.places[now] == before.places[was]
      }
    }
  }
}

// Lifters who are on the new list too keep their places and their pins. A record is of one list, so
// it's left behind.
pub fn Plan.with_roster(self, roster: Roster) -> Plan {
  claim result.roster == roster and result.room == @room
  claim every now in 0..roster.lifters.size {
    every was in 0..@places.size {
      if are_same_person(@roster.lifters[was], roster.lifters[now]) {
        result.places[now] == @places[was]
      }
    }
  }

  // A newcomer never inherits a pin.
  claim every now in 0..roster.lifters.size {
    if result.places[now].is_pinned {
      any known in @roster.lifters { are_same_person(known, roster.lifters[now]) }
    }
  }

  identities = @roster.lifters.map(lifter => lifter.identity())
  places = roster.lifters.map(lifter => if identities.find(lifter.identity()) is some(was) {
    @places[was]
  } else {
    Place { platform: 0 }
  })

  Plan { roster, room: @room, places, record: Record {} }
}

pub fn Plan.with_coaches(self, coaches: [Text]) -> Plan {
  require coaches.size == @places.size

  Plan { ..self, roster: @roster.with_coaches(coaches) }
}

// The pinned lifters whom a new list leaves out, or spells so differently that they're lost.
pub fn Plan.pins_lost_to(self, roster: Roster) -> List<Int> {
  claim every was in 0..@places.size {
    result.has(was)
      == (@places[was].is_pinned
        and not any now in roster.lifters { are_same_person(@roster.lifters[was], now) })
  }

  identities = roster.lifters.map(lifter => lifter.identity())
  List
    .filled_by(@size(), lifter => Int(lifter))
    .filter(lifter => @places[lifter].is_pinned and not identities.has(@lifter(lifter).identity()))
}
