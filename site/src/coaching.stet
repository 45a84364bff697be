// What "Coaches first" promises, whatever the search proposes.
import ./plan { Place, Plan, keeps_pins }
import ./roster { Lifter, are_same_name }

spec fn share_a_coach(a: Lifter, b: Lifter) -> Bool {
  opaque

  a.coach != "" and b.coach != "" and are_same_name(a.coach, b.coach)
}

// A coach who covers several platforms has a lifter pinned to each of them.
pub spec fn splits_only_for_pins(plan: Plan) -> Bool {
  (lifters, places) = (plan.roster.lifters, plan.places)
  every a in 0..places.size {
    every b in 0..places.size {
      if share_a_coach(lifters[a], lifters[b]) and places[a].platform != places[b].platform {
        any pinned in 0..places.size {
          share_a_coach(lifters[a], lifters[pinned])
            and places[pinned].is_pinned
            and places[pinned].platform == places[a].platform
        }
      }
    }
  }
}

// Brings each coach's lifters together, as far as the pins allow.
pub fn gathered(plan: Plan) -> Plan {
  claim keeps_pins(plan, result) and result.room == plan.room
  claim splits_only_for_pins(result)
  claim if splits_only_for_pins(plan) { result == plan }

  teams = plan.roster.lifters.map(lifter => lifter.team())
  prove every a in 0..teams.size {
    every b in 0..teams.size {
      share_a_coach(plan.roster.lifters[a], plan.roster.lifters[b])
        == (teams[a] is not none and teams[a] == teams[b])
    }
  }

  plan.with_platforms(
    List.filled_by(plan.size(), lifter => plan.places[leader(lifter, teams, plan.places)].platform)
  )
}

// Whom a lifter joins: a pinned teammate on their own platform, or else the first pinned one, or
// else the first of the team.
fn leader(lifter: Int, teams: [Text?], places: [Place]) -> Int {
  if teams[lifter] is none { return lifter }
  everyone = List.filled_by(places.size, i => Int(i))
  everyone.find_where(
    i => teams[i] == teams[lifter]
      and places[i].is_pinned
      and places[i].platform == places[lifter].platform
  )
    else everyone.find_where(i => teams[i] == teams[lifter] and places[i].is_pinned)
    else teams.find(teams[lifter])
    else panic("a lifter is in their own team")
}
