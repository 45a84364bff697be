// The plan that's being tried, and the one that it's measured against.
import ./plan { Plan, have_same_settings }
import ./roster { Lifter, Roster, are_same_person, coach_in, have_same_people }

part older_saves

pub type Comparison { pub readonly plan: Plan, pub readonly kept: Plan }
  // A position means the same lifter in both plans.
  claim @plan.names() == @kept.names()
  // Both have the same record, and while there is one, the same openers.
  claim @plan.record == @kept.record
  claim @plan.record.is_empty() or @plan.roster == @kept.roster
  // Both have the session's first call, pace and bar.
  claim have_same_settings(@plan.room, @kept.room)

// A plan for other lifters is nothing to measure against, so then the new plan is the kept one.
pub fn Comparison.new(plan: Plan, kept: Plan) -> Comparison {
  require plan.record.is_empty() and kept.record.is_empty()
  claim result.plan == plan
  claim have_same_people(kept.roster, plan.roster) or result.kept == plan

  // While the lifters are the same, the kept plan only takes the settings and the names' spelling.
  claim if have_same_people(kept.roster, plan.roster) {
    result.kept.room == kept.with_settings(plan.room.settings()).room
      and every now in 0..plan.places.size {
        every was in 0..kept.places.size {
          if are_same_person(kept.roster.lifters[was], plan.roster.lifters[now]) {
            result.kept.places[now] == kept.places[was]
              and result.kept.roster.lifters[now]
                == Lifter { ..kept.roster.lifters[was], name: plan.roster.lifters[now].name }
          }
        }
      }
  }

  respelled = kept.roster.respelled_as(plan.roster) else return Comparison { plan, kept: plan }
  Comparison { plan, kept: kept.with_roster(respelled).with_settings(plan.room.settings()) }
}

pub fn Comparison.with_plan_kept(self) -> Comparison { Comparison { plan: @plan, kept: @plan } }

// The record's first entry keeps the plan. From then on, and as it's cleared, the kept plan follows
// the record and the openers.
pub fn Comparison.with_plan(self, plan: Plan) -> Comparison {
  require @plan.record.is_empty() or plan.names() == @plan.names()
  claim result.plan == plan
  claim if not @plan.record.is_empty() {
    result.kept.places == @kept.places
      and result.kept.room == @kept.with_settings(plan.room.settings()).room
      and result.kept.roster == plan.roster
  } else if not plan.record.is_empty() {
    result.kept == plan
  } else {
    result == Comparison(plan, @kept)
  }

  if not @plan.record.is_empty() {
    return Comparison { plan, kept: @kept.with_session_of(plan) }
  }

  if not plan.record.is_empty() { return Comparison { plan, kept: plan } }
  Comparison(plan, @kept)
}

// Whether there's a kept plan to go back to, which a plan for these lifters would replace.
pub fn Comparison.loses_kept_to(self, roster: Roster) -> Bool {
  claim result == (@plan != @kept and not have_same_people(@kept.roster, roster))

  @plan != @kept and @kept.roster.respelled_as(roster) is none
}
