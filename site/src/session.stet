// How a plan follows the session on the stage: results, changes of weight and withdrawals. None of
// these moves anyone.
part of plan

import ./proofs/stage_rules { is_taken_back }
import ./reinstating
import ./weights { next_refusal, opener_refusal }

pub fn Plan.progress(self, half: Half) -> Progress { @record.progress(@roster, half) }

// Returns none once the session is over.
pub fn Plan.current_half(self) -> Half? {
  if not @progress(:snatch).is_over() { return :snatch }
  if not @progress(:jerk).is_over() { return :jerk }
  none
}

// Returns none unless the lifter's next attempt is at the lightest weight that's waiting.
pub fn Plan.with_result(self, lifter: Int, is_good: Bool, time: TimeOfDay) -> Plan? {
  claim (result is not none)
    == (@current_half() is some(half) and @progress(half).may_go_next(lifter))
  claim if result is some(next) { next == Plan { ..self, record: next.record } }

  // Only that result is added. After a miss the same weight is expected, and otherwise 3% more.
  claim if result is some(next) and @current_half() is some(half) {
    kilos = @progress(half).next_kilos(lifter)
    jump = max((@roster.lifters[lifter].opener(half) * 3 + 50) / 100, 1)
    added = Result {
      lifter,
      kilos,
      is_good,
      next_kilos: if is_good { kilos + jump } else { kilos },
      time,
    }

    next.record.withdrawn == @record.withdrawn
      and next.record.snatch == @record.snatch + (if half == :snatch { [added] } else { [] })
      and next.record.jerk == @record.jerk + (if half == :jerk { [added] } else { [] })
  }

  half = try @current_half()
  if not @progress(half).may_go_next(lifter) { return none }
  var record = @record
  added = @progress(half).result_for(lifter, is_good, time)
  record.results(half).push(added)
  proof stage.a_result_is_sound(@progress(half), record.progress(@roster, half), added)
  Plan { ..self, record }
}

// Takes back the latest result. Returns none if there isn't one.
pub fn Plan.without_latest(self) -> Plan? {
  claim (result is none) == (@record.snatch.is_empty() and @record.jerk.is_empty())
  claim if result is some(next) { next == Plan { ..self, record: next.record } }
  claim if result is some(next) {
    next.record.withdrawn == @record.withdrawn
      and if @record.jerk.is_empty() {
        is_taken_back(@progress(:snatch), next.progress(:snatch)) and next.record.jerk.is_empty()
      } else {
        is_taken_back(@progress(:jerk), next.progress(:jerk))
          and next.record.snatch == @record.snatch
      }
  }

  half = @record.latest_half()
  var record = @record
  latest = try record.results(half).pop()

  // The attempt comes again at the weight that was recorded. If it's their first, that's the
  // opener.
  if record.progress(@roster, half).last_of(latest.lifter) is some(last) {
    record.results(half)[last].next_kilos = latest.kilos
  }

  proof stage.taking_back_is_sound(@progress(half), record.progress(@roster, half))
  Plan { ..self, record }
}

// Why a lifter can't have these openers, if they can't.
pub fn Plan.openers_refusal(self, lifter: Int, snatch: Opener, jerk: Opener) -> Text? {
  opener_refusal(@progress(:snatch), lifter, snatch)?.reason(:snatch)
    else opener_refusal(@progress(:jerk), lifter, jerk)?.reason(:jerk)
}

// Returns none if the current half doesn't allow that weight. A first attempt is the opener, which
// isn't part of the record.
pub fn Plan.with_next_kilos(self, lifter: Int, kilos: Int) -> Plan? {
  require 0 <= lifter < @places.size
  claim if result is some(next) { changes_only(self, next, lifter) and next.places == @places }
  claim (result is not none)
    == (@current_half() is some(half) and weights.is_allowed(@progress(half), lifter, kilos))
  claim if result is some(next) and @current_half() is some(half) {
    next.progress(half).next_kilos(lifter) == kilos
  }

  half = try @current_half()
  if next_refusal(@progress(half), lifter, kilos) is not none { return none }
  var next = self
  if @progress(half).last_of(lifter) is some(last) {
    next.record.results(half)[last].next_kilos = kilos
  } else if half == :snatch {
    next.set_openers(lifter, kilos, @lifter(lifter).jerk)
  } else {
    next.set_openers(lifter, @lifter(lifter).snatch, kilos)
  }

  next
}

pub fn Plan.is_withdrawn(self, lifter: Int) -> Bool { @record.withdrawn.has(lifter) }

pub fn Plan.may_withdraw(self, lifter: Int) -> Bool {
  not @is_withdrawn(lifter)
    and any other in 0..@size() { other != lifter and not @is_withdrawn(other) }
}

// Returns none for a lifter who's already withdrawn, or who's the last one left.
pub fn Plan.with_withdrawal(self, lifter: Int) -> Plan? {
  require 0 <= lifter < @places.size
  claim if result is some(next) {
    next == Plan { ..self, record: next.record }
      and next.record.snatch == @record.snatch
      and next.record.jerk == @record.jerk
      and next.record.withdrawn == @record.withdrawn + [lifter]
  } else {
    @is_withdrawn(lifter)
      or every other in 0..@places.size { other == lifter or @is_withdrawn(other) }
  }

  if not @may_withdraw(lifter) { return none }
  record = Record { ..@record, withdrawn: @record.withdrawn + [lifter] }
  proof stage.a_withdrawal_is_sound(@progress(:snatch), record.progress(@roster, :snatch), lifter)
  proof stage.a_withdrawal_is_sound(@progress(:jerk), record.progress(@roster, :jerk), lifter)
  Plan { ..self, record }
}

pub fn Plan.reinstating_refusal(self, lifter: Int) -> Text? {
  require 0 <= lifter < @places.size
  claim (result is none) == reinstating.is_allowed(@record, @roster, lifter)

  reinstating.refusal(@record, @roster, lifter)?.reason(@lifter(lifter).name)
}

pub fn Plan.without_withdrawal(self, lifter: Int) -> Plan {
  require 0 <= lifter < @places.size, @reinstating_refusal(lifter) is none
  claim result == Plan { ..self, record: result.record }
  claim result.record.snatch == @record.snatch and result.record.jerk == @record.jerk
  claim every other in 0..@places.size {
    result.is_withdrawn(other) == (other != lifter and @is_withdrawn(other))
  }

  record = @record.reinstated(lifter)
  proof stage.a_reinstatement_is_sound(
    @progress(:snatch),
    record.progress(@roster, :snatch),
    lifter,
  )
  proof stage.a_reinstatement_is_sound(@progress(:jerk), record.progress(@roster, :jerk), lifter)
  Plan { ..self, record }
}

pub fn Plan.without_record(self) -> Plan { Plan { ..self, record: Record {} } }

// This plan's platforms, pins and priority, with the other's settings, openers and record.
pub fn Plan.with_session_of(self, other: Plan) -> Plan {
  require other.places.size == @places.size

  Plan { ..@with_settings(other.room.settings()), roster: other.roster, record: other.record }
}
