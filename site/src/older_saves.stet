// Every kind of save that the page opens. Each is a Comparison in JSON, under the key
// "warm-up-room". Today's is version 2, in the browser's `:unsent` area, and has a record.
// An older one may differ from that in any of these ways, and saving.tests has a sample of each.
//
// - It's in the `:local` area. saving.stet reads that for as long as `:unsent` has nothing, and
//   never writes to it.
// - It has no record. `Plan.record` then takes its default, which is empty.
// - It's version 1, where each plan has its own first call, pace and bar. `upgrade` gives both the
//   current plan's.
// - It has a coach such as "-" or "TBC". `with_real_coaches` drops them each time that it's read.
// - It has a number for a name or a coach. Only a pasted list is refused for that, so it opens as
//   it was.
//
// A save of any kind gives way to the sample if it can't be read, or breaks a claim on its types.
part of comparison

import json { Json }

pub Comparison is Json {
  is_saved = true
  version = 2
  fn upgrade(take old: ComparisonV1) -> Comparison {
    Comparison { plan: old.plan, kept: old.kept.with_settings(old.plan.room.settings()) }
  }
}

type ComparisonV1 { plan: Plan, kept: Plan }
  claim @plan.names() == @kept.names()
  claim @plan.record == @kept.record
  claim @plan.record.is_empty() or @plan.roster == @kept.roster

pub ComparisonV1 is Json

pub fn Comparison.with_real_coaches(self) -> Comparison {
  claim result.plan.names() == @plan.names()
  claim result.plan.places == @plan.places and result.kept.places == @kept.places

  Comparison {
    plan: @plan.with_coaches(real_coaches(@plan)),
    kept: @kept.with_coaches(real_coaches(@kept)),
  }
}

fn real_coaches(plan: Plan) -> List<Text> { plan.roster.lifters.map(it => coach_in(it.coach)) }
