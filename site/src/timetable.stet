// What will happen on every platform, if a plan is followed. Each half has its own clock, which
// counts seconds from its first call.
import time { TimeOfDay }
import ./loss { Loss, losses }
import ./plan { Plan }
import ./plates { Bar }
import ./proofs/stage_rules { are_calls_of }
import ./roster { Half }
import ./sharing {
  Lift, are_rested, leave_time_to_load, never_overlap, plates_before, share, weights_of,
}
import ./stage { Call }
import ./warm_up { WarmUp, lift_seconds, plate_seconds, rest_seconds }

pub const usual_break_seconds = 600

// What the stage asks of each lifter in one half. It's the same however the platforms are shared.
pub data Demand { bar: Bar, calls: List<Call>, warm_ups: List<WarmUp>, finishes: List<Int> }

// Each lifter's weights and times follow from their own opener in this half.
spec fn is_demand_of(demand: Demand, plan: Plan, half: Half) -> Bool {
  lifters = plan.roster.lifters
  demand.bar == plan.room.bar
    and are_calls_of(demand.calls, plan.progress(half), plan.room.pace)
    and demand.warm_ups.size == lifters.size
    and demand.finishes.size == lifters.size
    and every i in 0..lifters.size {
      turn = stage.turn_of(i, demand.calls, plan.room.pace)
      demand.warm_ups[i].weights == steps_of(plan, i, half)
        and demand.warm_ups[i].call == turn.called
        and demand.finishes[i] == turn.finished
    }
}

// A lifter's whole warm-up, which is nothing if they withdrew before they had a result in the half.
pub spec fn steps_of(plan: Plan, lifter: Int, half: Half) -> [Int] {
  has_result = any it in plan.record.results(half) { it.lifter == lifter }
  if plan.record.withdrawn.has(lifter) and not has_result { return [] }
  warm_up.weights(half, plan.roster.lifters[lifter].opener(half), plan.room.bar)
}

pub fn Demand.new(plan: Plan, half: Half) -> Demand {
  claim is_demand_of(result, plan, half)

  calls = plan.progress(half).calls(plan.room.pace)
  turns = List.filled_by(plan.size(), lifter => stage.turn_of(lifter, calls, plan.room.pace))
  bar = plan.room.bar
  warm_ups = List.filled_by(turns.size, i => WarmUp {
    weights: if plan.record.takes_part(i, half) {
      warm_up.weights(half, plan.lifter(i).opener(half), bar)
    } else {
      []
    },
    call: turns[i].called,
  })

  Demand { bar, calls, warm_ups, finishes: turns.map(turn => turn.finished) }
}

pub fn Demand.end(self) -> Int { @finishes.max() else 0 }

// One platform's lifts in one half, and what each seat loses by them.
pub data Run { lifts: List<Lift>, losses: List<Loss> }

// The lifts are all of the members' warm-ups and nothing else. Each member takes their own in
// order, and has a full rest before the next one and before their own call.
spec fn warm_everyone_up(lifts: [Lift], members: [Int], demand: Demand) -> Bool {
  are_rested(lifts)
    and leave_time_to_load(lifts, demand.bar)
    and (every seat in 0..members.size {
      weights_of(lifts, seat) == demand.warm_ups[members[seat]].weights
    })
    and every lift in lifts {
      0 <= lift.seat < members.size
        and lift.start + rest_seconds <= demand.warm_ups[members[lift.seat]].call
    }
}

pub fn Demand.run(self, members: [Int]) -> Run {
  claim never_overlap(result.lifts)
  claim warm_everyone_up(result.lifts, members, self)

  warm_ups = members.map(lifter => @warm_ups[lifter])
  lifts = share(warm_ups, @bar)
  Run { lifts, losses: losses(lifts, warm_ups, @bar) }
}

// A lifter's seat is their position in `members`.
pub data Platform { members: List<Int>, snatch: Run, jerk: Run }

pub fn Platform.new(members: [Int], snatch: Demand, jerk: Demand) -> Platform {
  Platform { members, snatch: snatch.run(members), jerk: jerk.run(members) }
}

pub fn Platform.run(self, half: Half) -> read Run {
  if half == :snatch { @snatch } else { @jerk }
}

pub fn Platform.loss(self, seat: Int) -> Loss { @snatch.losses[seat].plus(@jerk.losses[seat]) }

// `jerk_start` is the time on the snatch's clock at which the clean and jerk's reads zero, and
// `first_call` is when the snatch's does, in seconds since midnight.
// Other files can't make or change a timetable, so its claims hold of any that the page shows.
pub type Timetable {
  pub readonly plan: Plan,
  pub readonly snatch: Demand,
  pub readonly jerk: Demand,
  pub readonly platforms: List<Platform>,
  pub readonly jerk_start: Int,
  first_call: Int,
}
  // Every lifter is on their own platform once, and on no other.
  claim @platforms.size == @plan.room.platforms
  claim every number in 0..@platforms.size {
    every lifter in 0..@plan.places.size {
      @platforms[number].members.count_of(lifter)
        == if @plan.places[lifter].platform == number { 1 } else { 0 }
    }
  }
  claim every platform in @platforms {
    platform.members.all_distinct(lifter => lifter)
      and every lifter in platform.members { 0 <= lifter < @plan.places.size }
  }
  // What happens on a platform follows from who is on it.
  claim every platform in @platforms { platform.members.strictly_sorted((a, b) => a < b) }
  claim every platform in @platforms { platform == Platform(platform.members, @snatch, @jerk) }
  // Every lifter gets all of their own warm-ups, in both halves.
  claim is_demand_of(@snatch, @plan, :snatch) and is_demand_of(@jerk, @plan, :jerk)
  claim every platform in @platforms {
    warm_everyone_up(platform.snatch.lifts, platform.members, @snatch)
      and warm_everyone_up(platform.jerk.lifts, platform.members, @jerk)
  }
  // One bar never serves two lifts at once, within a half or across the break.
  claim every platform in @platforms {
    never_overlap(platform.snatch.lifts) and never_overlap(platform.jerk.lifts)
  }
  claim every platform in @platforms { is_ready(platform, @snatch, @jerk_start) }
  claim every platform in @platforms { is_reloaded(platform, @snatch.bar, @jerk_start) }
  claim every finish in @snatch.finishes { finish + usual_break_seconds <= @jerk_start }

pub fn Timetable.new(plan: Plan) -> Timetable {
  claim result.plan == plan

  // The latest result ends at the second that it was recorded. Until there is one, the setting
  // holds.
  spec half = plan.record.latest_half()
  spec results = plan.record.results(half)
  claim if results.last() is some(latest) {
    result.clock(half, result.demand(half).calls[results.size - 1].time) + plan.room.pace
      == latest.time.ms_since_midnight() / 1000
  } else {
    result.clock(:snatch, 0) == plan.room.first_call.ms_since_midnight() / 1000
  }

  (snatch, jerk) = (Demand(plan, :snatch), Demand(plan, :jerk))
  platforms =
    List.filled_by(plan.room.platforms, number => Platform(members_of(plan, number), snatch, jerk))
  needed = platforms.map(platform => earliest_jerk_start(platform, snatch)).max() else 0
  jerk_start = max(needed, snatch.end() + usual_break_seconds)
  first_call = if plan.record.latest_half() == :snatch {
    slid_first_call(plan, snatch, 0)
  } else {
    slid_first_call(plan, jerk, jerk_start)
  }

  Timetable { plan, snatch, jerk, platforms, jerk_start, first_call }
}

// The timetable slides until the latest result ends when it was recorded. That result is in the
// half with this demand, which starts `offset` seconds after the first call.
fn slid_first_call(plan: Plan, demand: Demand, offset: Int) -> Int {
  results = plan.record.results(plan.record.latest_half())
  latest = results.last() else return since_midnight(plan.room.first_call)
  since_midnight(latest.time) - (offset + demand.calls[results.size - 1].time + plan.room.pace)
}

fn since_midnight(time: TimeOfDay) -> Int { time.ms_since_midnight() / 1000 }

fn members_of(plan: Plan, platform: Int) -> List<Int> {
  claim result.all_distinct(lifter => lifter)
  claim result.strictly_sorted((a, b) => a < b)
  claim every lifter in result { 0 <= lifter < plan.places.size }
  claim every lifter in 0..plan.places.size {
    result.count_of(lifter) == if plan.places[lifter].platform == platform { 1 } else { 0 }
  }

  var members = List<Int>()
  for lifter, place in plan.places {
    invariant every i in 0..plan.places.size {
      members.count_of(i) == if i < lifter and plan.places[i].platform == platform { 1 } else { 0 }
    }

    if place.platform == platform { members.push(lifter) }
  }

  members
}

// No warm-up for the clean and jerk begins until its bar is done with the snatch, and its lifter
// has had a full rest since their last one on the stage.
spec fn is_ready(platform: Platform, snatch: Demand, jerk_start: Int) -> Bool {
  every lift in platform.jerk.lifts {
    jerk_start + lift.start >= snatch.finishes[platform.members[lift.seat]] + rest_seconds
      and every earlier in platform.snatch.lifts {
        jerk_start + lift.start >= earlier.start + lift_seconds
      }
  }
}

// The bar is emptied after its last snatch, and then loaded for its first clean and jerk.
spec fn is_reloaded(platform: Platform, bar: Bar, jerk_start: Int) -> Bool {
  last = platform.snatch.lifts.last() else return true
  first = platform.jerk.lifts.first() else return true
  plates = bar.plates_moved(last.kilos, bar.kilos) + bar.plates_moved(bar.kilos, first.kilos)
  jerk_start + first.start >= last.start + lift_seconds + plates * plate_seconds
}

fn Platform.plates_between_halves(self, bar: Bar) -> Int {
  last = @snatch.lifts.last() else return 0
  if @jerk.lifts.is_empty() { return 0 }
  bar.plates_moved(last.kilos, bar.kilos) + plates_before(@jerk.lifts, 0, bar)
}

fn earliest_jerk_start(platform: Platform, snatch: Demand) -> Int {
  claim is_ready(platform, snatch, result) and is_reloaded(platform, snatch.bar, result)

  snatches_done = platform.snatch.lifts.map(lift => lift.start + lift_seconds).max() else 0
  bar_free = snatches_done + platform.plates_between_halves(snatch.bar) * plate_seconds
  starts = platform.jerk.lifts.map(
    lift => max(bar_free, snatch.finishes[platform.members[lift.seat]] + rest_seconds) - lift.start
  )
  starts.max() else 0
}

pub fn Timetable.demand(self, half: Half) -> read Demand {
  if half == :snatch { @snatch } else { @jerk }
}

// In seconds since midnight. Returns none for a lifter who has no part in the half.
pub fn Timetable.call(self, lifter: Int, half: Half) -> Int? {
  if not @plan.record.takes_part(lifter, half) { return none }
  @clock(half, @demand(half).warm_ups[lifter].call)
}

pub fn Timetable.platform_of(self, lifter: Int) -> read Platform {
  @platforms[@plan.places[lifter].platform]
}

pub fn Timetable.seat_of(self, lifter: Int) -> Int {
  @platform_of(lifter).members.find(lifter) else panic("a lifter is on their own platform")
}

pub fn Timetable.loss(self, lifter: Int) -> Loss { @platform_of(lifter).loss(@seat_of(lifter)) }

// Every lifter, from the worst off to the best.
pub fn Timetable.ranking(self) -> List<Int> {
  List.filled_by(@plan.size(), lifter => Int(lifter)).sorted_by(lifter => -@loss(lifter).seconds())
}

// The lifters who lose the most, or none of them if nobody loses anything.
pub fn Timetable.hardest_hit(self) -> List<Int> {
  worst = @worst_seconds()
  @ranking().filter(lifter => worst > 0 and @loss(lifter).seconds() == worst)
}

pub fn Timetable.worst_seconds(self) -> Int { @loss(@ranking()[0]).seconds() }

// Turns a time on a half's clock into seconds since midnight.
pub fn Timetable.clock(self, half: Half, seconds: Int) -> Int {
  @first_call + seconds + (if half == :jerk { @jerk_start } else { 0 })
}

// A platform's lifters, in the order that they're called to snatch, and then any who aren't.
pub fn Timetable.lineup(self, platform: Int) -> List<Int> {
  @platforms[platform].members.sorted_by(lifter => @call(lifter, :snatch) else Int.max_value())
}

// When the latest result was recorded, in seconds since midnight.
pub fn Timetable.latest_time(self) -> Int? { since_midnight((try @plan.record.latest()).time) }

pub fn Timetable.break_seconds(self) -> Int { @jerk_start - @snatch.end() }
