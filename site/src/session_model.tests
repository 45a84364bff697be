// Compares the page with a plain model of a whole session, which is written from the rules under
// "Following the session" in README.md. The model calls none of the page's code, even for the 3%
// jump, so that one slip can't be in both.
import json
import random
import time { TimeOfDay }
import ./call_list { attempts_out, remaining }
import ./comparison { Comparison }
import ./helpers { roster_of }
import ./plan { Plan, Room }
import ./roster { Half }
import ./running_order { entries }
import ./story { Story }
import ./timetable { Timetable }

const lifters = 4
const everyone: List<Int> = [0, 1, 2, 3]

data Taken { lifter: Int, kilos: Int, is_good: Bool }

// `asked` is a change to each lifter's next weight.
data ModelHalf { openers: List<Int>, taken: List<Taken> = [], asked: Map<Int, Int> = Map() }

data Model { halves: List<ModelHalf>, gone: List<Int> = [], recorded_at: List<Int> = [] }

fn ModelHalf.own(self, lifter: Int) -> List<Taken> { @taken.filter(it => it.lifter == lifter) }

fn ModelHalf.weight(self, lifter: Int) -> Int {
  last = @own(lifter).last() else return @openers[lifter]
  @asked.get(lifter)
    else (last.kilos + (if last.is_good { max((@openers[lifter] * 3 + 50) / 100, 1) } else { 0 }))
}

fn ModelHalf.waiting(self, gone: [Int]) -> List<Int> {
  everyone
    .filter(it => not gone.has(it) and @own(it).size < 3)
    .sorted_by(
      it => (@weight(it), @own(it).size, @taken.find_last_where(t => t.lifter == it) else 0)
    )
}

fn ModelHalf.lift(edit self, lifter: Int, is_good: Bool) {
  @taken.push(Taken { lifter, kilos: @weight(lifter), is_good })
  _ = @asked.swap_remove(lifter)
}

// Returns each attempt's lifter, kilos and time.
fn ModelHalf.played_out(self, gone: [Int], pace: Int) -> List<(Int, Int, Int)> {
  var rest = copy self
  while rest.waiting(gone).first() is some(lifter) { rest.lift(copy lifter, true) }
  List.filled_by(rest.taken.size, i => {
    repeats =
      List.filled_by(i, j => rest.taken[j].lifter == rest.taken[j + 1].lifter).count(it => it)
    (rest.taken[i].lifter, rest.taken[i].kilos, i * pace + repeats * 60)
  })
}

fn Model.current(self) -> Int? { @halves.find_where(it => not it.waiting(@gone).is_empty()) }

// Each of these returns whether the change is allowed.
fn Model.record(edit self, lifter: Int, is_good: Bool, now: Int) -> Bool {
  edit half = @halves[@current() else return false]
  waiting = half.waiting(@gone)
  if not waiting.has(lifter) or half.weight(lifter) > half.weight(waiting[0]) { return false }
  half.lift(lifter, is_good)
  @recorded_at.push(now)
  true
}

fn Model.take_back(edit self) -> Bool {
  edit half = @halves[@halves.find_last_where(it => not it.taken.is_empty()) else return false]
  latest = half.taken.pop() else panic("the half has a result")
  half.asked[latest.lifter] = latest.kilos
  _ = @recorded_at.pop()
  true
}

fn ModelHalf.set_opener(edit self, lifter: Int, kilos: Int) -> Bool {
  if kilos == @openers[lifter] { return true }
  if not @own(lifter).is_empty() or kilos < 15 or kilos > 300 { return false }
  if @taken.any(it => kilos < it.kilos) { return false }
  @openers[lifter] = kilos
  true
}

fn Model.set_next(edit self, lifter: Int, kilos: Int) -> Bool {
  edit half = @halves[@current() else return false]
  if not half.waiting(@gone).has(lifter) { return false }
  if half.own(lifter).is_empty() { return half.set_opener(lifter, kilos) }
  if kilos > 350 or half.taken.any(it => kilos < it.kilos) { return false }
  if half.own(lifter).any(it => it.is_good and kilos <= it.kilos) { return false }
  half.asked[lifter] = kilos
  true
}

fn Model.withdraw(edit self, lifter: Int) -> Bool {
  if @gone.has(lifter) or @gone.size == lifters - 1 { return false }
  @gone.push(lifter)
  true
}

// They come back unless some attempt would then come out of turn.
fn Model.reinstate(edit self, lifter: Int) -> Bool {
  if not @gone.has(lifter) { return false }
  gone = @gone.filter(it => it != lifter)
  if not @halves[1].taken.is_empty() and not @halves[0].waiting(gone).is_empty() { return false }
  for half in @halves {
    kilos = half.played_out(gone, 60).map(it => it.1)
    if kilos != kilos.sorted() { return false }
  }

  @gone = gone
  true
}

fn expect_agreement(model: Model, times: Timetable) {
  pace = times.plan.room.pace
  expect times.plan.current_half() == model.current().map(it => Half.all[it])
  latest = model.halves.find_last_where(it => not it.taken.is_empty())
  if latest is none { expect times.clock(:snatch, 0) == 10 * 3600 }
  for index, half in Half.all {
    (modeled, start) = (model.halves[index], times.clock(half, 0))
    order = modeled.played_out(model.gone, pace)
    expect order.map(it => it.1) == order.map(it => it.1).sorted()
    expect times.demand(half).calls.map(it => (it.lifter, it.kilos, it.time)) == order
    expect remaining(times, half).map(it => (it.lifter, it.kilos, it.time - start))
      == order[modeled.taken.size..]
    if latest == index {
      expect model.recorded_at.last() == start + order[modeled.taken.size - 1].2 + pace
    }

    for lifter in everyone {
      own = entries(times, times.plan.places[lifter].platform, half)
        .filter(it => it.lifter == lifter)
      opener = order.find_where(it => it.0 == lifter)
      expect times.call(lifter, half) == opener.map(it => start + order[it].2)
      expect own.size == if opener is none { 0 } else if half == :snatch { 7 } else { 5 }
      for entry in own {
        out = order[..opener else panic("they lift")].count(it => start + it.2 >= entry.time)
        expect attempts_out(times, half, lifter, entry.time)
          == if entry.time < start { none } else { some(out) }
      }
    }
  }
}

test "any session goes as the model does, and only a move changes a platform" (seed: u32) {
  set_time_limit(2m)
  var generator = random.new(seed)
  base = [15, 70, 292][generator.below(3)]
  openers = List.filled_by(2, _ => everyone.map(_ => base + generator.below(6)))
  lines = everyone.map(i => "Lifter {i}, Coach {i % 2}, {openers[0][i]}, {openers[1][i]}")
  first = Plan(roster_of(lines.join("\n")), Room { platforms: 2, pace: 30 + generator.below(151) })
  var model = Model { halves: openers.map(it => ModelHalf { openers: it }) }
  var compared = Comparison(first, first)

  for _ in 0..220 {
    (plan, lifter, now) = (compared.plan, generator.below(lifters), generator.below(86_400))
    index = model.current() else 1
    kilos = match generator.below(12) {
      0 => 350 + generator.below(2)
      else => model.halves[index].weight(lifter) + generator.below(9) - 4
    }

    var next: Plan? = plan, places = copy plan.places
    match generator.below(34) {
      0 => {
        next = plan.with_withdrawal(lifter)
        expect model.withdraw(lifter) == (next is not none)
        if next is some(withdrawn) { expect withdrawn.without_withdrawal(lifter) == plan }
      }
      1..=5 => {
        next = plan.with_next_kilos(lifter, kilos)
        expect model.set_next(lifter, kilos) == (next is not none)
      }
      6..=8 => {
        (opener, platform) = (base + generator.below(9), generator.below(2))
        half = generator.below(2)
        var both = model.halves.map(it => it.openers[lifter])
        both[half] = opener
        is_allowed = plan.openers_refusal(lifter, both[0], both[1]) is none
        expect model.halves[half].set_opener(lifter, opener) == is_allowed
        if not is_allowed { continue }
        next = plan.revised(lifter, both[0], both[1], platform)
        places[lifter].platform = platform
      }
      9 if not plan.record.is_empty() => (next, places) = (compared.kept, copy compared.kept.places)
      10 | 11 => {
        next = plan.without_latest()
        expect model.take_back() == (next is not none)
      }
      12 | 13 => {
        is_allowed = plan.reinstating_refusal(lifter) is none
        expect model.reinstate(lifter) == is_allowed
        if not is_allowed { continue }
        next = plan.without_withdrawal(lifter)
      }
      else => {
        is_good = generator.below(3) > 0
        next = plan.with_result(lifter, is_good, TimeOfDay.from_ms_since_midnight(now * 1000 + 999))
        expect model.record(lifter, is_good, now) == (next is not none)
        if next is some(recorded) { expect recorded.without_latest() == plan }
      }
    }

    compared = compared.with_plan(next else continue)
    expect compared.plan.places == places
    expect json.try_decode<Comparison>(json.encode(compared)) == compared
    times = Timetable(compared.plan)
    expect_agreement(model, times)
    if not compared.plan.record.is_empty() { expect_agreement(model, Timetable(compared.kept)) }
    expect not Story(times).headline.is_empty()
  }
}
