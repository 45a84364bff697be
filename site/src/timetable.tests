import random
import ./helpers { plan_of, roster_of }
import ./running_order { entries }
import ./sample
import ./plan { Room }

test "with a platform each, nobody loses anything" {
  alone = Timetable(plan_of("Al,100,120\nBo,100,120", 2).with_platforms([1, 0]))
  expect alone.platforms.map(it => it.members) == [[1], [0]]
  expect alone.loss(0) == Loss {} and alone.loss(1) == Loss {}
}

test "a light and a heavy lifter who are called together strip each other's bar" {
  // The bar goes 60, 70, 83, 93 for lifters who would otherwise go 60, 83 and 70, 93.
  warm_ups = [WarmUp { weights: [60, 83], call: 600 }, WarmUp { weights: [70, 93], call: 630 }]
  run = Demand { bar: :men, calls: [], warm_ups, finishes: [] }.run([0, 1])

  // The first needs 30 + 8 × 4 seconds before the other's last lift, and has 30. They move 2 + 4
  // plates in place of 2 + 8, which isn't a loss. The second moves 4 + 8 in place of 2 + 4.
  expect run.losses == [Loss { waiting: 32, plates: 0 }, Loss { waiting: 0, plates: 6 }]
}

test "the break stretches until the last to snatch can rest and warm up again" {
  expect Timetable(plan_of("Al,100,120", 1)).break_seconds() == 180 + 5 * 180
}

test "a full session has the usual break" {
  spread =
    Plan(sample.roster(), Room { platforms: 7 }).with_platforms(List.filled_by(14, i => Int(i) % 7))
  expect Timetable(spread).break_seconds() == 600
}

test "a lifter's place in the alphabet doesn't decide who waits" {
  as_ana = Timetable(plan_of("Ana,70,90\nCleo,78,95\nBea,74,100", 1))
  as_zoe = Timetable(plan_of("Zoe,70,90\nCleo,78,95\nBea,74,100", 1))
  expect as_zoe.loss(2) == as_ana.loss(0)
}

// Equal openers are called by name, so these are all different.
test "openers and platforms settle every loss, whoever has which name" (seed: u32, room: Room) {
  var generator = random.new(seed)
  snatches = generator.sample(List.filled_by(30, i => 70 + Int(i)), 6)
  jerks = generator.sample(List.filled_by(30, i => 100 + Int(i)), 6)
  platforms = List.filled_by(6, _ => generator.below(min(room.platforms, 2)))
  var entrants = List.filled_by(6, i => Int(i)), outcomes = List<List<Loss>>()
  for _ in 0..2 {
    generator.shuffle(edit entrants)
    lines = List.filled_by(6, i => "Lifter {i}, {snatches[entrants[i]]}, {jerks[entrants[i]]}")
    named = Plan(roster_of(lines.join("\n")), room)
    times = Timetable(named.with_platforms(entrants.map(it => platforms[it])))
    outcomes.push(times.ranking().sorted_by(it => entrants[it]).map(it => times.loss(it)))
  }

  expect outcomes[0] == outcomes[1]
}

test "plates that are saved in one half don't offset those added in the other" {
  plan = plan_of("Ana, 95, 118\nBea, 116, 137\nCleo, 95, 127\nDina, 105, 122", 2)
  times = Timetable(plan.with_platforms([1, 0, 0, 1]))

  // Bea moves 68 plates either way, but 6 more of them in the snatch.
  shared =
    Half.all.map(half => entries(times, 0, half).filter(it => it.lifter == 1).sum(it => it.plates))
  expect shared == [42, 26]
  expect Half.all.map(half => times.demand(half).warm_ups[1].plates_alone(:men)) == [36, 32]
  expect times.loss(1).plates == 6
}
