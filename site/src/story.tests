import random
import ./helpers { at, five_lifters, plan_of, random_plan, roster_of }
import ./plan { Room }
import ./plates { Bar }

fn story_of(text: Str, platforms: [Int]) -> Story {
  Story(Timetable(plan_of(text, 4).with_platforms(platforms)))
}

// Dina would lose 1m 10s without Ana, or 1m 20s without Bea.
test "a wait is explained by the half in which it's worst" {
  expect story_of(five_lifters, [0, 0, 1, 0, 1]) == Story {
    headline: "Dina has it hardest, waiting on a bar shared with Ana",
    summary: "Dina loses 3m 08s by sharing platform 1, with 2m 36s of waiting and 8 extra plates to move. "
      + "The waiting is worst in the clean and jerk, where the two open 14 kg apart and are called 9 min apart.",
  }
}

test "a reload is explained by the half in which it's worst" {
  expect story_of(five_lifters, [0, 1, 3, 2, 3]) == Story {
    headline: "Eve has it hardest, reloading a bar shared with Cleo",
    summary: "Eve loses 1m 14s by sharing platform 4, with 10s of waiting and 16 extra plates to move. "
      + "The reloading is worst in the snatch, where the two open 17 kg apart and are called 10 min apart.",
  }
}

// With the first three on one platform, Bea loses 28s. That would be 36s without Ana, or 32s
// without Cleo.
const no_move_helps = "Ana, 84, 102\nBea, 119, 136\nCleo, 95, 122\nDina, 77, 100"

test "if no single move helps, the one that does least harm is named" {
  expect story_of(no_move_helps, [0, 0, 0, 1]).headline
    == "Bea has it hardest, reloading a bar shared with Cleo"
}

test "the sentence ends after the half, if the two don't both warm up in it" {
  plan = plan_of(no_move_helps, 2).with_withdrawal(3) else panic("she can withdraw")
  expect Story(Timetable(plan)) == Story {
    headline: "Bea has it hardest, reloading a bar shared with Dina",
    summary: "Bea loses 28s by sharing platform 1, with 12s of waiting and 4 extra plates to move. "
      + "The reloading is worst in the snatch.",
  }
}

test "lifters who are just as badly off are named too" {
  text = "A,100,120\nB,100,120\nC,100,120\nD,100,120\nE,100,120\nF,100,120"
  expect story_of(text, [0, 1, 2, 0, 1, 2]).summary.ends_with("It’s just as hard for E and F.")
}

test "a lifter who's alone has nobody to blame, whatever their opener and the bar" {
  kilos = each(15..=300)
  alone = Plan(roster_of("Al,{kilos},{kilos}"), Room { bar: each(Bar.all) })
  expect Story(Timetable(alone)).headline == "Nobody has it hard in this warm-up room"
}

expect loss_sentence(Timetable(plan_of("Al,100,120", 1)), 0) == "Al loses no time on platform 1."

test "nobody is blamed for their own loss" (seed: u16) {
  times = Timetable(random_plan(seed, 5, 2, :balanced).with_platforms([0, 1, 0, 1, 0]))
  name = times.plan.lifter(times.ranking()[0]).name
  expect not Story(times).headline.ends_with(name)
}

// Some lifters crowd onto two platforms, and the third is empty. The session may be under way, and
// some may have withdrawn.
fn crowded_session(seed: Int) -> Plan {
  var generator = random.new(seed)
  size = generator.between(3, 9)
  var plan = random_plan(seed, size, 3, :balanced)
    .with_platforms(List.filled_by(size, _ => generator.below(2)))
  for _ in 0..generator.below(2) * generator.below(100) {
    lifter = generator.below(size)
    next = if generator.below(20) == 0 {
      plan.with_withdrawal(lifter)
    } else {
      plan.with_result(lifter, generator.below(3) > 0, at("10:00"))
    }

    plan = next else continue
  }

  plan
}

test "no other platform-mate's move would help more than that of the lifter who's blamed" (
  seed: u32,
) {
  plan = crowded_session(seed)
  times = Timetable(plan)
  worst_off = times.hardest_hit().first() else return
  var outcomes = List<(Int, Text)>()
  for mate, place in plan.places {
    if mate == worst_off or place.platform != plan.places[worst_off].platform { continue }
    var moved = copy plan
    moved.move(mate, 2)
    outcomes.push((Timetable(moved).loss(worst_off).seconds(), plan.lifter(mate).name))
  }

  expect Story(times).headline.ends_with("a bar shared with {outcomes.sorted()[0].1}")
}

test "the coaches who are split are named" {
  together = plan_of(five_lifters, 3)
  expect coaches_note(together) == "Every coach has all their lifters on one platform."
  expect coaches_note(together.with_platforms([2, 0, 1, 0, 1]))
    == "Kim covers platforms 1 and 3. Every other coach stays on one."
  expect coaches_note(plan_of("Al,100,120", 1)) == ""
}

test "a longer break is pointed out" {
  expect timing_note(Timetable(plan_of("Al,100,120", 1)))
    .ends_with("at about 10:23. The break has to stretch to 18 min for everyone to warm up again.")
}
