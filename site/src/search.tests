import ./helpers { five_lifters, plan_of, random_plan, roster_of }
import ./plan { Priority, Room }
import ./sample

// Tries every way to put the lifters from `next` on into the groups.
fn best_possible(edit judge: Judge, edit groups: List<Int>, next: Int, size: Int) -> Score {
  if next == size { return judge.score(groups) }
  var scores = List<Score>()
  for platform in 0..groups.size {
    groups[platform] += bit(next)
    scores.push(best_possible(edit judge, edit groups, next + 1, size))
    groups[platform] -= bit(next)

    // Empty platforms are all alike.
    if groups[platform] == 0 { break }
  }

  scores.min() else panic("there's a platform")
}

fn optimum(given: Plan) -> Score {
  var judge = Judge(given), groups = List.filled(given.room.platforms, 0)
  best_possible(edit judge, edit groups, 0, given.size())
}

test "the quick score is the real one" (seed: u16) {
  var generator = random.new(seed)
  platforms = List.filled_by(7, _ => generator.below(3))
  given = random_plan(seed, 7, 3, :balanced).with_platforms(platforms)
  var judge = Judge(given)
  expect judge.score(groups_of(platforms, 3)) == score_of(given)
}

// Anyone may be anywhere, and about a third are pinned there.
fn scattered(seed: Int, priority: Priority) -> Plan {
  var generator = random.new(seed)
  var given =
    random_plan(seed, 7, 3, priority).with_platforms(List.filled_by(7, _ => generator.below(3)))
  for lifter in 0..7 {
    if generator.below(3) == 0 { given.toggle_pin(lifter) }
  }

  given
}

test "the quick score is the real one with pins too" (seed: u16, priority: Priority) {
  given = scattered(seed, priority)
  var judge = Judge(given)
  for tried in [given, gathered(given)] {
    expect judge.score(groups_of(tried.platforms(), 3)) == score_of(tried)
  }
}

// Gathering pays no heed to losses, so it shouldn't be what finds the plan.
test "with coaches first, the search leaves nobody to be gathered" (seed: u16) {
  given = scattered(seed, :coaches)
  proposed = given.with_platforms(renumbered(propose(given), given))
  expect gathered(proposed) == proposed
}

test "a score is the worst loss, plus the price of each split" {
  (priority, hardship) =
    each((Priority.lifters, 118), (Priority.balanced, 148), (Priority.coaches, 86_518))
  given = Plan(roster_of(five_lifters), Room { platforms: 2, priority })
  score = score_of(given.with_platforms([1, 0, 1, 0, 1]))
  expect (score.hardship, score.splits, score.crowding) == (hardship, 1, 2 * 2 + 3 * 3)
}

test "in a small session it finds the best arrangement that there is" {
  given = random_plan(each(0..8), 9, 3, each(Priority.lifters, Priority.balanced, Priority.coaches))
  expect score_of(rematch(given)) == optimum(given)
}

test "it finds the best arrangement of the sample" {
  set_time_limit(120s)
  given = Plan(sample.roster(), Room {})
  expect rematch(given) == sample.plan()
  expect score_of(sample.plan()) == optimum(given)
}

test "a coach's lifters stay together unless it costs too much" {
  // A bar has time for three lifts in each rest, so the fourth lifter is one too many.
  given = plan_of("Al,Kim,100,120\nBo,Kim,100,120\nCy,Kim,100,120\nDi,Kim,100,120", 2)
  for priority in Priority.all {
    matched =
      rematch(given.with_room(Room { platforms: 2, priority }) else panic("nobody is pinned"))
    expect score_of(matched).splits == if priority == :coaches { 0 } else { 1 }
  }
}

test "it works around pins, and a second rematch changes nothing" {
  var given = plan_of("Al,100,120\nBo,100,120\nCy,100,120\nDi,100,120", 2)
  for lifter in [0, 3] {
    given.move(lifter, 1)
    given.toggle_pin(lifter)
  }

  matched = rematch(given)
  expect matched.platforms() == [1, 0, 0, 1]
  expect rematch(matched) == matched
}

test "with coaches first, no coach is split even in a large session" {
  given = random_plan(each(0..3), 36, 6, :coaches)
  expect score_of(rematch(given)).splits == 0
}

test "strangers don't share while a platform stands empty, even if it costs them nothing" {
  expect rematch(plan_of("Al,100,120\nBo,100,120", 2)).platforms().sorted() == [0, 1]
}

test "a rematch doesn't move a whole group just to change its platform's number" {
  (a, b) = each((0, 1), (1, 0))
  given = plan_of(five_lifters, 2).with_platforms([a, b, a, b, b])
  expect rematch(given).platforms() == [a, b, b, a, b]
}
