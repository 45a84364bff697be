// Shares out the platforms. The search improves an arrangement until no move or swap helps, shakes
// it up and improves it again. Its seed is fixed, so the same plan always gets the same answer.
import random
import ./coaching { gathered, splits_only_for_pins }
import ./judge { Judge, bit, groups_of }
import ./plan { Plan, carries_pins, keeps_pins }
import ./roster { Roster }
import ./score { Score, score_of }

const max_rounds = 120
const rounds_between_restarts = 12
const lifters_shaken = 4

// A large session stops here, so that the page doesn't freeze.
const max_effort = 40_000

// The search only proposes. The pins and the promise to coaches are kept here, and so is a plan
// that the search can't beat.
pub fn rematch(plan: Plan) -> Plan {
  claim keeps_pins(plan, result) and result.room == plan.room
  claim result == plan or score_of(result) < score_of(plan)
  claim if plan.room.priority == :coaches { splits_only_for_pins(result) }

  found = plan.with_platforms(renumbered(propose(plan), plan))
  proposed = if plan.room.priority == :coaches { gathered(found) } else { found }
  if score_of(proposed) < score_of(plan) { proposed } else { plan }
}

pub fn rematch_for(plan: Plan, roster: Roster) -> Plan {
  claim result.roster == roster and carries_pins(plan, result)
  claim if result.room.priority == :coaches { splits_only_for_pins(result) }

  rematch(plan.with_roster(roster))
}

// Platforms are all alike, so two that have no pins trade numbers if fewer lifters then have to
// move.
fn renumbered(take proposed: List<Int>, plan: Plan) -> List<Int> {
  pinned = plan.places.filter(place => place.is_pinned).map(place => place.platform)
  loop {
    before = plan.count_moved(proposed)
    for a in 0..plan.room.platforms {
      for b in 0..a {
        if pinned.has(a) or pinned.has(b) { continue }
        traded = proposed.map(it => if it == a { b } else if it == b { a } else { it })
        if plan.count_moved(traded) < plan.count_moved(proposed) { proposed = traded }
      }
    }

    if plan.count_moved(proposed) == before { return proposed }
  }
}

// A free lifter is one who isn't pinned, and `free_teams` has each coach's free lifters.
type Search {
  judge: Judge,
  free: List<Int>,
  free_teams: List<List<Int>>,
  platforms: List<Int>,
  groups: List<Int>,
  score: Score,
}

fn propose(plan: Plan) -> List<Int> {
  var search = Search(plan), generator = random.new(1)
  var best = search.platforms, best_score = search.score
  for round in 0..max_rounds {
    if search.judge.effort > max_effort { break }
    is_restart = round % rounds_between_restarts == 0
    (before, score_before) = (search.platforms, search.score)
    search.shake(if is_restart { plan.size() } else { lifters_shaken }, edit generator)
    search.descend()
    if search.score < best_score { (best, best_score) = (search.platforms, search.score) }
    if score_before < search.score and not is_restart { search.start_from(before) }
  }

  best
}

// Only the pins are taken from the plan, so a second rematch finds what the first did.
fn Search.new(plan: Plan) -> Search {
  var judge = Judge(plan)
  platforms = plan.places.map(place => if place.is_pinned { place.platform } else { 0 })
  groups = groups_of(platforms, plan.room.platforms)
  score = judge.score(groups)
  free =
    List.filled_by(plan.size(), i => Int(i)).filter(lifter => not plan.places[lifter].is_pinned)
  free_teams = plan.roster.teams().map(team => team.members.filter(lifter => free.has(lifter)))
  Search { judge, free, free_teams, platforms, groups, score }
}

fn Search.start_from(edit self, platforms: [Int]) {
  @platforms = platforms
  @groups = groups_of(platforms, @groups.size)
  @score = @judge.score(@groups)
}

fn Search.shake(edit self, lifters: Int, edit generator: random.Rng) {
  for lifter in generator.sample(@free, min(lifters, @free.size)) {
    @put(lifter, generator.below(@groups.size))
  }

  @score = @judge.score(@groups)
}

fn Search.descend(edit self) {
  (free, free_teams) = (copy @free, copy @free_teams)
  loop {
    before = @score

    for index, lifter in free {
      for platform in 0..@groups.size { @try_move([lifter], platform) }
      for other in free[..index] { @try_swap(lifter, other) }
    }

    // A team that's split down the middle gains nothing from moving one lifter at a time. This
    // comes last, or it would gather up each shaken arrangement before that had been explored.
    for team in free_teams {
      for platform in 0..@groups.size { @try_move(team, platform) }
    }

    if @score == before { return }
  }
}

fn Search.try_move(edit self, lifters: [Int], to: Int) {
  origins = lifters.map(lifter => @platforms[lifter])
  for lifter in lifters { @put(lifter, to) }
  if @keep_if_better() { return }
  for index, lifter in lifters { @put(lifter, origins[index]) }
}

fn Search.try_swap(edit self, a: Int, b: Int) {
  if @platforms[a] == @platforms[b] { return }
  @swap(a, b)
  if not @keep_if_better() { @swap(a, b) }
}

fn Search.keep_if_better(edit self) -> Bool {
  score = @judge.score(@groups)
  if score >= @score { return false }
  @score = score
  true
}

fn Search.swap(edit self, a: Int, b: Int) {
  (first, second) = (@platforms[a], @platforms[b])
  @put(a, second)
  @put(b, first)
}

fn Search.put(edit self, lifter: Int, platform: Int) {
  @groups[@platforms[lifter]] -= bit(lifter)
  @groups[platform] += bit(lifter)
  @platforms[lifter] = platform
}
