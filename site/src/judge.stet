// Scores the many arrangements that a search tries, as `score_of` would but much faster.
import ./coaching { gathered }
import ./plan { Plan, Priority }
import ./score { Score, count_splits }
import ./timetable { Demand, Platform }

// A group of lifters has a bit set for each of them.
pub fn bit(lifter: Int) -> Int { 1 << lifter }

pub fn groups_of(platforms: [Int], count: Int) -> List<Int> {
  var groups = List.filled(count, 0)
  for lifter, platform in platforms { groups[platform] += bit(lifter) }
  groups
}

data Verdict { worst: Int, squares: Int, coaches: Int, crowding: Int }

// Lifters only affect those on their own platform, so each group is worked out just once.
pub type Judge {
  size: Int,
  snatch: Demand,
  jerk: Demand,
  teams: List<List<Int>>,
  splits_for_pins: Int,
  priority: Priority,
  verdicts: Map<Int, Verdict> = Map(),
  // How many warm-ups have been fitted so far, which is where a search's time goes.
  pub readonly effort: Int = 0,
}

pub fn Judge.new(plan: Plan) -> Judge {
  Judge {
    size: plan.size(),
    snatch: Demand(plan, :snatch),
    jerk: Demand(plan, :jerk),
    teams: plan.roster.teams().map(team => team.members),
    splits_for_pins: count_splits(gathered(plan)),
    priority: plan.room.priority,
  }
}

pub fn Judge.score(edit self, groups: [Int]) -> Score {
  var worst = 0, squares = 0, coaches = 0, crowding = 0
  for group in groups {
    verdict = @verdicts.get(group) else @work_out(group)
    worst = max(worst, verdict.worst)
    squares += verdict.squares
    coaches += verdict.coaches
    crowding += verdict.crowding
  }

  splits = coaches - @teams.size
  Score(worst, splits, splits > @splits_for_pins, squares, crowding, @priority)
}

fn Judge.work_out(edit self, group: Int) -> Verdict {
  members = List.filled_by(@size, i => Int(i)).filter(lifter => (group & bit(lifter)) != 0)
  platform = Platform(members, @snatch, @jerk)
  seconds = List.filled_by(members.size, seat => platform.loss(seat).seconds())
  verdict = Verdict {
    worst: seconds.max() else 0,
    squares: seconds.sum(it => it * it),
    coaches: @teams.count(team => team.any(lifter => members.has(lifter))),
    crowding: members.size * members.size,
  }

  @verdicts[group] = verdict
  @effort += members.size
  verdict
}
