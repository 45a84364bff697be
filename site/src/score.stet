// Which of two ways to share the room is better.
import ./coaching { gathered, splits_only_for_pins }
import ./plan { Plan, Priority }
import ./roster { Team }
import ./timetable { Timetable }

// Lower is better, and an earlier field counts before a later one.
pub data Score {
  // Coaches come first, and yet one is split further than the pins require.
  fails_coaches: Bool,
  // The worst-off lifter's loss, plus the price of the splits.
  hardship: Int,
  // Each platform that a coach has to cover beyond their first.
  splits: Int,
  // The squares of everyone's losses, which favors losses that are small and even.
  squares: Int,
  // The squares of the platforms' head counts, so that a spare platform gets used.
  crowding: Int,
}

pub Score is Ordered

pub fn Score.new(
  worst: Int,
  splits: Int,
  has_needless_split: Bool,
  squares: Int,
  crowding: Int,
  priority: Priority,
) -> Score {
  Score {
    fails_coaches: priority == :coaches and has_needless_split,
    hardship: worst + splits * priority.seconds,
    splits,
    squares,
    crowding,
  }
}

pub fn score_of(plan: Plan) -> Score {
  claim result.fails_coaches == (plan.room.priority == :coaches and not splits_only_for_pins(plan))

  times = Timetable(plan)
  seconds = List.filled_by(plan.size(), lifter => times.loss(lifter).seconds())
  has_needless_split = gathered(plan) != plan
  crowding = times.platforms.sum(platform => Int(platform.members.size).pow(2))
  Score(
    seconds.max() else 0,
    count_splits(plan),
    has_needless_split,
    seconds.sum(it => it * it),
    crowding,
    plan.room.priority,
  )
}

pub fn count_splits(plan: Plan) -> Int {
  plan.roster.teams().sum(team => platforms_of(team, plan).size - 1)
}

// A lifter who's withdrawn no longer needs their coach.
pub fn platforms_of(team: Team, plan: Plan) -> List<Int> {
  all = List.filled_by(plan.room.platforms, platform => Int(platform))
  members = team.members.filter(lifter => not plan.is_withdrawn(lifter))
  all.filter(platform => members.any(lifter => plan.places[lifter].platform == platform))
}
