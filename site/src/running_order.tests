import ./helpers { roster_of }
import ./plan { Plan, Room }
import ./roster { Opener }

type Entrants = List<(Opener, Opener, u8)> where 1 <= it.size <= 8

// The claims are about calls that return, and take the calls and the losses on trust.
test "any session has a running order, which agrees with the calls and the losses" (
  entrants: Entrants,
  room: Room,
) {
  lines = List.filled_by(entrants.size, i => "Lifter {i}, {entrants[i].0}, {entrants[i].1}")
  platforms = entrants.map(it => Int(it.2) % room.platforms)
  times = Timetable(Plan(roster_of(lines.join("\n")), room).with_platforms(platforms))
  for lifter, platform in platforms {
    alone = Timetable(Plan(roster_of(lines[lifter]), room))
    var waiting = 0, plates = 0
    for half in Half.all {
      own = entries(times, platform, half).filter(entry => entry.lifter == lifter)
      waiting += times.call(lifter, half) - own[0].time - 180 * own.size
      plates += max(own.sum(it => it.plates) - entries(alone, 0, half).sum(it => it.plates), 0)
      for other in 0..platforms.size {
        if times.plan.lifter(lifter).opener(half) < times.plan.lifter(other).opener(half) {
          expect times.call(lifter, half) + room.pace <= times.call(other, half)
        }
      }
    }

    expect times.loss(lifter).waiting == waiting and times.loss(lifter).plates == plates
  }
}
