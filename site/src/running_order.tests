import ./helpers { roster_of }
import ./plan { Plan, Room }
import ./roster { Opener }
import ./sample

type Entrants = List<(Opener, Opener, u8)> where 1 <= it.size <= 8

fn call(times: Timetable, lifter: Int, half: Half) -> Int {
  times.call(lifter, half) else panic("nobody has withdrawn")
}

// The claims are about calls that return, and take the calls and the losses on trust.
test "any session has a running order, which agrees with the calls and the losses" (
  entrants: Entrants,
  room: Room,
) {
  lines = List.filled_by(entrants.size, i => "Lifter {i}, {entrants[i].0}, {entrants[i].1}")
  platforms = entrants.map(it => Int(it.2) % room.platforms)
  times = Timetable(Plan(roster_of(lines.join("\n")), room).with_platforms(platforms))
  for lifter, platform in platforms {
    alone = Timetable(Plan(roster_of(lines[lifter]), room))
    var waiting = 0, plates = 0
    for half in Half.all {
      own = entries(times, platform, half).filter(entry => entry.lifter == lifter)
      waiting += call(times, lifter, half) - own[0].time - 180 * own.size
      plates += max(own.sum(it => it.plates) - entries(alone, 0, half).sum(it => it.plates), 0)
      for other in 0..platforms.size {
        if times.plan.lifter(lifter).opener(half) < times.plan.lifter(other).opener(half) {
          expect call(times, lifter, half) + room.pace <= call(times, other, half)
        }
      }
    }

    expect times.loss(lifter).waiting == waiting and times.loss(lifter).plates == plates
  }
}

test "a break only stretches as far as a lifter's rest or a bar's reloading needs" (
  entrants: Entrants,
  room: Room,
) {
  lines = List.filled_by(entrants.size, i => "Lifter {i}, {entrants[i].0}, {entrants[i].1}")
  platforms = entrants.map(it => Int(it.2) % room.platforms)
  times = Timetable(Plan(roster_of(lines.join("\n")), room).with_platforms(platforms))
  var to_spare = times.break_seconds() - 600
  for lifter, platform in platforms {
    (snatches, jerks) = (entries(times, platform, :snatch), entries(times, platform, :jerk))
    own = jerks.filter(entry => entry.lifter == lifter)
    rested = times.clock(:snatch, times.snatch.finishes[lifter]) + 180
    last = snatches[snatches.size - 1]
    plates = room.bar.plates_moved(last.kilos, room.bar.kilos) + jerks[0].plates
    to_spare = min(to_spare, own[0].time - rested)
    to_spare = min(to_spare, jerks[0].time - (last.time + 30 + 4 * plates))
  }

  expect to_spare == 0
}

test "a crowded bar is emptied and loaded again between the halves" {
  times = Timetable(Plan(sample.roster(), Room { platforms: 1 }))
  last = entries(times, 0, :snatch).last() else panic("the platform is in use")
  first = entries(times, 0, :jerk)[0]

  // The lift takes 30 seconds. Then a 25, a 20 and a 1.5 come off each end, and a 15 goes on.
  expect (last.kilos, first.kilos) == (113, 50)
  expect first.time - last.time == 30 + 8 * 4
}
