// One platform's lifts as people read them, with names and times of day.
import ./roster { Half }
import ./sharing { kilos_before, plates_before }
import ./timetable { Timetable }

// The lifter finds `from` kilos on the bar, and moves `plates` to make it `kilos`.
pub data Entry {
  key time: Int,
  lifter: Int,
  name: Text,
  from: Int,
  kilos: Int,
  plates: Int,
  wait: Int,
}

// A platform that the room doesn't have has no lifts.
pub fn entries(times: Timetable, platform: Int, half: Half) -> List<Entry> {
  if platform >= times.platforms.size { return [] }
  (lifts, bar) = (times.platforms[platform].run(half).lifts, times.plan.room.bar)
  List.filled_by(lifts.size, i => {
    lifter = times.platforms[platform].members[lifts[i].seat]
    Entry {
      time: times.clock(half, lifts[i].start),
      lifter,
      name: times.plan.lifter(lifter).name,
      from: kilos_before(lifts, i, bar),
      kilos: lifts[i].kilos,
      plates: plates_before(lifts, i, bar),
      wait: lifts[i].wait,
    }
  })
}
