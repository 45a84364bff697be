import time { TimeOfDay }
import ./helpers { at, plan_of, random_plan, three_lifters }
import ./plan { Plan, Room }
import ./wording { exact_time_of_day }

fn three() -> Plan { plan_of(three_lifters, 3).with_platforms([0, 1, 2]) }

fn after(plan: Plan, lifter: Int, is_good: Bool, time: Str) -> Plan {
  plan.with_result(lifter, is_good, at(time)) else panic("the lifter may go next")
}

fn listed(plan: Plan, half: Half) -> List<Text> {
  remaining(Timetable(plan), half)
    .map(it => "{plan.lifter(it.lifter).name} {it.number} {it.kilos} {exact_time_of_day(it.time)}")
}

test "only a lifter at the lightest weight can have a result" {
  expect [0, 1, 2, 3].map(it => three().with_result(it, true, at("10:01")) is not none)
    == [true, true, false, false]
}

test "three misses are all at the opener, and withdraw nobody" {
  var plan = three()
  for time in ["10:01", "10:03", "10:05"] { plan = after(plan, 0, false, time) }
  expect plan.record.snatch.map(it => it.kilos) == [70, 70, 70]
  expect plan.with_result(0, true, at("10:06")) is none
  expect listed(plan, :snatch)[0] == "Bea 1 70 10:05:00"
  expect listed(plan, :jerk).count(it => it.starts_with("Ana")) == 3
}

test "of two at the same weight and attempt, whoever was recorded earlier goes first" {
  plan = after(after(three(), 1, true, "10:01"), 0, true, "10:02")
  expect listed(plan, :snatch)[..2] == ["Bea 2 72 10:02:00", "Ana 2 72 10:03:00"]
}

test "a session can run past midnight" {
  plan = after(after(three(), 0, true, "23:59:30"), 1, true, "00:00:40")
  expect listed(plan, :snatch)[0] == "Ana 2 72 00:00:40"
  expect exact_time_of_day(Timetable(plan).clock(:snatch, 0)) == "23:58:40"
}

test "recording what was expected, when it was expected, changes no time and no loss" (
  seed: u16,
  room: Room,
) {
  var plan = Plan(random_plan(seed, 4, 1, :balanced).roster, room)
    .with_platforms(List.filled_by(4, i => Int(i) % min(room.platforms, 2)))
  forecast = Timetable(plan)
  for half in Half.all {
    for line in remaining(forecast, half) {
      expect plan.current_half() == half
      end = TimeOfDay.from_ms_since_midnight((line.time + room.pace) % 86_400 * 1000)
      plan = plan.with_result(line.lifter, true, end) else panic("it was expected")
      times = Timetable(plan)
      expect times.snatch == forecast.snatch and times.jerk == forecast.jerk
      expect times.platforms == forecast.platforms and times.jerk_start == forecast.jerk_start
      expect (times.clock(half, 0) - forecast.clock(half, 0)) % 86_400 == 0
    }
  }

  expect plan.current_half() is none
}
