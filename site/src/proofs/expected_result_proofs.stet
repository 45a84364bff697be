// Proves that recording just what was expected, when it was expected, changes no time and no loss.
import time { TimeOfDay }
import ../plan { Plan }
import ../roster { Half }
import ../stage { Call, Progress, Result }
import ../timetable { Timetable, steps_of }
import ./stage_rules { are_calls_of, are_spaced, count_in, is_expected, kilos_after, last_in }

// `after` has the attempt that was expected first as a good lift, or else nothing new.
spec fn goes_on_as(calls: [Call], before: Progress, after: Progress) -> Bool {
  recorded = before.results.size
  after.openers == before.openers
    and after.withdrawn == before.withdrawn
    and recorded <= after.results.size <= calls.size
    and after.results[..recorded] == before.results
    and every i in recorded..after.results.size {
      it = after.results[i]
      it.lifter == calls[i].lifter
        and it.kilos == calls[i].kilos
        and it.next_kilos == it.kilos + max((before.openers[it.lifter] * 3 + 50) / 100, 1)
    }
}

proof fn same_call(a: [Call], b: [Call], before: Progress, after: Progress, pace: Int, i: Size) {
  require are_calls_of(a, before, pace), are_calls_of(b, after, pace), goes_on_as(a, before, after)
  require i < a.size, i < b.size, a[..i] == b[..i]
  claim a[i] == b[i]

  if i >= after.results.size {
    prove is_expected(a[i], a[..i], before) and is_expected(b[i], a[..i], after)
    prove every lifter in 0..before.openers.size {
      kilos_after(a[..i], before, lifter) == kilos_after(a[..i], after, lifter)
    }
  }
}

proof fn same_start(
  a: [Call],
  b: [Call],
  before: Progress,
  after: Progress,
  pace: Int,
  size: Size,
) {
  require are_calls_of(a, before, pace), are_calls_of(b, after, pace), goes_on_as(a, before, after)
  require size <= a.size, size <= b.size
  claim a[..size] == b[..size]

  if size > 0 {
    same_start(a, b, before, after, pace, size - 1)
    same_call(a, b, before, after, pace, size - 1)
  }
}

proof fn same_calls(a: [Call], b: [Call], before: Progress, after: Progress, pace: Int) {
  require are_calls_of(a, before, pace), are_calls_of(b, after, pace), goes_on_as(a, before, after)
  claim a == b

  same_start(a, b, before, after, pace, min(a.size, b.size))

  // If one went on for longer, someone would have a fourth attempt.
  if a.size < b.size {
    prove is_expected(b[a.size], a, after)
    prove count_in(a, b[a.size].lifter) == 3
  }

  // And likewise the other way round.
  if b.size < a.size {
    prove is_expected(a[b.size], b, before)
    prove count_in(b, a[b.size].lifter) == 3
  }
}

// The first attempt that's listed can always be recorded, and at the weight that's listed.
pub proof fn the_first_may_go_next(calls: [Call], progress: Progress, pace: Int) {
  require progress.is_sound(),
    are_calls_of(calls, progress, pace),
    progress.results.size < calls.size

  spec first = calls[progress.results.size]
  claim first.kilos == progress.next_kilos(first.lifter) and progress.may_go_next(first.lifter)

  spec done = calls[..progress.results.size]
  prove is_expected(first, done, progress)
  prove every lifter in 0..progress.openers.size {
    count_in(done, lifter) == progress.taken(lifter)
  }

  prove every lifter in 0..progress.openers.size {
    last_in(done, lifter) == progress.last_of(lifter)
  }
}

pub proof fn nothing_changes(
  before: Timetable,
  after: Timetable,
  half: Half,
  expected: Call,
  time: TimeOfDay,
) {
  require Timetable(before.plan) == before
  require Timetable(after.plan) == after
  require before.plan.current_half() == half
  require before.demand(half).calls.get(before.plan.record.results(half).size) == expected
  require before.plan.with_result(expected.lifter, true, time) == after.plan

  // The calls, the warm-ups and the losses are the same by each half's clock, and so is the break.
  claim after.snatch == before.snatch and after.jerk == before.jerk
  claim after.platforms == before.platforms and after.jerk_start == before.jerk_start

  // If it's recorded as the attempt was to end, those clocks show the same times of day.
  spec end = before.clock(half, expected.time) + before.plan.room.pace
  claim if (end - time.ms_since_midnight() / 1000) % 86_400 == 0 {
    (after.clock(:snatch, 0) - before.clock(:snatch, 0)) % 86_400 == 0
  }

  spec (was, now) = (before.plan, after.plan)
  the_first_may_go_next(before.demand(half).calls, was.progress(half), was.room.pace)
  prove now.record.results(half).size == was.record.results(half).size + 1
  prove now.record.latest_half() == half
  prove goes_on_as(before.snatch.calls, was.progress(:snatch), now.progress(:snatch))
  prove goes_on_as(before.jerk.calls, was.progress(:jerk), now.progress(:jerk))
  same_calls(
    before.snatch.calls,
    after.snatch.calls,
    was.progress(:snatch),
    now.progress(:snatch),
    was.room.pace,
  )
  same_calls(
    before.jerk.calls,
    after.jerk.calls,
    was.progress(:jerk),
    now.progress(:jerk),
    was.room.pace,
  )
  prove every lifter in 0..was.places.size {
    steps_of(now, lifter, :snatch) == steps_of(was, lifter, :snatch)
  }

  prove every lifter in 0..was.places.size {
    steps_of(now, lifter, :jerk) == steps_of(was, lifter, :jerk)
  }

  prove every lifter in 0..was.places.size {
    after.snatch.warm_ups[lifter] == before.snatch.warm_ups[lifter]
  }

  prove every lifter in 0..was.places.size {
    after.jerk.warm_ups[lifter] == before.jerk.warm_ups[lifter]
  }

  prove after.snatch == before.snatch
  prove after.jerk == before.jerk
  prove after.platforms == before.platforms
  prove after.jerk_start == before.jerk_start
}
