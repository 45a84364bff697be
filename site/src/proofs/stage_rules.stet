// What the order of a half has to be, for the proofs.
import ../stage { Call, Progress, Result }

pub spec fn count_in(calls: [Call], lifter: Int) -> Int { calls.count(it => it.lifter == lifter) }

pub spec fn last_in(calls: [Call], lifter: Int) -> Int? {
  calls.find_last_where(it => it.lifter == lifter)
}

pub spec fn begins_with(calls: [Call], results: [Result]) -> Bool {
  calls.size >= results.size and every i in 0..results.size {
    calls[i].lifter == results[i].lifter and calls[i].kilos == results[i].kilos
  }
}

// Attempts are spaced by the pace, with an extra minute for following oneself.
pub spec fn are_spaced(calls: [Call], pace: Int) -> Bool {
  (calls.is_empty() or calls[0].time == 0) and every i in 1..calls.size {
    calls[i].time - calls[i - 1].time
      == if calls[i].lifter == calls[i - 1].lifter { pace + 60 } else { pace }
  }
}

// A lifter's next weight, once these have been called. Any that weren't recorded count as good.
pub spec fn kilos_after(done: [Call], progress: Progress, lifter: Int) -> Int {
  last = last_in(done, lifter) else return progress.openers[lifter]
  if last < progress.results.size { return progress.results[last].next_kilos }
  done[last].kilos + max((progress.openers[lifter] * 3 + 50) / 100, 1)
}

pub spec fn is_no_later(a: (Int, Int, Int, Int), b: (Int, Int, Int, Int)) -> Bool {
  if a.0 != b.0 { return a.0 < b.0 }
  if a.1 != b.1 { return a.1 < b.1 }
  if a.2 != b.2 { return a.2 < b.2 }
  a.3 <= b.3
}

spec fn rank(done: [Call], progress: Progress, lifter: Int) -> (Int, Int, Int, Int) {
  (
    kilos_after(done, progress, lifter),
    count_in(done, lifter),
    last_in(done, lifter) else 0,
    lifter,
  )
}

spec fn is_waiting(done: [Call], progress: Progress, lifter: Int) -> Bool {
  0 <= lifter < progress.openers.size
    and not progress.withdrawn.has(lifter)
    and count_in(done, lifter) < 3
}

// Of those who are waiting, this is the lightest, then the lowest attempt, then whoever lifted
// earliest, and then the first on the list.
pub spec fn is_expected(call: Call, done: [Call], progress: Progress) -> Bool {
  opaque

  is_waiting(done, progress, call.lifter)
    and call.kilos == kilos_after(done, progress, call.lifter)
    and every other in 0..progress.openers.size {
      if is_waiting(done, progress, other) {
        is_no_later(rank(done, progress, call.lifter), rank(done, progress, other))
      }
    }
}

// The results come first, as recorded, and the rest as expected. The bar never gets lighter, and
// everyone has three attempts, unless they've withdrawn.
pub spec fn are_calls_of(calls: [Call], progress: Progress, pace: Int) -> Bool {
  opaque

  begins_with(calls, progress.results)
    and are_spaced(calls, pace)
    and (every i in progress.results.size..calls.size {
      is_expected(calls[i], calls[..i], progress)
    })
    and (every i in 1..calls.size { calls[i - 1].kilos <= calls[i].kilos })
    and (every it in calls { 0 <= it.lifter < progress.openers.size })
    and every lifter in 0..progress.openers.size {
      count_in(calls, lifter)
        == if progress.withdrawn.has(lifter) {
          progress.results.count(it => it.lifter == lifter)
        } else {
          3
        }
    }
}

// The last result is gone, and the rest stand. Its lifter is to take that weight again, and
// everyone else's next weight is as it was.
pub spec fn is_taken_back(before: Progress, after: Progress) -> Bool {
  latest = before.results.last() else return false
  after.openers == before.openers
    and after.results.size == before.results.size - 1
    and (every i in 0..after.results.size {
      after.results[i] == Result { ..before.results[i], next_kilos: after.results[i].next_kilos }
    })
    and every lifter in 0..before.openers.size {
      after.next_kilos(lifter)
        == if lifter == latest.lifter { latest.kilos } else { before.next_kilos(lifter) }
    }
}
