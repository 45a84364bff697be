// Proves that a sound half stays sound after a result or a withdrawal, and once either is undone.
part of stage

pub proof fn a_result_is_sound(before: Progress, after: Progress, added: Result) {
  require before.is_sound(), before.may_go_next(added.lifter)
  require before.next_kilos(added.lifter) == added.kilos <= added.next_kilos
  require after.openers == before.openers, after.withdrawn == before.withdrawn
  require after.results == before.results + [added]
  claim after.is_sound()

  prove after.last_kilos() == added.kilos
  prove every lifter in 0..before.openers.size {
    after.taken(lifter) == before.taken(lifter) + (if lifter == added.lifter { 1 } else { 0 })
  }

  prove every lifter in 0..before.openers.size {
    after.first_kilos(lifter) == before.first_kilos(lifter)
  }
}

pub proof fn taking_back_is_sound(before: Progress, after: Progress) {
  require before.is_sound(), before.openers.all(it => it > 0)
  require is_taken_back(before, after), after.withdrawn == before.withdrawn
  claim after.is_sound()

  spec latest = before.results[after.results.size]
  prove every lifter in 0..before.openers.size {
    after.taken(lifter) == before.taken(lifter) - (if lifter == latest.lifter { 1 } else { 0 })
  }

  prove every lifter in 0..before.openers.size {
    after.first_kilos(lifter) == before.first_kilos(lifter)
  }
}

pub proof fn a_withdrawal_is_sound(before: Progress, after: Progress, lifter: Int) {
  require after.openers == before.openers, after.results == before.results
  require after.withdrawn == before.withdrawn + [lifter]
  claim if before.is_sound() { after.is_sound() }
  claim if before.is_over() { after.is_over() }
}

pub proof fn a_reinstatement_is_sound(before: Progress, after: Progress, lifter: Int) {
  require after.openers == before.openers, after.results == before.results
  require after.withdrawn == before.withdrawn.filter(it => it != lifter)
  require before.is_sound(), 0 <= lifter < before.openers.size
  require before.taken(lifter) >= attempts_each or before.last_kilos() <= before.next_kilos(lifter)
  claim after.is_sound()
  claim if before.is_over() and before.taken(lifter) >= attempts_each { after.is_over() }
}
