// Proves that nobody is on a roster twice, and that the order of the names never matters.
part of roster

pub proof fn nobody_is_listed_twice(roster: Roster, earlier: Size, later: Size) {
  require earlier < later < roster.lifters.size

  spec first = roster.lifters[earlier]
  spec second = roster.lifters[later]
  claim if first.identity() returns _ and second.identity() returns _ {
    not are_same_person(first, second)
  }
}

pub proof fn order_never_matters(pasted: [Lifter], shuffled: [Lifter]) {
  require is_permutation(pasted, shuffled)
  claim Roster.from(pasted) == Roster.from(shuffled)
}
