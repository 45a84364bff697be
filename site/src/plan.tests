import ./helpers { plan_of, roster_of }

// Cy is pinned to the last platform.
fn spread_out() -> Plan {
  var spread = plan_of("Al,80,100\nBo,90,110\nCy,100,120", 3).with_platforms([0, 1, 2])
  spread.toggle_pin(2)
  spread
}

expect spread_out().with_platforms([1, 0, 0]).platforms() == [1, 0, 2]

test "a pin goes with a lifter who's swapped by hand" {
  var swapped = spread_out()
  swapped.swap(0, 2)
  expect swapped.platforms() == [2, 1, 0]
  expect swapped.places.map(it => it.is_pinned) == [false, false, true]
}

test "a platform can't be taken from under a pinned lifter" {
  var spread = spread_out()
  expect spread.with_room(Room { platforms: 2 }) is none
  spread.toggle_pin(2)
  expect spread.with_room(Room { platforms: 2 })?.platforms() == [0, 1, 1]
}

test "pins follow names into a new list" {
  changed = spread_out().with_roster(roster_of("Di,70,90\nCy,101,121"))
  expect changed.places == [Place { platform: 2, is_pinned: true }, Place { platform: 0 }]
}

test "a pin follows a name that's typed in other capitals, or with its accent apart" {
  var before = plan_of("Al,80,100\nZoé Chen,90,110", 3).with_platforms([1, 2])
  before.toggle_pin(1)
  name = each("Zoé CHEN", "ZOÉ CHEN", "Zoe\u{301} Chen")
  expect before.with_roster(roster_of("Al,80,100\n{name},90,110")).places == before.places

  // In small letters, "al" goes to the end of the roster.
  expect before.with_roster(roster_of("al,80,100\n{name},90,110")).places
    == before.places.reversed()
}
