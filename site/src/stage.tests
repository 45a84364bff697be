import ./roster { Opener }

fn turns(openers: [Int], pace: Pace) -> List<Turn> {
  called = Progress { openers }.calls(pace)
  List.filled_by(openers.size, lifter => turn_of(lifter, called, pace))
}

test "attempts interleave as the bar rises" {
  // The order is A 100, B 103, A 103, B 106, A 106, B 109, and then C three times.
  expect turns([150, 100, 103], 60) == [
    Turn { called: 360, finished: 660 },
    Turn { called: 0, finished: 300 },
    Turn { called: 60, finished: 360 },
  ]
}

test "equal openers go in the order of the list" {
  expect turns([80, 80, 80], 70).map(turn => turn.called) == [0, 70, 140]
}

test "a lighter opener is always called earlier" (openers: List<Opener>, pace: Pace) {
  found = turns(openers.map(kilos => Int(kilos)), pace)
  for a in 0..openers.size {
    expect found[a].finished >= found[a].called + 3 * pace
    for b in 0..openers.size {
      if openers[a] < openers[b] { expect found[a].called + pace <= found[b].called }
    }
  }
}
