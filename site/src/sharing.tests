test "a lifter alone lifts every three minutes" {
  expect share([WarmUp { weights: [60, 70], call: 600 }], :men) == [
    Lift { seat: 0, kilos: 60, start: 240, wait: 0 },
    Lift { seat: 0, kilos: 70, start: 420, wait: 0 },
  ]
}

test "when two want the bar, the one who wants it first lifts early" {
  // Going from 60 to 83 moves 8 plates, which takes 32 seconds after a lift of 30.
  warm_ups = [WarmUp { weights: [50, 60], call: 600 }, WarmUp { weights: [83], call: 640 }]
  expect share(warm_ups, :men) == [
    Lift { seat: 0, kilos: 50, start: 218, wait: 0 },
    Lift { seat: 0, kilos: 60, start: 398, wait: 22 },
    Lift { seat: 1, kilos: 83, start: 460, wait: 0 },
  ]
}

expect share([], :men) == []

test "there's time to load, and the waits add up to how early a lifter starts" (
  drawn: List<(u8, u8, u8)>,
) {
  warm_ups =
    drawn.map(((a, b, call)) => WarmUp { weights: [20 + Int(a), 20 + Int(b)], call: 5 * Int(call) })
  lifts = share(warm_ups, :men)
  for i in 1..lifts.size {
    expect lifts[i].start - lifts[i - 1].start >= 30 + 4 * plates_before(lifts, i, :men)
  }

  for seat, wanted in warm_ups {
    own = lifts.filter(lift => lift.seat == seat)
    expect own.all(lift => lift.wait >= 0)
    expect own.sum(lift => lift.wait) == wanted.call - 360 - own[0].start
  }
}
