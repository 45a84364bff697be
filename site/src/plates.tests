test "plates are counted at both ends" {
  expect Bar.men.plates_moved(20, 60) == 2    // A 20 goes on.
  expect Bar.men.plates_moved(60, 70) == 4    // The 20 makes way for a 25.
  expect Bar.men.plates_moved(70, 83) == 4    // The 25 stays, and gains a 5 and a 1.5.
  expect Bar.men.plates_moved(83, 93) == 8    // The 1.5 has to come off to let the 5 out.
  expect Bar.women.plates_moved(15, 60) == 4  // A 20 and a 2.5 go on.
}

test "a change takes as many plates as its reverse, and only no change is free" (a: u8, b: u8) {
  bar = each(Bar.men, Bar.women)
  (from, to) = (bar.kilos + a, bar.kilos + b)
  expect bar.plates_moved(from, to) == bar.plates_moved(to, from)
  expect (bar.plates_moved(from, to) == 0) == (from == to)
}
