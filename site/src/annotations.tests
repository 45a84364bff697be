const scale = Axes { from: 0, to: 1000, heaviest: 100 }

fn entry(lifter: Int, time: Int, kilos: Int, wait: Int) -> Entry {
  Entry { time, lifter, name: "Lifter {lifter}", from: 80, kilos, plates: 6, wait }
}

expect notes([entry(0, 100, 90, 0)], [0], scale).is_empty()

test "the worst moments are picked, unless the lifter in the headline has some" {
  entries = [entry(0, 100, 70, 15), entry(1, 200, 40, 0), entry(1, 300, 60, 75)]
  expect notes(entries, [], scale).map(it => it.title)
    == ["Stripped from 80 to 40 kg", "A wait of 1m 15s"]
  expect notes(entries, [0], scale).map(it => it.title)
    == ["Stripped from 80 to 70 kg", "A wait of 15s"]
}

test "a wait under 15 seconds gets no note, even if it's the headline's lifter who waits" {
  brief = entry(0, 100, 90, 14)
  expect notes([brief], [0], scale).is_empty()
  expect notes([brief, entry(1, 300, 95, 20)], [0], scale).map(it => "{it.title}: {it.detail}")
    == ["A wait of 20s: Lifter 1 goes early at 95 kg"]
}

test "notes stay apart and inside the chart" (first: u8, second: u8, name: Text) {
  drop = Entry { ..entry(0, Int(first) * 3, 40, 0), name }
  early = Entry { ..entry(1, Int(second) * 3, 90, 30), name }
  [left, right] = notes([drop, early], [], scale) else panic("there are two notes")
  expect left.left >= 0.0 and left.left + left.width() < right.left
  expect (right.left + right.width()).round() <= axes.width
}
