import test_tabs { BrowserTab, css }
import ./helpers { open_five, open_three, record_at }

with test_tabs

fn number(text: Str?) -> F64 { text?.to_float() else panic("it's a number") }

// The clean and jerk's axes run from 960 seconds before its first call to 840 after, and up to 113
// kg.
fn read_off(x: F64, y: F64) -> (Int, Int) {
  seconds = (x - 36.0) / 396.0 * 1800.0 - 960.0
  kilos = (174.0 - y) / 130.0 * 113.0
  (seconds.round().to_int() else 0, kilos.round().to_int() else 0)
}

fn corners(tab: BrowserTab, selector: Str) -> List<(Int, Int)> {
  points = tab.attribute(css(selector), "points") else panic("it's a line")
  points.words().list().map(point => read_off(number(point.cut(',').0), number(point.cut(',').1)))
}

test "the line passes through each lift, and slopes while the bar is loaded" {
  line = corners(open_five(), "#platform-1 .jerk .bar")
  expect line[..2] == [(-548, 20), (-540, 50)]
  expect List.filled_by(line.size / 2, i => line[2 * i + 1]) == [
    (-540, 50), (-414, 50), (-360, 65), (-226, 70), (-180, 80),
    (-46, 80), (0, 87), (142, 90), (180, 94), (360, 98),
  ]
}

test "dots and waits are where the axes say" {
  tab = open_five()
  dot = css(`#platform-1 .jerk .lift[data-tip="10:33 · Dina, 90 kg"]`)
  expect read_off(number(tab.attribute(dot, "cx")), number(tab.attribute(dot, "cy"))) == (142, 90)

  // Dina is rested three minutes after that lift, and takes her next at 360.
  block = css(`#platform-1 .jerk .wait[data-tip="Dina waits 38s after 90 kg"]`)
  left = number(tab.attribute(block, "x"))
  expect read_off(left, 0.0).0 == 322
  expect read_off(left + number(tab.attribute(block, "width")), 0.0).0 == 360
  expect tab.count(css("#platform-1 .jerk .wait")) == 3
}

test "the axes, lanes and notes are labeled" {
  tab = open_five()
  expect tab.texts(css("#platform-1 .jerk .time")) == ["10:20", "10:30", "10:40"]
  expect tab.texts(css("#platform-1 .jerk .kilos")) == ["20", "40", "60", "80", "100 kg"]
  expect tab.texts(css("#platform-1 .lane-name")) == [
    "Bea, 74 kg at 10:03",
    "Dina, 85 kg at 10:11",
    "Bea, 100 kg at 10:37",
    "Dina, 104 kg at 10:40",
  ]
  expect tab.texts(css("#platform-2 .jerk .note")) == [
    "A wait of 46s",
    "Cleo goes early at 83 kg",
    "Stripped from 85 to 60 kg",
    "Eve moves 8 plates",
  ]
  expect tab.texts(css("#platform-2 .lost")) == ["10s", "1m 58s", "1m 30s"]
}

test "after a change, the kept plan's line is drawn behind the new one" {
  tab = open_five()
  before = corners(tab, "#platform-1 .jerk .bar")
  expect tab.count(css(".chart .kept")) == 0
  tab.click("Swap Cleo")
  tab.click("Swap with Bea")
  expect corners(tab, "#platform-1 .jerk .kept") == before
  expect corners(tab, "#platform-1 .jerk .bar") != before
}

test "the latest result's time is marked, even once every opener has been called" {
  tab = open_three()
  tab.click("Charts")
  expect tab.count(css(".latest")) == 0
  tab.click("Stage")
  for name in ["Ana", "Bea", "Ana", "Bea", "Cleo", "Ana", "Bea"] {
    tab.click("Good lift for {name}")
  }

  record_at(tab, "10:10:00", "Good lift for Cleo")
  tab.click("Charts")
  expect tab.is_visible("The latest result, at 10:10:00")
  expect tab.count(css(".snatch .latest")) == 3 and tab.count(css(".jerk .latest")) == 0
  tick = css("#platform-1 .snatch .time", text: "10:10")
  expect tab.attribute(css("#platform-1 .snatch .latest"), "x1") == tab.attribute(tick, "x")

  tab.click("Stage")
  tab.click("Good lift for Cleo")
  record_at(tab, "10:30:00", "Good lift for Ana")
  tab.click("Charts")
  expect tab.count(css(".snatch .latest")) == 0 and tab.count(css(".jerk .latest")) == 3
  later = css("#platform-1 .jerk .time", text: "10:30")
  expect tab.attribute(css("#platform-1 .jerk .latest"), "x1") == tab.attribute(later, "x")
}
