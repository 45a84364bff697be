import json
import random
import test_tabs { BrowserTab, css, open_blank_tab, open_tab, wait }
import time { TimeOfDay }
import ./comparison { Comparison }
import ./plan { Plan, PlatformCount, Priority, Room }
import ./roster { Half, Lifter, Roster }
import ./start_list

pub fn roster_of(text: Str) -> Roster {
  match start_list.parse(text) {
    :read(roster) => roster
    :refused(problems) => panic("refused: {problems[0]}")
  }
}

pub fn lifters_in(text: Str) -> List<Lifter> { roster_of(text).lifters }

pub const ana = Lifter { name: "Ana", coach: "Kim", snatch: 70, jerk: 90 }

// Each column is a heading and its cell.
pub fn sheet(columns: [(Str, Str)]) -> Text {
  columns.map(it => it.0).join("\t") + "\n" + columns.map(it => it.1).join("\t")
}

pub fn plan_of(text: Str, platforms: PlatformCount) -> Plan {
  Plan(roster_of(text), Room { platforms })
}

// A likely session, with openers close enough together that the lifters get in each other's way.
pub fn random_plan(seed: Int, lifters: Int, platforms: PlatformCount, priority: Priority) -> Plan {
  var generator = random.new(seed), text = ""
  for number in 0..lifters {
    snatch = generator.between(70, 120)
    jerk = snatch + generator.between(15, 35)
    text.add("Lifter {number}, Coach {generator.below(lifters / 3 + 1)}, {snatch}, {jerk}\n")
  }

  Plan(roster_of(text), Room { platforms, priority })
}

// The answers that tests expect for this session were worked out apart from this program.
pub const five_lifters = """
  Ana, Kim, 70, 90
  Bea, Kim, 74, 100
  Cleo, Lee, 78, 95
  Dina, Kim, 85, 104
  Eve, Lee, 95, 120
  """

// Opens the page with Bea and Dina on platform 1, and Ana, Cleo and Eve on platform 2.
pub fn open_five() -> BrowserTab {
  open_plan(plan_of(five_lifters, 2).with_platforms([1, 0, 1, 0, 1]))
}

// The plan goes where older saves are, since a test can only reach `:unsent` once the page is open.
pub fn open_plan(saved: Plan) -> BrowserTab {
  tab = open_blank_tab()
  tab.store(:local, "warm-up-room", json.encode(Comparison(saved, saved)))
  tab.visit("/")
  tab
}

pub fn lineup(tab: BrowserTab, platform: Int) -> List<Text> {
  tab.texts(css("#platform-{platform} .lifter .name"))
}

pub fn paste_list(tab: BrowserTab, text: Str) {
  tab.click(css(".masthead .primary"))
  tab.type(css("textarea"), text)
  tab.click("Share out the platforms")
}

// Platforms count from 1 here, as they do on the page.
pub fn platform_of(tab: BrowserTab, name: Str) -> Int {
  [1, 2, 3, 4].first_where(it => lineup(tab, it).has(name)) else panic("everyone has a platform")
}

pub fn move_to(tab: BrowserTab, name: Str, platform: Int) {
  tab.click(name)
  tab.type(css("dialog select"), "Platform {platform}")
  tab.click("Save")
}

pub const three_lifters = """
  Ana, Kim, 70, 90
  Bea, Kim, 70, 100
  Cleo, Lee, 73, 95
  """

// Opens the Stage, with those three on a platform each.
pub fn open_three() -> BrowserTab {
  tab = open_tab("/")
  paste_list(tab, three_lifters)
  tab.click("Stage")
  tab
}

// The Stage's rows, such as "Ana 2 at 72 (10:02)".
pub fn attempts(tab: BrowserTab) -> List<Text> {
  tab.texts(css(".call-table td")).chunks(6).map(row => "{row[1]} {row[3]} at {row[4]} ({row[0]})")
}

// How far out each opener on the Stage is, such as "Cleo 4".
pub fn outs(tab: BrowserTab) -> List<Text> {
  rows = tab.texts(css(".call-table td")).chunks(6)
  rows.filter(row => not row[5].is_empty()).map(row => "{row[1]} {row[5]}")
}

// A lifter's rows on the sheets: time, name, kilos, plates, wait and out.
pub fn warm_ups(tab: BrowserTab, name: Str, half: Half) -> List<List<Text>> {
  rows = tab.texts(css(".running-order .{half.name} td")).chunks(6)
  rows.filter(row => row[1] == name).map(row => row.map(cell => cell))
}

pub fn at(time: Str) -> TimeOfDay { TimeOfDay.parse(time) else panic("it's a time") }

// A test's clock starts at 09:00 UTC.
pub fn wait_until(of_day: Str) {
  wait(time.date(Clock.now()).at(at(of_day)) - Clock.now() + 1ms)
}

pub fn record_at(tab: BrowserTab, of_day: Str, button: Str) {
  wait_until(of_day)
  tab.click(button)
}

// Bea has missed her opener, and then Ana has made hers.
pub fn open_under_way() -> BrowserTab {
  tab = open_three()
  record_at(tab, "10:06:00", "No lift for Bea")
  record_at(tab, "10:07:30", "Good lift for Ana")
  tab
}

// The Stage's rows while Bea's miss is the only result.
pub const after_the_miss: List<Text> = [
  "Ana 1 at 70 (10:06)", "Bea 2 at 70 (10:07)", "Ana 2 at 72 (10:08)", "Bea 3 at 72 (10:09)",
  "Cleo 1 at 73 (10:10)", "Ana 3 at 74 (10:11)", "Cleo 2 at 75 (10:12)", "Cleo 3 at 77 (10:14)",
]

// Opens the Stage, once the three have made all their snatches at the times that were listed.
pub fn open_at_the_break() -> BrowserTab {
  tab = open_three()
  names = ["Ana", "Bea", "Ana", "Bea", "Cleo", "Ana", "Bea", "Cleo", "Cleo"]
  for i, minute in [1, 2, 3, 4, 5, 6, 7, 8, 10] {
    expect tab.texts(css(".stage h2")) == ["Snatch"]
    record_at(tab, "10:{minute.zero_pad(2)}:00", "Good lift for {names[i]}")
  }

  tab
}

pub fn reload_stage(tab: BrowserTab) {
  tab.reload()
  tab.click("Stage")
}

pub fn saved(tab: BrowserTab) -> Text {
  tab.stored(:unsent, "warm-up-room") else panic("it's saved")
}

// The page hears this as another tab's change.
pub fn overwrite_save(tab: BrowserTab, text: Str) { tab.store(:unsent, "warm-up-room", text) }

pub fn change_weight(tab: BrowserTab, name: Str, kilos: Str) {
  tab.click("Change {name}’s next weight")
  tab.type(css("dialog input"), kilos)
  tab.click("Save")
}

// The labels of the fields under "Timing and bar".
const first_call_field = "First snatch is called at"
const pace_field = "Seconds for each attempt (30 to 180)"

// Types in the open dialog, and leaves alone any field that isn't given.
pub fn type_settings(
  tab: BrowserTab,
  first_call: Str? = none,
  pace: Str? = none,
  bar: Str? = none,
) {
  if first_call is some(typed) { tab.type(first_call_field, typed) }
  if pace is some(typed) { tab.type(pace_field, typed) }
  if bar is some(choice) { tab.type(css("dialog select"), choice) }
}

pub fn save_settings(
  tab: BrowserTab,
  first_call: Str? = none,
  pace: Str? = none,
  bar: Str? = none,
) {
  tab.click("Timing and bar")
  type_settings(tab, first_call: first_call, pace: pace, bar: bar)
  tab.click("Save")
}

// The first call, the pace and the bar, as the dialog has them.
pub fn settings(tab: BrowserTab) -> List<Text> {
  tab.click("Timing and bar")
  shown: List<Text> = [
    tab.value(first_call_field),
    tab.value(pace_field),
    tab.value(css("dialog select")),
  ]
  tab.click("Cancel")
  shown
}

pub fn pinned_on(tab: BrowserTab, platform: Int) -> List<Text> {
  lineup(tab, platform).filter(name => tab.attribute("Pin {name}", "aria-pressed") == "true")
}

pub fn is_kept(tab: BrowserTab) -> Bool { tab.has_text(css(".scoreboard"), "This plan is kept.") }
