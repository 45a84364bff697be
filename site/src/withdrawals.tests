import test_tabs { BrowserTab, css }
import ./helpers {
  attempts, change_weight, lineup, open_three, open_under_way, outs, record_at, warm_ups,
}

with test_tabs

fn lineups(tab: BrowserTab) -> List<List<Text>> { [1, 2, 3, 4].map(it => lineup(tab, it).sorted()) }

fn platform_of(tab: BrowserTab, name: Str) -> Int {
  [1, 2, 3, 4].first_where(it => lineup(tab, it).has(name)) else panic("they have one")
}

fn join(tab: BrowserTab, name: Str, other: Str) {
  platform = platform_of(tab, other)
  tab.click(name)
  tab.type(css("dialog select"), "Platform {platform}")
  tab.click("Save")
}

fn loss_of(tab: BrowserTab, name: Str) -> Text {
  row = tab.texts(css(".ranking .name")).find(name) else panic("they're ranked")
  tab.texts(css(".ranking .amount"))[row]
}

test "a lifter who's withdrawn after a result keeps that half's warm-ups, and no others" {
  tab = open_under_way()
  change_weight(tab, "Ana", "76")
  before = tab.screen()
  expect tab.texts(css(".scoreboard dd"))[3] == "1"
  tab.click("Withdraw Ana")
  expect attempts(tab) == [
    "Bea 2 at 70 (10:07:30)", "Bea 3 at 72 (10:09:30)", "Cleo 1 at 73 (10:10:30)",
    "Cleo 2 at 75 (10:12:30)", "Cleo 3 at 77 (10:14:30)",
  ]
  expect tab.texts(css(".scoreboard dd"))[3] == "0"
  expect tab.is_visible("Every coach has all their lifters on one platform.")
  expect tab.has_text(css("#timing"), "at about 10:33. The break has to stretch to 18 min")

  tab.click("Running order")
  expect warm_ups(tab, "Ana", :snatch).size == 7 and warm_ups(tab, "Ana", :jerk).is_empty()
  expect warm_ups(tab, "Cleo", :jerk)[0][0] == "10:18:30"
  expect tab.texts(css(".running-order .withdrawn")) == ["Ana has withdrawn."]
  expect tab.is_visible("Calls: Ana at 10:06.") and tab.is_visible("Calls: none.")

  tab.click("Stage")
  tab.click("Withdraw Bea")
  expect not tab.is_visible("Withdraw Cleo")
  expect tab.texts(css(".withdrawals li > :last-child"))
    == ["withdrawn", "withdrawn", "The last lifter left can’t be withdrawn."]
  tab.click("Undo")
  tab.click("Undo")
  expect tab.screen() == before.replace("[Redo, disabled]", "[Redo]")
}

test "a withdrawal before any result moves nobody, and both plans share it" {
  tab = open_three()
  tab.click("Charts")
  join(tab, "Ana", "Bea")
  expect loss_of(tab, "Bea") == "1m 10s"
  placed = lineups(tab)

  tab.click("Stage")
  tab.click("Withdraw Ana")
  expect attempts(tab)[..3]
    == ["Bea 1 at 70 (10:00)", "Bea 2 at 72 (10:02)", "Cleo 1 at 73 (10:03)"]
  expect loss_of(tab, "Bea") == "0s" and tab.has_text(css(".scoreboard"), "This plan is kept.")
  for control in ["Rematch", "One platform more", "Coaches first", "Edit the lifters"] {
    expect tab.is_disabled(control)
  }

  tab.click("Charts")
  expect lineups(tab) == placed
  expect tab.texts(css(".lane-name")).filter(it => it.starts_with("Ana"))
    == ["Ana, withdrawn", "Ana, withdrawn"]
  tab.click("Ana")
  expect tab.texts(css("dialog h3")) == ["Snatch, withdrawn", "Clean and jerk, withdrawn"]
  expect tab.count(css("dialog td")) == 0
  tab.click("Cancel")

  join(tab, "Cleo", "Bea")
  tab.click("Cleo")
  tab.type("Clean and jerk opener", "97")
  tab.click("Save")
  expect lineups(tab).has(["Ana", "Bea", "Cleo"])
  tab.click("Back to the kept plan")
  expect lineups(tab) == placed and tab.is_visible("73 / 97 kg · Lee")
  expect tab.is_visible("withdrawn · 70 / 90 kg · Kim")

  tab.click("Clear the record")
  expect lineups(tab) == placed and tab.is_visible("73 / 97 kg · Lee")
  expect tab.is_visible("70 / 90 kg · Kim") and tab.is_enabled("Rematch")
  tab.click("Stage")
  expect attempts(tab)[0] == "Ana 1 at 70 (10:00)"
  tab.click("Undo")
  expect outs(tab) == ["Bea 0", "Cleo 2"]
  tab.click("Redo")
  tab.click("Rematch")
  expect tab.is_visible("Rematching moved 1 lifter.")
}

test "the clean and jerk follows when the last snatches are withdrawn" {
  tab = open_three()
  for time in ["10:01", "10:03", "10:05"] { record_at(tab, time, "No lift for Bea") }
  tab.click("Withdraw Ana")
  tab.click("Withdraw Cleo")
  expect tab.texts(css(".stage h2")) == ["Clean and jerk"]
  expect attempts(tab) == ["Bea 1 at 100 (10:23)", "Bea 2 at 103 (10:25)", "Bea 3 at 106 (10:27)"]
}
