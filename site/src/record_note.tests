import test_tabs { css, open_tab }
import ./helpers { attempts, five_lifters, lineup, open_five, open_three, record_at }

with test_tabs

const locked: List<Text> = [
  "Rematch", "One platform fewer", "One platform more", "Lifters first", "Balanced",
  "Coaches first", "Edit the lifters",
]

test "whatever would rematch is unavailable until the record is cleared" {
  tab = open_three()
  before = attempts(tab)
  expect locked.all(it => tab.is_enabled(it)) and tab.count(css("#record-note")) == 0
  record_at(tab, "10:06:00", "No lift for Bea")
  record_at(tab, "10:07:30", "Good lift for Ana")
  expect locked.all(it => tab.is_disabled(it))
  expect tab.has_text(css("#record-note"), "There’s a record of this session")
  recorded = attempts(tab)

  tab.click("Clear the record")
  expect attempts(tab) == before and locked.all(it => tab.is_enabled(it))
  tab.click("Undo")
  expect attempts(tab) == recorded and tab.is_disabled("Rematch")
  tab.click("Undo")
  expect attempts(tab)[0] == "Ana 1 at 70 (10:06)"
  tab.click("Undo")
  expect attempts(tab) == before
}

test "the first entry keeps the plan, and undoing it brings back the one that was kept" {
  tab = open_five()
  tab.click("Swap Cleo")
  tab.click("Swap with Bea")
  tab.click("Stage")
  tab.click("Good lift for Ana")
  expect not tab.is_visible("Back to the kept plan")
  tab.click("Undo")
  tab.click("Back to the kept plan")
  tab.click("Charts")
  expect lineup(tab, 1) == ["Bea", "Dina"]
}

test "swaps and pins still work, and going back to the kept plan leaves the record" {
  tab = open_five()
  tab.click("Stage")
  record_at(tab, "10:02:00", "Good lift for Ana")
  tab.click("Charts")
  tab.click("Swap Cleo")
  tab.click("Swap with Bea")
  tab.click("Pin Eve")
  expect lineup(tab, 1) == ["Cleo", "Dina"] and tab.attribute("Pin Eve", "aria-pressed") == "true"
  tab.click("Stage")
  record_at(tab, "10:04:00", "No lift for Ana")
  tab.click("Back to the kept plan")
  expect attempts(tab)[0] == "Ana 3 at 72 (10:05)"
  tab.click("Charts")
  expect lineup(tab, 1) == ["Bea", "Dina"]
}

test "a list that was open in another tab can't be shared out over a record" {
  tab = open_five()
  other = open_tab("/")
  other.click("Edit the lifters")
  other.type(css("textarea"), five_lifters.replace("Eve", "Zoe"))
  expect other.is_enabled("Share out the platforms")
  tab.click("Stage")
  tab.click("Good lift for Ana")
  expect other.is_disabled("Share out the platforms")
  expect other.has_text(css("#reading"), "until the record is cleared")
}

test "two tabs take turns at one record" {
  tab = open_three()
  other = open_tab("/")
  other.click("Stage")
  record_at(tab, "10:01:00", "Good lift for Ana")
  record_at(other, "10:02:00", "No lift for Bea")
  expect attempts(tab)[0] == "Bea 2 at 70 (10:03)" and attempts(other) == attempts(tab)
  expect tab.is_disabled("Undo") and other.is_enabled("Undo")
}
