import test_tabs { BrowserTab, css, open_tab }
import ./helpers { attempts, change_weight, open_three, open_under_way, outs, record_at }

with test_tabs

fn refusal(tab: BrowserTab, name: Str, typed: Str) -> Text {
  tab.click("Change {name}’s next weight")
  tab.type(css("dialog input"), typed)
  reason = tab.texts(css("#refusal")).join("")
  expect tab.is_disabled("Save") == not reason.is_empty()
  tab.click("Cancel")
  reason
}

test "a weight that the stage doesn't allow is refused, with the reason" {
  tab = open_under_way()
  before = attempts(tab)
  expect refusal(tab, "Ana", "70") == "This lifter has already made 70 kg, so give more than that."
  for typed in ["351", "", "72.5", "abc"] {
    expect refusal(tab, "Ana", typed) == "Give whole kilos, up to 350."
  }

  for name in ["Bea", "Cleo"] {
    expect refusal(tab, name, "69")
      == "The last snatch was at 70 kg, and the bar can’t get lighter."
  }

  for typed in ["301", "14", ""] {
    expect refusal(tab, "Cleo", typed) == "This is the opener, so give whole kilos from 15 to 300."
  }

  for (name, typed) in [("Ana", "71"), ("Ana", "350"), ("Bea", "70")] {
    expect refusal(tab, name, typed) == ""
  }

  expect refusal(tab, "Cleo", "70") == "" and refusal(tab, "Cleo", "300") == ""
  expect attempts(tab) == before
}

test "a lifter's own dialog keeps the same rules, and can still move them" {
  tab = open_under_way()
  tab.click("Charts")
  tab.click("Cleo")
  tab.type("Snatch opener", "69")
  expect tab.is_disabled("Save") and tab.has_text(css("#outcome"), "The last snatch was at 70 kg")
  tab.click("Cancel")
  tab.click("Ana")
  for typed in ["69", "71", "80"] {
    tab.type("Snatch opener", typed)
    expect tab.is_disabled("Save")
    expect tab.texts(css("#outcome")) == ["The snatch opener has been taken, so it’s fixed."]
  }

  tab.type("Snatch opener", "70")
  tab.type("Clean and jerk opener", "60")
  tab.type(css("dialog select"), "Platform 4")
  tab.click("Save")
  expect tab.texts(css("#platform-4 .lifter small")).has("70 / 60 kg · Kim")
}

test "a new weight reorders the stage, and the attempt after it adds the usual jump" {
  tab = open_under_way()
  before = attempts(tab)
  change_weight(tab, "Ana", "76")
  expect attempts(tab) == [
    "Bea 2 at 70 (10:07:30)", "Bea 3 at 72 (10:09:30)", "Cleo 1 at 73 (10:10:30)",
    "Cleo 2 at 75 (10:12:30)", "Ana 2 at 76 (10:13:30)", "Cleo 3 at 77 (10:14:30)",
    "Ana 3 at 78 (10:15:30)",
  ]
  expect outs(tab) == ["Cleo 2"]
  tab.click("Undo")
  expect attempts(tab) == before
  tab.click("Redo")
  tab.reload()
  tab.click("Stage")
  expect attempts(tab)[4] == "Ana 2 at 76 (10:13:30)"
}

test "a first attempt is the opener, so changing it starts no record" {
  tab = open_three()
  change_weight(tab, "Cleo", "60")
  expect attempts(tab)[..2] == ["Cleo 1 at 60 (10:00)", "Cleo 2 at 62 (10:02)"]
  expect tab.is_enabled("Rematch") and tab.is_visible("Back to the kept plan")
  tab.click("Charts")
  expect tab.is_visible("60 / 95 kg · Lee")
}

test "going back to the kept plan can't bring back an opener that the bar has passed" {
  tab = open_under_way()
  change_weight(tab, "Cleo", "90")
  change_weight(tab, "Bea", "80")
  change_weight(tab, "Ana", "80")
  record_at(tab, "10:09:00", "Good lift for Ana")
  tab.click("Charts")
  tab.click("Pin Cleo")
  tab.click("Back to the kept plan")
  expect tab.is_visible("90 / 95 kg · Lee")
  tab.click("Clear the record")
  expect tab.is_visible("90 / 95 kg · Lee") and not tab.is_visible("Back to the kept plan")
}

test "the form closes if another tab records that attempt" {
  tab = open_three()
  tab.click("Change Ana’s next weight")
  other = open_tab("/")
  other.click("Stage")
  expect tab.count(css("dialog")) == 1
  other.click("Good lift for Ana")
  expect tab.count(css("dialog")) == 0
}
