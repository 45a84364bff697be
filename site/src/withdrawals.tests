import test_tabs { BrowserTab, css }
import ./helpers {
  after_the_miss, attempts, change_weight, lineup, move_to, open_at_the_break, open_three,
  open_under_way, outs, platform_of, record_at, reload_stage, saved, warm_ups,
}

with test_tabs

fn lineups(tab: BrowserTab) -> List<List<Text>> { [1, 2, 3, 4].map(it => lineup(tab, it).sorted()) }

fn loss_of(tab: BrowserTab, name: Str) -> Text {
  row = tab.texts(css(".ranking .name")).find(name) else panic("they're ranked")
  tab.texts(css(".ranking .amount"))[row]
}

test "a lifter who's withdrawn after a result keeps that half's warm-ups, and no others" {
  tab = open_under_way()
  change_weight(tab, "Ana", "76")
  before = tab.screen()
  expect tab.texts(css(".scoreboard dd"))[3] == "1"
  tab.click("Withdraw Ana")
  expect attempts(tab) == [
    "Bea 2 at 70 (10:07:30)", "Bea 3 at 72 (10:09:30)", "Cleo 1 at 73 (10:10:30)",
    "Cleo 2 at 75 (10:12:30)", "Cleo 3 at 77 (10:14:30)",
  ]
  expect tab.texts(css(".scoreboard dd"))[3] == "0"
  expect tab.is_visible("Every coach has all their lifters on one platform.")
  expect tab.has_text(css("#timing"), "at about 10:33. The break has to stretch to 18 min")

  tab.click("Running order")
  expect warm_ups(tab, "Ana", :snatch).size == 7 and warm_ups(tab, "Ana", :jerk).is_empty()
  expect warm_ups(tab, "Cleo", :jerk)[0][0] == "10:18:30"
  expect tab.texts(css(".running-order .withdrawn")) == ["Ana has withdrawn."]
  expect tab.is_visible("Calls: Ana at 10:06.") and tab.is_visible("Calls: none.")

  tab.click("Stage")
  tab.click("Withdraw Bea")
  expect not tab.is_visible("Withdraw Cleo")
  expect tab.texts(css(".withdrawals li > :not(:first-child)")) == [
    "withdrawn",
    "Reinstate",
    "withdrawn",
    "Reinstate",
    "The last lifter left can’t be withdrawn.",
  ]
  tab.click("Undo")
  tab.click("Undo")
  expect tab.screen() == before.replace("[Redo, disabled]", "[Redo]")
}

test "a withdrawal before any result moves nobody, and both plans share it" {
  tab = open_three()
  tab.click("Charts")
  move_to(tab, "Ana", platform_of(tab, "Bea"))
  expect loss_of(tab, "Bea") == "1m 10s"
  placed = lineups(tab)

  tab.click("Stage")
  tab.click("Withdraw Ana")
  expect attempts(tab)[..3]
    == ["Bea 1 at 70 (10:00)", "Bea 2 at 72 (10:02)", "Cleo 1 at 73 (10:03)"]
  expect loss_of(tab, "Bea") == "0s" and tab.has_text(css(".scoreboard"), "This plan is kept.")
  for control in ["Rematch", "One platform more", "Coaches first", "Edit the lifters"] {
    expect tab.is_disabled(control)
  }

  tab.click("Charts")
  expect lineups(tab) == placed
  expect tab.texts(css(".lane-name")).filter(it => it.starts_with("Ana"))
    == ["Ana, withdrawn", "Ana, withdrawn"]
  tab.click("Ana")
  expect tab.texts(css("dialog h3")) == ["Snatch, withdrawn", "Clean and jerk, withdrawn"]
  expect tab.count(css("dialog td")) == 0
  tab.click("Cancel")

  move_to(tab, "Cleo", platform_of(tab, "Bea"))
  tab.click("Cleo")
  tab.type("Clean and jerk opener", "97")
  tab.click("Save")
  expect lineups(tab).has(["Ana", "Bea", "Cleo"])
  tab.click("Back to the kept plan")
  expect lineups(tab) == placed and tab.is_visible("73 / 97 kg · Lee")
  expect tab.is_visible("withdrawn · 70 / 90 kg · Kim")

  tab.click("Clear the record")
  expect lineups(tab) == placed and tab.is_visible("73 / 97 kg · Lee")
  expect tab.is_visible("70 / 90 kg · Kim") and tab.is_enabled("Rematch")
  tab.click("Stage")
  expect attempts(tab)[0] == "Ana 1 at 70 (10:00)"
  tab.click("Undo")
  expect outs(tab) == ["Bea 0", "Cleo 2"]
  tab.click("Redo")
  tab.click("Rematch")
  expect tab.is_visible("Rematching moved 1 lifter.")
}

test "the clean and jerk follows when the last snatches are withdrawn" {
  tab = open_three()
  for time in ["10:01", "10:03", "10:05"] { record_at(tab, time, "No lift for Bea") }
  tab.click("Withdraw Ana")
  tab.click("Withdraw Cleo")
  expect tab.texts(css(".stage h2")) == ["Clean and jerk"]
  expect attempts(tab) == ["Bea 1 at 100 (10:23)", "Bea 2 at 103 (10:25)", "Bea 3 at 106 (10:27)"]
}

test "a lifter is reinstated after a reload, on their platform and with their pin" {
  tab = open_three()
  tab.click("Charts")
  move_to(tab, "Ana", platform_of(tab, "Bea"))
  tab.click("Pin Ana")
  placed = lineups(tab)
  tab.click("Stage")
  expect not tab.is_visible("Reinstate Ana")
  tab.click("Withdraw Ana")
  tab.click("Clear the record")
  cleared = saved(tab)
  tab.click("Undo")

  reload_stage(tab)
  tab.click("Reinstate Ana")
  expect attempts(tab)[0] == "Ana 1 at 70 (10:00)" and loss_of(tab, "Bea") == "1m 10s"
  expect saved(tab) == cleared and tab.is_enabled("Rematch")
  tab.click("Charts")
  expect lineups(tab) == placed and tab.attribute("Pin Ana", "aria-pressed") == "true"
  tab.click("Undo")
  expect tab.is_visible("withdrawn · 70 / 90 kg · Kim") and tab.is_disabled("Undo")
  tab.click("Redo")
  tab.click("Rematch")
  expect tab.is_visible("Rematching moved 1 lifter.")
}

test "results that were recorded while a lifter was withdrawn stay, and so does the clock" {
  tab = open_under_way()
  change_weight(tab, "Ana", "76")
  tab.click("Withdraw Ana")
  record_at(tab, "10:09:00", "Good lift for Bea")
  reload_stage(tab)
  expect tab.texts(css(".scoreboard dd"))[3] == "0"
  tab.click("Reinstate Ana")
  for _ in 0..2 {
    expect attempts(tab) == [
      "Bea 3 at 72 (10:10)", "Cleo 1 at 73 (10:11)", "Cleo 2 at 75 (10:13)", "Ana 2 at 76 (10:14)",
      "Cleo 3 at 77 (10:15)", "Ana 3 at 78 (10:16)",
    ]
    expect tab.has_text(css("#latest"), "good lift for Bea at 70 kg, recorded at 10:09:00.")
    expect tab.texts(css(".scoreboard dd"))[3] == "1"
    expect tab.has_text(css("#timing"), "the clean and jerk at about 10:35")
    tab.click("Running order")
    expect warm_ups(tab, "Ana", :jerk).size == 5
    reload_stage(tab)
  }
}

test "a lifter whose result is taken back stays withdrawn until they're reinstated" {
  tab = open_under_way()
  tab.click("Withdraw Ana")
  tab.click("Take back")
  expect attempts(tab) == [
    "Bea 2 at 70 (10:07)",
    "Bea 3 at 72 (10:09)",
    "Cleo 1 at 73 (10:10)",
    "Cleo 2 at 75 (10:12)",
    "Cleo 3 at 77 (10:14)",
  ]
  tab.click("Running order")
  expect warm_ups(tab, "Ana", :snatch).is_empty() and warm_ups(tab, "Ana", :jerk).is_empty()
  tab.click("Stage")
  tab.click("Reinstate Ana")
  expect attempts(tab) == after_the_miss
}

test "a lifter who was moved while withdrawn warms up there, and in the kept plan where they were" {
  tab = open_under_way()
  tab.click("Withdraw Ana")
  tab.click("Charts")
  placed = lineups(tab)
  move_to(tab, "Ana", platform_of(tab, "Bea"))
  moved = lineups(tab)
  tab.click("Stage")
  tab.click("Reinstate Ana")
  tab.click("Charts")
  expect lineups(tab) == moved and loss_of(tab, "Bea") != "0s"
  tab.click("Back to the kept plan")
  expect lineups(tab) == placed and tab.is_visible("70 / 90 kg · Kim")
  expect loss_of(tab, "Bea") == "0s"
}

// Presses Reinstate, which has to say this and do nothing else.
fn expect_refusal(tab: BrowserTab, name: Str, reason: Str) {
  reload_stage(tab)
  (was_saved, was_listed) = (saved(tab), attempts(tab))
  tab.click("Reinstate {name}")
  expect tab.is_visible(reason)
  expect saved(tab) == was_saved and attempts(tab) == was_listed and tab.is_disabled("Undo")
}

test "a lifter whose weight the bar has passed can't be reinstated until that's taken back" {
  tab = open_under_way()
  tab.click("Withdraw Ana")
  for name in ["Bea", "Bea", "Cleo"] { record_at(tab, "10:09:00", "Good lift for {name}") }
  expect_refusal(
    tab,
    "Ana",
    "Ana can’t be reinstated at 72 kg. The last snatch was at 73 kg, and the bar can’t get "
      + "lighter. Take back the heavier results first.",
  )

  // The last result is then at her own weight, which is allowed.
  tab.click("Take back")
  tab.click("Reinstate Ana")
  expect tab.has_text(css("#latest"), "Bea at 72 kg") and attempts(tab)[0] == "Ana 2 at 72 (10:09)"
}

test "a lifter whose opener the bar has passed can be reinstated once it's raised" {
  tab = open_at_the_break()
  tab.click("Withdraw Ana")
  record_at(tab, "10:21:00", "Good lift for Cleo")
  expect_refusal(
    tab,
    "Ana",
    "Ana can’t be reinstated at 90 kg. The last clean and jerk was at 95 kg, and the bar can’t get "
      + "lighter. Raise their opener, or take back the heavier results first.",
  )

  tab.click("Charts")
  tab.click("Ana")
  tab.type("Clean and jerk opener", "95")
  tab.click("Save")
  tab.click("Stage")
  tab.click("Reinstate Ana")
  expect attempts(tab)[0] == "Ana 1 at 95 (10:21)"
}

test "a lifter with a snatch left brings the snatch back, unless the clean and jerk has begun" {
  tab = open_three()
  tab.click("Withdraw Ana")
  tab.click("Withdraw Cleo")
  for time in ["10:01", "10:03", "10:05", "10:24"] { record_at(tab, time, "No lift for Bea") }
  expect_refusal(
    tab,
    "Cleo",
    "Cleo can’t be reinstated with a snatch left, since the clean and jerk has begun. "
      + "Take back its results first.",
  )

  tab.click("Take back")
  expect tab.texts(css(".stage h2")) == ["Clean and jerk"]
  tab.click("Reinstate Cleo")
  expect tab.texts(css(".stage h2")) == ["Snatch"]
  expect attempts(tab) == ["Cleo 1 at 73 (10:05)", "Cleo 2 at 75 (10:07)", "Cleo 3 at 77 (10:09)"]
}

test "once the session is over, a lifter who's finished can be reinstated, or can restart it" {
  tab = open_at_the_break()
  tab.click("Withdraw Bea")
  for name in ["Ana", "Cleo"] {
    for _ in 0..3 { record_at(tab, "10:30:00", "No lift for {name}") }
  }

  tab.click("Withdraw Ana")
  tab.click("Reinstate Ana")
  expect tab.texts(css(".stage h2")) == ["The session is over"] and tab.is_visible("Withdraw Ana")
  tab.click("Reinstate Bea")
  expect attempts(tab) == ["Bea 1 at 100 (10:30)", "Bea 2 at 103 (10:32)", "Bea 3 at 106 (10:34)"]
}
