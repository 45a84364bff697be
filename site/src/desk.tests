import test_tabs { BrowserTab, css, wait }
import ./helpers { change_weight, five_lifters, move_to, open_five, paste_list }

with test_tabs

// A killed browser may lose all that's in these areas. test/killed_browser.py kills a real one.
fn reopen_as_if_killed(tab: BrowserTab) {
  for key in tab.stored_keys(:local) { tab.store(:local, key, none, is_heard: false) }
  for key in tab.stored_keys(:session) { tab.store(:session, key, none, is_heard: false) }
  tab.reload()
}

fn plan_and_record(tab: BrowserTab) -> List<Text> {
  tab.click("Charts")
  pins = tab.count(css(".lifter [aria-pressed=true]"))
  shown = tab.texts(css(".lead, .toolbar [aria-pressed=true], .scoreboard, .lifter"))
  tab.click("Stage")
  shown + tab.texts(css(".stage")) + ["{pins} pinned"]
}

fn expect_to_survive(tab: BrowserTab, view_name: Str, change: fn()) {
  before = plan_and_record(tab)
  tab.click(view_name)
  change()
  after = plan_and_record(tab)
  expect after != before
  wait(2s)
  reopen_as_if_killed(tab)
  expect plan_and_record(tab) == after
}

test "every kind of change to the plan survives a killed browser" {
  set_time_limit(5m)
  tab = open_five()
  expect_to_survive(tab, "Charts", () => paste_list(tab, "{five_lifters}\nZoe, Lee, 50, 60"))
  for label in ["Pin Ana", "One platform more", "Coaches first", "Keep this plan"] {
    expect_to_survive(tab, "Charts", () => tab.click(label))
  }

  expect_to_survive(tab, "Charts", () => {
    for name in ["Bea", "Eve"] { move_to(tab, name, 1) }
  })

  for label in ["Rematch", "Pin Eve", "Back to the kept plan"] {
    expect_to_survive(tab, "Charts", () => tab.click(label))
  }

  expect_to_survive(tab, "Charts", () => {
    tab.click("Timing and bar")
    tab.type("First snatch is called at", "14:00")
    tab.click("Save")
  })
}

test "every kind of change to the record survives a killed browser, and so does Undo" {
  set_time_limit(5m)
  tab = open_five()
  for label in [
    "No lift for Ana", "Good lift for Ana", "Take back", "Withdraw Eve", "Reinstate Eve",
  ] {
    expect_to_survive(tab, "Stage", () => tab.click(label))
  }

  expect_to_survive(tab, "Stage", () => change_weight(tab, "Ana", "71"))
  expect_to_survive(tab, "Stage", () => {
    for label in ["Withdraw Bea", "Withdraw Cleo", "Undo"] { tab.click(label) }
  })

  expect_to_survive(tab, "Stage", () => tab.click("Clear the record"))
}
