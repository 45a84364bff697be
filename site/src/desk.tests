import test_tabs { BrowserTab, css, open_blank_tab, wait }
import ./helpers {
  change_settings, change_weight, five_lifters, lineup, move_to, open_five, overwrite_save,
  paste_list,
}

with test_tabs

// A killed browser may lose all that's in these areas. test/killed_browser.py kills a real one.
fn reopen_as_if_killed(tab: BrowserTab) {
  for key in tab.stored_keys(:local) { tab.store(:local, key, none, is_heard: false) }
  for key in tab.stored_keys(:session) { tab.store(:session, key, none, is_heard: false) }
  tab.reload()
}

fn plan_and_record(tab: BrowserTab) -> List<Text> {
  tab.click("Charts")
  pins = tab.count(css(".lifter [aria-pressed=true]"))
  shown = tab.texts(css(".lead, .toolbar [aria-pressed=true], .scoreboard, .lifter"))
  tab.click("Stage")
  shown + tab.texts(css(".stage")) + ["{pins} pinned"]
}

fn expect_to_survive(tab: BrowserTab, view_name: Str, change: fn()) {
  before = plan_and_record(tab)
  tab.click(view_name)
  change()
  after = plan_and_record(tab)
  expect after != before
  wait(2s)
  reopen_as_if_killed(tab)
  expect plan_and_record(tab) == after
}

test "every kind of change to the plan survives a killed browser" {
  set_time_limit(5m)
  tab = open_five()
  expect_to_survive(tab, "Charts", () => paste_list(tab, "{five_lifters}\nZoe, Lee, 50, 60"))
  for label in ["Pin Ana", "One platform more", "Coaches first", "Keep this plan"] {
    expect_to_survive(tab, "Charts", () => tab.click(label))
  }

  expect_to_survive(tab, "Charts", () => {
    for name in ["Bea", "Eve"] { move_to(tab, name, 1) }
  })

  for label in ["Rematch", "Pin Eve", "Back to the kept plan"] {
    expect_to_survive(tab, "Charts", () => tab.click(label))
  }

  expect_to_survive(tab, "Charts", () => change_settings(tab, first_call: "14:00"))
}

test "every kind of change to the record survives a killed browser, and so does Undo" {
  set_time_limit(5m)
  tab = open_five()
  for label in [
    "No lift for Ana", "Good lift for Ana", "Take back", "Withdraw Eve", "Reinstate Eve",
  ] {
    expect_to_survive(tab, "Stage", () => tab.click(label))
  }

  expect_to_survive(tab, "Stage", () => change_weight(tab, "Ana", "71"))
  expect_to_survive(tab, "Stage", () => {
    for label in ["Withdraw Bea", "Withdraw Cleo", "Undo"] { tab.click(label) }
  })

  expect_to_survive(tab, "Stage", () => tab.click("Clear the record"))
}

// As the page saved it before it used `:unsent`. Bea has missed her opener, and Cleo has withdrawn.
fn open_older_save() -> BrowserTab {
  text = `{"roster":{"lifters":[{"name":"Ana","coach":"Kim","snatch":70,"jerk":90},`
    + `{"name":"Bea","coach":"Kim","snatch":70,"jerk":100},`
    + `{"name":"Cleo","coach":"Lee","snatch":73,"jerk":95}]},`
    + `"room":{"platforms":4,"priority":"balanced","bar":"men","pace":60,"first_call":"10:00:00"},`
    + `"places":[{"platform":0,"is_pinned":true},{"platform":1,"is_pinned":false},`
    + `{"platform":2,"is_pinned":false}],`
    + `"record":{"snatch":[{"lifter":1,"kilos":70,"is_good":false,"next_kilos":70,`
    + `"time":"10:06:00"}],"jerk":[],"withdrawn":[2]}}`
  tab = open_blank_tab()
  tab.store(:local, "warm-up-room", `{"plan":` + text + `,"kept":` + text + `}`)
  tab.visit("/")
  tab
}

test "an older save opens with its record, and what's done next takes its place" {
  set_time_limit(120s)
  tab = open_older_save()
  tab.reload()
  tab.click("Stage")
  expect tab.is_visible("Latest: no lift for Bea at 70 kg, recorded at 10:06:00.")
  expect tab.is_visible("Reinstate Cleo")
  tab.click("Good lift for Ana")
  tab.reload()
  tab.click("Stage")
  expect tab.has_text(css("#latest"), "good lift for Ana")
  expect tab.browser_messages().is_empty()
}

test "an older save doesn't come back in place of a later one that can't be read" {
  set_time_limit(120s)
  tab = open_older_save()
  overwrite_save(tab, `{"plan":`)
  tab.reload()
  expect tab.count(css(".ranking li")) == 14
}

test "a change that can't be saved is still shown, with a warning" {
  set_time_limit(120s)
  tab = open_older_save()
  tab.set_storage_full(true)
  move_to(tab, "Ana", 4)
  expect lineup(tab, 4) == ["Ana"]
  expect tab.is_visible("Your changes couldn't be saved on this device.")
}
