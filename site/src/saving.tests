import test_tabs { BrowserTab, css, open_blank_tab, open_tab, wait }
import ./helpers {
  attempts, save_settings, change_weight, five_lifters, is_kept, lineup, move_to, open_five,
  open_three, overwrite_save, paste_list, pinned_on, saved, settings,
}

with test_tabs

// A killed browser may lose all that's in these areas. test/killed_browser.py kills a real one.
fn reopen_as_if_killed(tab: BrowserTab) {
  for key in tab.stored_keys(:local) { tab.store(:local, key, none, is_heard: false) }
  for key in tab.stored_keys(:session) { tab.store(:session, key, none, is_heard: false) }
  tab.reload()
}

fn plan_and_record(tab: BrowserTab) -> List<Text> {
  tab.click("Charts")
  pins = tab.count(css(".lifter [aria-pressed=true]"))
  shown = tab.texts(css(".lead, .toolbar [aria-pressed=true], .scoreboard, .lifter"))
  tab.click("Stage")
  shown + tab.texts(css(".stage")) + ["{pins} pinned"]
}

fn expect_to_survive(tab: BrowserTab, view_name: Str, change: fn()) {
  before = plan_and_record(tab)
  tab.click(view_name)
  change()
  after = plan_and_record(tab)
  expect after != before
  wait(2s)
  reopen_as_if_killed(tab)
  expect plan_and_record(tab) == after
}

test "every kind of change to the plan survives a killed browser" {
  set_time_limit(5m)
  tab = open_five()
  expect_to_survive(tab, "Charts", () => paste_list(tab, "{five_lifters}\nZoe, Lee, 50, 60"))
  for label in ["Pin Ana", "One platform more", "Coaches first", "Keep this plan"] {
    expect_to_survive(tab, "Charts", () => tab.click(label))
  }

  expect_to_survive(tab, "Charts", () => {
    for name in ["Bea", "Eve"] { move_to(tab, name, 1) }
  })

  for label in ["Rematch", "Pin Eve", "Back to the kept plan"] {
    expect_to_survive(tab, "Charts", () => tab.click(label))
  }

  expect_to_survive(tab, "Charts", () => save_settings(tab, first_call: "14:00"))
}

test "every kind of change to the record survives a killed browser, and so does Undo" {
  set_time_limit(5m)
  tab = open_five()
  for label in [
    "No lift for Ana", "Good lift for Ana", "Take back", "Withdraw Eve", "Reinstate Eve",
  ] {
    expect_to_survive(tab, "Stage", () => tab.click(label))
  }

  expect_to_survive(tab, "Stage", () => change_weight(tab, "Ana", "71"))
  expect_to_survive(tab, "Stage", () => {
    for label in ["Withdraw Bea", "Withdraw Cleo", "Undo"] { tab.click(label) }
  })

  expect_to_survive(tab, "Stage", () => tab.click("Clear the record"))
}

const as_saved_today = `
  {"stet_version":2,"plan":{
    "roster":{"lifters":[{"name":"Ana","coach":"Kim","snatch":70,"jerk":90}]},
    "room":{"platforms":4,"priority":"balanced","bar":"women","pace":70,"first_call":"14:00:00"},
    "places":[{"platform":0,"is_pinned":true}],
    "record":{"snatch":[],"jerk":[],"withdrawn":[]}
  },
  "kept":{
    "roster":{"lifters":[{"name":"Ana","coach":"Kim","snatch":70,"jerk":90}]},
    "room":{"platforms":4,"priority":"balanced","bar":"women","pace":70,"first_call":"14:00:00"},
    "places":[{"platform":0,"is_pinned":false}],
    "record":{"snatch":[],"jerk":[],"withdrawn":[]}
  }}
  `

test "what's saved keeps its form" {
  tab = open_tab("/")
  paste_list(tab, "Ana, Kim, 70, 90")
  tab.click("Pin Ana")
  save_settings(tab, first_call: "14:00", pace: "70", bar: "15 kg (women’s)")
  expect saved(tab) == as_saved_today.words().list().join("")
}

test "a saved plan that breaks the rules gives way to the sample" {
  tab = open_tab("/")
  paste_list(tab, five_lifters)
  text = saved(tab)
  (sound, broken) = each((`"platform":`, `"platform":9`), ("Bea", "Ana "))
  overwrite_save(tab, text.replace(sound, broken))
  tab.reload()
  expect tab.count(css(".ranking li")) == 14
}

test "a saved plan with both apostrophes opens, unless they put someone on it twice" {
  set_time_limit(120s)
  tab = open_five()
  tab.click("Pin Eve")
  text = saved(tab)
  overwrite_save(tab, text.replace("Dina", "O'Neil").replace("Eve", "O’Shea"))
  tab.reload()
  expect lineup(tab, 1) == ["Bea", "O'Neil"] and pinned_on(tab, 2) == ["O’Shea"]
  overwrite_save(tab, text.replace("Dina", "O'Neil").replace("Eve", "O’Neil"))
  tab.reload()
  expect tab.count(css(".ranking li")) == 14
}

test "a saved record that couldn't have happened gives way to the sample" {
  tab = open_three()
  tab.click("Good lift for Ana")
  sound = saved(tab)
  for (was, now) in [(`"lifter":0`, `"lifter":3`), (`"next_kilos":72`, `"next_kilos":60`)] {
    overwrite_save(tab, sound)
    tab.reload()
    expect tab.count(css(".ranking li")) == 3
    overwrite_save(tab, sound.replace(was, now))
    tab.reload()
    expect tab.count(css(".ranking li")) == 14
  }
}

// The saves below stand for what earlier versions of the page wrote. They're literal text, since
// today's encoder would change along with the code that they check.
fn open_older_save(text: Str) -> BrowserTab {
  tab = open_blank_tab()
  tab.store(:local, "warm-up-room", text)
  tab.visit("/")
  tab
}

// Bea has missed her opener, and Cleo has withdrawn.
const with_a_record = `
  {"plan":{
    "roster":{"lifters":[
      {"name":"Ana","coach":"Kim","snatch":70,"jerk":90},
      {"name":"Bea","coach":"Kim","snatch":70,"jerk":100},
      {"name":"Cleo","coach":"Lee","snatch":73,"jerk":95}]},
    "room":{"platforms":4,"priority":"balanced","bar":"men","pace":60,"first_call":"10:00:00"},
    "places":[{"platform":0,"is_pinned":true},{"platform":1,"is_pinned":false},
      {"platform":2,"is_pinned":false}],
    "record":{"snatch":[{"lifter":1,"kilos":70,"is_good":false,"next_kilos":70,"time":"10:06:00"}],
      "jerk":[],"withdrawn":[2]}
  },
  "kept":{
    "roster":{"lifters":[
      {"name":"Ana","coach":"Kim","snatch":70,"jerk":90},
      {"name":"Bea","coach":"Kim","snatch":70,"jerk":100},
      {"name":"Cleo","coach":"Lee","snatch":73,"jerk":95}]},
    "room":{"platforms":4,"priority":"balanced","bar":"men","pace":60,"first_call":"10:00:00"},
    "places":[{"platform":0,"is_pinned":true},{"platform":1,"is_pinned":false},
      {"platform":2,"is_pinned":false}],
    "record":{"snatch":[{"lifter":1,"kilos":70,"is_good":false,"next_kilos":70,"time":"10:06:00"}],
      "jerk":[],"withdrawn":[2]}
  }}
  `

test "an older save opens with its record, and what's done next takes its place" {
  set_time_limit(120s)
  tab = open_older_save(with_a_record)
  tab.reload()
  tab.click("Stage")
  expect tab.is_visible("Latest: no lift for Bea at 70 kg, recorded at 10:06:00.")
  expect tab.is_visible("Reinstate Cleo")
  tab.click("Good lift for Ana")
  tab.reload()
  tab.click("Stage")
  expect tab.has_text(css("#latest"), "good lift for Ana")
  expect tab.browser_messages().is_empty()
}

test "an older save doesn't come back in place of a later one that can't be read" {
  set_time_limit(120s)
  tab = open_older_save(with_a_record)
  overwrite_save(tab, `{"plan":`)
  tab.reload()
  expect tab.count(css(".ranking li")) == 14
}

test "a change that can't be saved is still shown, with a warning" {
  set_time_limit(120s)
  tab = open_older_save(with_a_record)
  tab.set_storage_full(true)
  move_to(tab, "Ana", 4)
  expect lineup(tab, 4) == ["Ana"]
  expect tab.is_visible("Your changes couldn't be saved on this device.")
}

const before_records = `
  {"plan":{
    "roster":{"lifters":[{"name":"Ana","coach":"Kim","snatch":70,"jerk":90}]},
    "room":{"platforms":4,"priority":"balanced","bar":"men","pace":60,"first_call":"14:00:00"},
    "places":[{"platform":2,"is_pinned":true}]
  },
  "kept":{
    "roster":{"lifters":[{"name":"Ana","coach":"Kim","snatch":70,"jerk":90}]},
    "room":{"platforms":4,"priority":"balanced","bar":"men","pace":60,"first_call":"14:00:00"},
    "places":[{"platform":2,"is_pinned":true}]
  }}
  `

test "a plan that was saved before there were records opens with none" {
  tab = open_older_save(before_records)
  expect lineup(tab, 3) == ["Ana"] and tab.is_enabled("Rematch")
  tab.click("Stage")
  expect attempts(tab) == ["Ana 1 at 70 (14:00)", "Ana 2 at 72 (14:02)", "Ana 3 at 74 (14:04)"]
}

test "a tab with an earlier version is followed, until the first change in this one" {
  set_time_limit(120s)
  tab = open_older_save(before_records)
  expect lineup(tab, 3) == ["Ana"]
  tab.store(:local, "warm-up-room", before_records.replace("Ana", "Bea").replace("true", "false"))
  expect lineup(tab, 3) == ["Bea"]
  tab.click("Pin Bea")
  tab.store(:local, "warm-up-room", before_records.replace("Ana", "Cleo"))
  expect pinned_on(tab, 3) == ["Bea"] and tab.is_enabled("Undo")
  tab.reload()
  expect pinned_on(tab, 3) == ["Bea"]
}

const with_two_settings = `
  {"plan":{
    "roster":{"lifters":[{"name":"Ana","coach":"Kim","snatch":70,"jerk":90}]},
    "room":{"platforms":4,"priority":"balanced","bar":"women","pace":70,"first_call":"14:00:00"},
    "places":[{"platform":2}]
  },
  "kept":{
    "roster":{"lifters":[{"name":"Ana","coach":"Kim","snatch":70,"jerk":90}]},
    "room":{"platforms":4,"priority":"balanced","bar":"men","pace":60,"first_call":"10:00:00"},
    "places":[{"platform":2}]
  }}
  `

test "where an older save has two sets of settings, the current plan's applies" {
  set_time_limit(120s)
  tab = open_older_save(with_two_settings)
  expect lineup(tab, 3) == ["Ana"] and is_kept(tab)
  move_to(tab, "Ana", 1)
  tab.click("Back to the kept plan")
  expect lineup(tab, 3) == ["Ana"] and settings(tab) == ["14:00", "70", "women"]
}

const with_placeholder_coaches = `
  {"plan":{
    "roster":{"lifters":[
      {"name":"Ana","coach":"-","snatch":70,"jerk":90},
      {"name":"Bea","coach":"TBC","snatch":74,"jerk":100},
      {"name":"Cleo","coach":"Na","snatch":78,"jerk":95}]},
    "room":{"platforms":4,"priority":"coaches","bar":"men","pace":60,"first_call":"10:00:00"},
    "places":[{"platform":2,"is_pinned":true},{"platform":2,"is_pinned":false},
      {"platform":2,"is_pinned":false}]
  },
  "kept":{
    "roster":{"lifters":[
      {"name":"Ana","coach":"-","snatch":70,"jerk":90},
      {"name":"Bea","coach":"TBC","snatch":74,"jerk":100},
      {"name":"Cleo","coach":"Na","snatch":78,"jerk":95}]},
    "room":{"platforms":4,"priority":"coaches","bar":"men","pace":60,"first_call":"10:00:00"},
    "places":[{"platform":2,"is_pinned":true},{"platform":2,"is_pinned":false},
      {"platform":2,"is_pinned":false}]
  }}
  `

test "a saved coach who's a dash or a word for nobody is dropped, and nobody moves" {
  set_time_limit(120s)
  tab = open_older_save(with_placeholder_coaches)
  expect tab.texts(css("#platform-3 .lifter small"))
    == ["70 / 90 kg", "74 / 100 kg", "78 / 95 kg · Na"]
  expect pinned_on(tab, 3) == ["Ana"]

  // Sending the list back as it is changes nothing.
  tab.click("Edit the lifters")
  tab.click("Share out the platforms")
  expect lineup(tab, 3) == ["Ana", "Bea", "Cleo"] and tab.is_disabled("Undo")
}

const with_a_placeholder_and_two_settings = `
  {"plan":{
    "roster":{"lifters":[{"name":"Ana","coach":"TBC","snatch":70,"jerk":90}]},
    "room":{"platforms":4,"priority":"balanced","bar":"women","pace":70,"first_call":"14:00:00"},
    "places":[{"platform":2,"is_pinned":true}]
  },
  "kept":{
    "roster":{"lifters":[{"name":"Ana","coach":"TBC","snatch":70,"jerk":90}]},
    "room":{"platforms":4,"priority":"balanced","bar":"men","pace":60,"first_call":"10:00:00"},
    "places":[{"platform":2,"is_pinned":true}]
  }}
  `

test "an older save's kept plan is brought up to date too, and stays so" {
  set_time_limit(120s)
  tab = open_older_save(with_a_placeholder_and_two_settings)
  for _ in 0..2 {
    expect pinned_on(tab, 3) == ["Ana"] and is_kept(tab)
    expect tab.texts(css(".lifter small")) == ["70 / 90 kg"]
    expect tab.has_text(css("#timing"), "starts at 14:00, and the clean and jerk at about 14:23")
    tab.click("Pin Ana")
    tab.reload()
    expect pinned_on(tab, 3) == []
    tab.click("Back to the kept plan")
  }
}

const with_numbers_for_names = `
  {"plan":{
    "roster":{"lifters":[
      {"name":"1","coach":"Ana","snatch":70,"jerk":90},
      {"name":"Bea","coach":"63.5","snatch":74,"jerk":100}]},
    "room":{},"places":[{"platform":2},{"platform":2}]
  },
  "kept":{
    "roster":{"lifters":[
      {"name":"1","coach":"Ana","snatch":70,"jerk":90},
      {"name":"Bea","coach":"63.5","snatch":74,"jerk":100}]},
    "room":{},"places":[{"platform":2},{"platform":2}]
  }}
  `

test "a plan that was saved with a number for a name or a coach opens as it was" {
  set_time_limit(120s)
  tab = open_older_save(with_numbers_for_names)
  tab.click("Pin Bea")
  tab.reload()
  expect lineup(tab, 3) == ["1", "Bea"] and pinned_on(tab, 3) == ["Bea"]
  expect tab.texts(css("#platform-3 .lifter small")) == ["70 / 90 kg · Ana", "74 / 100 kg · 63.5"]
  tab.click("Edit the lifters")
  expect tab.texts(css("#reading p"))
    == ["Line 1: the lifter’s name is a number.", "Line 2: Bea’s coach is a number."]
}

const with_different_lifters = `
  {"plan":{
    "roster":{"lifters":[{"name":"Ana","coach":"Kim","snatch":70,"jerk":90}]},
    "room":{},"places":[{"platform":2}]
  },
  "kept":{
    "roster":{"lifters":[{"name":"Bea","coach":"Kim","snatch":70,"jerk":90}]},
    "room":{},"places":[{"platform":2}]
  }}
  `

test "an older save whose two plans have different lifters gives way to the sample" {
  (kept_name, count) = each(("Ana", 1), ("Bea", 14))
  tab = open_older_save(with_different_lifters.replace("Bea", kept_name))
  expect tab.count(css(".ranking li")) == count
}
