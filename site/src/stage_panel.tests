import test_tabs { css, open_blank_tab, open_tab, wait }
import ./helpers {
  after_the_miss, attempts, change_weight, lineup, open_at_the_break, open_five, open_three,
  open_under_way, outs, overwrite_save, paste_list, record_at, reload_stage, saved, three_lifters,
  type_settings, warm_ups,
}
import ./wording { time_of_day }

with test_tabs

test "the stage lists the snatches in order, and how far out each opener is" {
  tab = open_three()
  expect attempts(tab) == [
    "Ana 1 at 70 (10:00)", "Bea 1 at 70 (10:01)", "Ana 2 at 72 (10:02)", "Bea 2 at 72 (10:03)",
    "Cleo 1 at 73 (10:04)", "Ana 3 at 74 (10:05)", "Bea 3 at 74 (10:06)", "Cleo 2 at 75 (10:07)",
    "Cleo 3 at 77 (10:09)",
  ]
  expect outs(tab) == ["Ana 0", "Bea 1", "Cleo 4"]
  expect tab.texts(css(".up-next strong")) == ["Ana", "Bea"]
  expect tab.is_enabled("Good lift for Ana") and not tab.is_visible("Good lift for Cleo")

  rows = tab.texts(css(".call-table td")).chunks(6)
  tab.click("Charts")
  for row in rows {
    expect lineup(tab, row[2].to_int() else panic("it's a number")) == [row[1]]
  }
}

test "a miss is repeated, and everything slides to when it was recorded" {
  tab = open_three()
  record_at(tab, "10:06:00", "No lift for Bea")
  for round in 0..3 {
    if round == 1 { wait(5m) }
    if round == 2 { tab.reload() }
    tab.click("Stage")
    expect attempts(tab) == after_the_miss
    expect outs(tab) == ["Ana 0", "Cleo 4"]
    expect tab.texts(css("#latest")) == ["Latest: no lift for Bea at 70 kg, recorded at 10:06:00."]
    expect tab.has_text(css("#timing"), "starts at 10:05, and the clean and jerk at about 10:30")
    tab.click("Running order")
    expect warm_ups(tab, "Cleo", :snatch)[6][0] == "10:07:00"
  }
}

test "the clean and jerk follows the last snatch" {
  tab = open_at_the_break()
  expect tab.texts(css(".stage h2")) == ["Clean and jerk"]
  expect attempts(tab)[0] == "Ana 1 at 90 (10:25)" and outs(tab) == ["Ana 0", "Cleo 2", "Bea 5"]
  record_at(tab, "10:21:00", "Good lift for Ana")
  expect attempts(tab)[..2] == ["Ana 2 at 93 (10:22)", "Cleo 1 at 95 (10:23)"]
  expect attempts(tab)[4] == "Bea 1 at 100 (10:26)" and outs(tab) == ["Cleo 1", "Bea 4"]
}

test "the sample can be followed to its end, and nothing changes if it goes as expected" {
  set_time_limit(5m)
  tab = open_tab("/")
  tab.click("Stage")
  for _ in 0..84 {
    [listed, name, ..] = tab.texts(css(".call-table tbody tr:first-child td")) else panic("a row")
    end = time_of_day(helpers.at(listed).ms_since_midnight() / 1000 + 60)
    record_at(tab, end, "Good lift for {name}")
    expect tab.texts(css(".ranking .hardest :is(.name, .amount)")) == ["Ren Sato", "2m 06s"]
    expect tab.has_text(css("#timing"), "starts at 10:00, and the clean and jerk at about 10:56")
  }

  expect tab.texts(css(".stage h2")) == ["The session is over"]
  expect tab.has_text(css("#latest"), "recorded at 11:41:00") and attempts(tab).is_empty()
  tab.click("Charts")
  waits = tab.texts(css(".note.title")).filter_map(it => it.strip_prefix("A wait of "))
  expect not waits.is_empty()
  expect waits.all(it => List.filled_by(15, seconds => "{seconds}s").all(brief => brief != it))
}

test "a result is timed in the device's zone, and overrides the first call's setting" {
  tab = open_blank_tab()
  tab.set_time_zone("Asia/Kolkata")
  tab.visit("/")
  paste_list(tab, three_lifters)
  tab.click("Stage")
  record_at(tab, "09:01:07", "Good lift for Ana")
  expect attempts(tab)[0] == "Bea 1 at 70 (14:31:07)"
  tab.click("Timing and bar")
  expect tab.has_text(css("dialog"), "the time of the latest one overrides this")
  type_settings(tab, first_call: "18:00", pace: "70")
  tab.click("Save")
  expect attempts(tab)[..2] == ["Bea 1 at 70 (14:31:07)", "Ana 2 at 72 (14:32:17)"]
}

test "results can be taken back after a reload, one step of Undo each, until there's no record" {
  tab = open_under_way()
  reload_stage(tab)
  tab.click("Take back")
  expect tab.texts(css("#latest")) == ["Latest: no lift for Bea at 70 kg, recorded at 10:06:00."]
  expect attempts(tab) == after_the_miss
  tab.click("Undo")
  expect attempts(tab)[0] == "Bea 2 at 70 (10:07:30)" and tab.is_disabled("Undo")

  tab.click("Take back")
  tab.click("Take back")
  expect attempts(tab)[..2] == ["Ana 1 at 70 (10:00)", "Bea 1 at 70 (10:01)"]
  expect not tab.is_visible("Take back")
  tab.click("Rematch")
  expect tab.is_visible("The search found nothing fairer, so nobody moved.")
}

test "an opener that's taken back can be changed again, and stays taken back after a reload" {
  tab = open_under_way()
  tab.click("Take back")
  reload_stage(tab)
  expect attempts(tab) == after_the_miss
  tab.click("Charts")
  tab.click("Ana")
  tab.type("Snatch opener", "71")
  tab.click("Save")
  expect tab.is_visible("71 / 90 kg · Kim")
}

test "a lifter's change to their following attempt is taken back too, and other weights stay" {
  tab = open_under_way()
  for (name, kilos) in [("Ana", "76"), ("Bea", "71"), ("Cleo", "75")] {
    change_weight(tab, name, kilos)
  }

  tab.click("Take back")
  expect attempts(tab) == [
    "Ana 1 at 70 (10:06)", "Bea 2 at 71 (10:07)", "Ana 2 at 72 (10:08)", "Bea 3 at 73 (10:09)",
    "Ana 3 at 74 (10:10)", "Cleo 1 at 75 (10:11)", "Cleo 2 at 77 (10:13)", "Cleo 3 at 79 (10:15)",
  ]
  record_at(tab, "10:09:00", "Good lift for Ana")
  expect attempts(tab)[..2] == ["Bea 2 at 71 (10:09)", "Ana 2 at 72 (10:10)"]

  // A weight that was changed before the attempt is the one that was recorded.
  tab.click("No lift for Bea")
  tab.click("Take back")
  expect attempts(tab)[..2] == ["Bea 2 at 71 (10:09)", "Ana 2 at 72 (10:10)"]
}

test "results can be taken back across the break" {
  tab = open_at_the_break()
  record_at(tab, "10:21:00", "Good lift for Ana")
  tab.click("Take back")
  expect attempts(tab)[0] == "Ana 1 at 90 (10:25)"
  tab.click("Take back")
  expect tab.texts(css(".stage h2")) == ["Snatch"] and attempts(tab) == ["Cleo 3 at 77 (10:09)"]
  expect tab.texts(css("#latest")) == ["Latest: good lift for Cleo at 75 kg, recorded at 10:08:00."]
}

test "a session that's over can be taken back to its start, through every screen that it showed" {
  set_time_limit(2m)
  tab = open_three()
  var shown = List<List<Text>>()
  parts = css("h1, #timing, .ranking li, .stage")
  for number in 0..18 {
    shown.push(tab.texts(parts))
    wait(70s)
    verdict = if number % 4 == 0 { "No lift" } else { "Good lift" }
    tab.click("{verdict} for {tab.texts(css(".up-next strong"))[0]}")
  }

  reload_stage(tab)
  expect tab.texts(css(".stage h2")) == ["The session is over"]
  for before in reverse shown {
    tab.click("Take back")
    expect tab.texts(parts) == before
  }
}

test "taking back the only result is the same as clearing the record, for the kept plan too" {
  tab = open_five()
  tab.click("Stage")
  record_at(tab, "10:02:00", "Good lift for Ana")
  change_weight(tab, "Eve", "96")
  tab.click("Charts")
  tab.click("Swap Cleo")
  tab.click("Swap with Bea")
  tab.click("Pin Eve")
  tab.click("Clear the record")
  cleared = saved(tab)
  tab.click("Undo")
  tab.click("Stage")
  tab.click("Take back")
  expect saved(tab) == cleared

  tab.click("Charts")
  expect lineup(tab, 1) == ["Cleo", "Dina"] and tab.attribute("Pin Eve", "aria-pressed") == "true"
  tab.click("Back to the kept plan")
  expect lineup(tab, 1) == ["Bea", "Dina"] and tab.is_visible("96 / 120 kg · Lee")
  expect tab.is_enabled("Rematch")
}

test "an attempt comes again at the weight that was recorded, whatever a saved record expected" {
  tab = open_under_way()
  record_at(tab, "10:09:00", "Good lift for Bea")
  expect saved(tab).contains(`"next_kilos":70`)
  overwrite_save(tab, saved(tab).replace(`"next_kilos":70`, `"next_kilos":60`))
  tab.click("Take back")
  expect attempts(tab)[0] == "Bea 2 at 70 (10:07:30)"
}

test "two tabs take back a result each" {
  tab = open_under_way()
  other = open_tab("/")
  other.click("Stage")
  tab.click("Take back")
  expect attempts(other) == after_the_miss
  other.click("Take back")
  expect attempts(tab)[0] == "Ana 1 at 70 (10:00)" and not tab.is_visible("Take back")
}
