import test_tabs { css, open_blank_tab, open_tab, wait }
import ./helpers {
  attempts, lineup, open_three, outs, paste_list, record_at, three_lifters, warm_ups,
}
import ./wording { time_of_day }

with test_tabs

test "the stage lists the snatches in order, and how far out each opener is" {
  tab = open_three()
  expect attempts(tab) == [
    "Ana 1 at 70 (10:00)", "Bea 1 at 70 (10:01)", "Ana 2 at 72 (10:02)", "Bea 2 at 72 (10:03)",
    "Cleo 1 at 73 (10:04)", "Ana 3 at 74 (10:05)", "Bea 3 at 74 (10:06)", "Cleo 2 at 75 (10:07)",
    "Cleo 3 at 77 (10:09)",
  ]
  expect outs(tab) == ["Ana 0", "Bea 1", "Cleo 4"]
  expect tab.texts(css(".up-next strong")) == ["Ana", "Bea"]
  expect tab.is_enabled("Good lift for Ana") and not tab.is_visible("Good lift for Cleo")

  rows = tab.texts(css(".call-table td")).chunks(6)
  tab.click("Charts")
  for row in rows {
    expect lineup(tab, row[2].to_int() else panic("it's a number")) == [row[1]]
  }
}

test "a miss is repeated, and everything slides to when it was recorded" {
  tab = open_three()
  record_at(tab, "10:06:00", "No lift for Bea")
  for round in 0..3 {
    if round == 1 { wait(5m) }
    if round == 2 { tab.reload() }
    tab.click("Stage")
    expect attempts(tab) == [
      "Ana 1 at 70 (10:06)", "Bea 2 at 70 (10:07)", "Ana 2 at 72 (10:08)", "Bea 3 at 72 (10:09)",
      "Cleo 1 at 73 (10:10)", "Ana 3 at 74 (10:11)", "Cleo 2 at 75 (10:12)", "Cleo 3 at 77 (10:14)",
    ]
    expect outs(tab) == ["Ana 0", "Cleo 4"]
    expect tab.texts(css("#latest")) == ["Latest: no lift for Bea at 70 kg, recorded at 10:06:00."]
    expect tab.has_text(css("#timing"), "starts at 10:05, and the clean and jerk at about 10:30")
    tab.click("Running order")
    expect warm_ups(tab, "Cleo", :snatch)[6][0] == "10:07:00"
  }
}

test "the clean and jerk follows the last snatch" {
  tab = open_three()
  names = ["Ana", "Bea", "Ana", "Bea", "Cleo", "Ana", "Bea", "Cleo", "Cleo"]
  for i, minute in [1, 2, 3, 4, 5, 6, 7, 8, 10] {
    expect tab.texts(css(".stage h2")) == ["Snatch"]
    record_at(tab, "10:{minute.zero_pad(2)}:00", "Good lift for {names[i]}")
  }

  expect tab.texts(css(".stage h2")) == ["Clean and jerk"]
  expect attempts(tab)[0] == "Ana 1 at 90 (10:25)" and outs(tab) == ["Ana 0", "Cleo 2", "Bea 5"]
  record_at(tab, "10:21:00", "Good lift for Ana")
  expect attempts(tab)[..2] == ["Ana 2 at 93 (10:22)", "Cleo 1 at 95 (10:23)"]
  expect attempts(tab)[4] == "Bea 1 at 100 (10:26)" and outs(tab) == ["Cleo 1", "Bea 4"]
}

test "the sample can be followed to its end, and nothing changes if it goes as expected" {
  set_time_limit(5m)
  tab = open_tab("/")
  tab.click("Stage")
  for _ in 0..84 {
    [listed, name, ..] = tab.texts(css(".call-table tbody tr:first-child td")) else panic("a row")
    end = time_of_day(helpers.at(listed).ms_since_midnight() / 1000 + 60)
    record_at(tab, end, "Good lift for {name}")
    expect tab.texts(css(".ranking .hardest :is(.name, .amount)")) == ["Ren Sato", "2m 06s"]
    expect tab.has_text(css("#timing"), "starts at 10:00, and the clean and jerk at about 10:56")
  }

  expect tab.texts(css(".stage h2")) == ["The session is over"]
  expect tab.has_text(css("#latest"), "recorded at 11:41:00") and attempts(tab).is_empty()
  tab.click("Charts")
  waits = tab.texts(css(".note.title")).filter_map(it => it.strip_prefix("A wait of "))
  expect not waits.is_empty()
  expect waits.all(it => List.filled_by(15, seconds => "{seconds}s").all(brief => brief != it))
}

test "a result is timed in the device's zone, and overrides the first call's setting" {
  tab = open_blank_tab()
  tab.set_time_zone("Asia/Kolkata")
  tab.visit("/")
  paste_list(tab, three_lifters)
  tab.click("Stage")
  record_at(tab, "09:01:07", "Good lift for Ana")
  expect attempts(tab)[0] == "Bea 1 at 70 (14:31:07)"
  tab.click("Timing and bar")
  expect tab.has_text(css("dialog"), "the time of the latest one overrides this")
  tab.type("First snatch is called at", "18:00")
  tab.type("Seconds for each attempt (30 to 180)", "70")
  tab.click("Save")
  expect attempts(tab)[..2] == ["Bea 1 at 70 (14:31:07)", "Ana 2 at 72 (14:32:17)"]
}
