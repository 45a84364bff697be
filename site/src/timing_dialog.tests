import test_tabs { css, open_tab }
import ./helpers { save_settings, open_five, type_settings }

with test_tabs

test "the start, the pace and the bar change the forecast" {
  tab = open_five()
  tab.click("Timing and bar")
  type_settings(tab, first_call: "23:50", pace: "5")
  expect tab.is_disabled("Save")
  type_settings(tab, pace: "90", bar: "15 kg (women’s)")
  tab.click("Save")
  expect tab.texts(css("#platform-1 .snatch .lane-name"))
    == ["Bea, 74 kg at 23:54", "Dina, 85 kg at 00:05"]
  expect tab.texts(css(".lost")) == ["40s", "1m 12s", "10s", "1m 28s", "48s"]
}

test "putting the session off changes no comparison" {
  tab = open_five()
  save_settings(tab, first_call: "14:00")
  expect tab.has_text(css("#timing"), "starts at 14:00, and the clean and jerk at about 14:31")
  expect tab.count(css(".chart .kept, .better, .worse")) == 0
}

test "a new pace doesn't put back a start that another tab has changed" {
  set_time_limit(120s)
  tab = open_five()
  other = open_tab("/")
  tab.click("Timing and bar")
  save_settings(other, first_call: "14:00")
  type_settings(tab, pace: "90")
  tab.click("Save")
  expect tab.has_text(css("#timing"), "starts at 14:00")
  expect tab.has_text(css(".method"), "at 90 seconds an attempt")
}
