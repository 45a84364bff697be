import test_tabs { css, open_tab }
import ./helpers { open_five }

with test_tabs

test "the start, the pace and the bar change the forecast" {
  tab = open_five()
  tab.click("Timing and bar")
  tab.type("First snatch is called at", "23:50")
  tab.type("Seconds for each attempt (30 to 180)", "5")
  expect tab.is_disabled("Save")
  tab.type("Seconds for each attempt (30 to 180)", "90")
  tab.type(css("dialog select"), "15 kg (women’s)")
  tab.click("Save")
  expect tab.texts(css("#platform-1 .snatch .lane-name"))
    == ["Bea, 74 kg at 23:54", "Dina, 85 kg at 00:05"]
  expect tab.texts(css(".lost")) == ["40s", "1m 12s", "10s", "1m 28s", "48s"]
}

test "putting the session off changes no comparison" {
  tab = open_five()
  tab.click("Timing and bar")
  tab.type("First snatch is called at", "14:00")
  tab.click("Save")
  expect tab.has_text(css("#timing"), "starts at 14:00, and the clean and jerk at about 14:31")
  expect tab.count(css(".chart .kept, .better, .worse")) == 0
}

test "a new pace doesn't put back a start that another tab has changed" {
  set_time_limit(120s)
  tab = open_five()
  other = open_tab("/")
  tab.click("Timing and bar")
  other.click("Timing and bar")
  other.type("First snatch is called at", "14:00")
  other.click("Save")
  tab.type("Seconds for each attempt (30 to 180)", "90")
  tab.click("Save")
  expect tab.has_text(css("#timing"), "starts at 14:00")
  expect tab.has_text(css(".method"), "at 90 seconds an attempt")
}
