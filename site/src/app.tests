import test_tabs { css, open_tab }
import ./helpers { save_settings, open_five, open_under_way, paste_list, saved }

with test_tabs

test "the page opens on a sample that's already matched" {
  tab = open_tab("/")
  expect tab.texts(css("h1"))[0].starts_with("Ren Sato has it hardest")
  expect tab.count(css(".ranking li")) == 14
  expect tab.has_text(css("#timing"), "at about 10:56, after a break of 10 min.")
  expect tab.texts(css(".ranking .hardest .amount")) == ["2m 06s"]
}

test "the page fits a phone, even with a very long name" {
  tab = open_tab("/")
  tab.resize(390, 800)
  paste_list(tab, "{"Wolfeschlegelstein".repeat(3)}, Kim, 70, 90\nBea, Kim, 74, 100")
  tab.click("Coaches first")
  expect not tab.overflows_horizontally(css("html"))
  tab.click("Running order")
  expect not tab.overflows_horizontally(css("html"))
  tab.click("Stage")
  expect not tab.overflows_horizontally(css("html"))
  expect not tab.overflows_horizontally(css(".call-table"))
  tab.click(css(".up-next .primary"))
  tab.click("Withdraw Bea")
  expect not tab.overflows_horizontally(css("html"))
  expect not tab.overflows_horizontally(css(".call-table"))
  tab.click(css(".call-table button"))
  expect not tab.overflows_horizontally(css("dialog"))
  tab.click("Cancel")
  tab.click("Reinstate Bea")
  tab.click(css(".withdrawals li:last-child button"))
  expect tab.is_visible("Take back") and not tab.overflows_horizontally(css("html"))
}

test "no form that was left open undoes another tab's work" {
  set_time_limit(5m)
  tab = open_five()
  other = open_tab("/")
  tab.click(each("Edit the lifters", "Eve", "Timing and bar"))
  other.click("Eve")
  other.type("Snatch opener", "80")
  other.type(css("dialog select"), "Platform 1")
  other.click("Save")
  save_settings(other, first_call: "14:00", pace: "90", bar: "15 kg (women’s)")
  theirs = saved(other)
  if tab.count(css("dialog")) > 0 { tab.click(css("dialog .primary")) }
  expect saved(other) == theirs
}

test "whatever is clicked or typed, every lifter is on exactly one platform" {
  set_time_limit(5m)
  tab = open_five()
  for _ in 0..6 {
    tab.run_random_steps(15)
    tab.reload()
    expect tab.texts(css(".lifter .name")).sorted() == tab.texts(css(".ranking .name")).sorted()
  }
}

test "whatever is clicked or typed during a session, the stage's bar doesn't get lighter" {
  set_time_limit(5m)
  tab = open_under_way()
  for _ in 0..4 {
    tab.run_random_steps(15)
    tab.reload()
    tab.click("Stage")
    rows = tab.texts(css(".call-table td")).chunks(6)
    kilos = rows.map(row => row[4].to_int() else panic("it's a weight"))
    expect kilos == kilos.sorted()
  }
}
