import test_tabs { css, open_tab }
import ./helpers { lineup, open_five, paste_list }

with test_tabs

test "a lifter's dialog has their own warm-up" {
  tab = open_five()
  tab.click("Cleo")
  expect tab.texts(css("dialog h3"))
    == ["Snatch, called at 10:06", "Clean and jerk, called at 10:34"]
  expect tab.texts(css("dialog .jerk td")).join(" ")
    == "10:18:14 50 6 – – 10:21:14 60 0 – – 10:24:14 75 2 – – 10:27:14 83 8 46s – 10:31:00 89 10 – 2"
}

test "a new opener is previewed, and when it's saved nobody moves" {
  tab = open_five()
  tab.click("Eve")
  tab.type("Snatch opener", "80")
  expect tab.is_visible(
    "Eve loses 1m 30s by sharing platform 2, with 58s of waiting and 8 extra plates to move."
  )
  expect tab.is_visible("Snatch, called at 10:08")
  tab.click("Save")
  expect lineup(tab, 2) == ["Ana", "Cleo", "Eve"]
  expect tab.is_visible("80 / 120 kg · Lee")
  expect tab.texts(css(".scoreboard dd"))[0] == "1m 56s ▼ from 1m 58s"
}

test "a lifter can be moved from their dialog" {
  tab = open_five()
  tab.click("Eve")
  tab.type(css("dialog select"), "Platform 1")
  tab.click("Save")
  expect lineup(tab, 1) == ["Bea", "Dina", "Eve"]
}

test "the focus goes back to the lifter, on whichever platform they're saved" {
  set_time_limit(120s)
  tab = open_five()
  tab.press_in("Eve", "enter")
  tab.type(css("dialog select"), each("Platform 2", "Platform 1"))
  tab.press_in("Save", "enter")
  expect tab.is_focused("Eve")
}

test "a pinned lifter's dialog changes only them, though a rematch would move others" {
  tab = open_five()
  tab.click("Pin Eve")
  tab.click("Eve")
  tab.type("Snatch opener", "60")
  tab.type("Clean and jerk opener", "99")
  tab.type(css("dialog select"), "Platform 1")
  tab.click("Save")
  expect lineup(tab, 1) == ["Eve", "Bea", "Dina"] and lineup(tab, 2) == ["Ana", "Cleo"]
  expect tab.texts(css("#platform-1 .lifter small"))
    == ["60 / 99 kg · Lee", "74 / 100 kg · Kim", "85 / 104 kg · Kim"]
  expect tab.attribute("Pin Eve", "aria-pressed") == "true"
  tab.click("Rematch")
  expect tab.has_text(css(".toast"), "Rematching moved") and lineup(tab, 1).has("Eve")
}

test "a bad opener can't be saved, and a form that's left is forgotten" {
  tab = open_five()
  tab.click("Eve")
  for typed in ["", "abc", "14", "301", "80.5"] {
    tab.type("Clean and jerk opener", typed)
    expect tab.is_disabled("Save") and tab.has_text(css("#outcome"), "from 15 to 300")
  }

  tab.click("Cancel")
  tab.click("Eve")
  expect tab.value("Clean and jerk opener") == "120"
  tab.click("Save")
  expect tab.count(css("dialog")) == 0 and tab.is_disabled("Undo")
}

test "during a swap, a name picks the partner" {
  tab = open_five()
  tab.click("Swap Cleo")
  tab.click("Bea")
  expect lineup(tab, 1) == ["Cleo", "Dina"] and tab.count(css("dialog")) == 0
}

test "the dialog closes if another tab takes its lifter away" {
  tab = open_five()
  tab.click("Eve")
  paste_list(open_tab("/"), "Zoe, 50, 60")
  expect tab.count(css("dialog")) == 0
}

test "no column of a warm-up is cut off" {
  tab = open_five()
  tab.click("Cleo")
  expect not tab.overflows_horizontally(css("dialog .snatch .lift-table"))
  tab.resize(390, 800)
  expect not tab.overflows_horizontally(css("dialog .snatch .lift-table"))
}
