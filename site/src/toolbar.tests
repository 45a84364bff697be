import test_tabs { css, open_tab }
import ./helpers { lineup, open_five, paste_list, three_lifters }

with test_tabs

test "putting coaches first rematches, and can be undone and redone" {
  tab = open_five()
  expect tab.is_disabled("Undo")
  tab.click("Coaches first")
  expect [lineup(tab, 1), lineup(tab, 2)].sorted() == [["Ana", "Bea", "Dina"], ["Cleo", "Eve"]]
  tab.press("ctrl+z")
  expect lineup(tab, 1) == ["Bea", "Dina"]
  expect tab.attribute("Balanced", "aria-pressed") == "true"
  tab.click("Redo")
  expect tab.texts(css(".ranking .hardest .amount")) == ["3m 08s"]
}

test "rematching leaves pinned lifters alone" {
  tab = open_five()
  tab.click("Pin Ana")
  tab.click("Pin Bea")
  tab.click("Coaches first")
  tab.click("Rematch")
  expect tab.is_visible("The search found nothing fairer, so nobody moved.")
  expect lineup(tab, 1) == ["Bea", "Cleo", "Eve"]
  tab.click("Pin Ana")
  tab.click("Rematch")
  expect tab.is_visible("Rematching moved 4 lifters.")
  expect lineup(tab, 1) == ["Ana", "Bea", "Dina"]
}

test "pins hold when platforms come and go, and a coach's lifters gather around them" {
  tab = open_five()
  tab.click("Pin Ana")
  for label in ["Coaches first", "One platform more", "One platform fewer"] {
    tab.click(label)
    expect lineup(tab, 1) == ["Cleo", "Eve"] and lineup(tab, 2) == ["Ana", "Bea", "Dina"]
    expect tab.attribute("Pin Ana", "aria-pressed") == "true"
  }
}

test "a platform can go only if nobody is pinned to it" {
  tab = open_five()
  tab.click("Pin Eve")
  tab.click("One platform fewer")
  expect tab.has_text(css(".toast"), "Unpin") and tab.count(css(".platform")) == 2
  tab.click("Pin Eve")
  tab.click("One platform fewer")
  expect lineup(tab, 1) == ["Ana", "Bea", "Cleo", "Dina", "Eve"]
  expect tab.texts(css(".ranking .hardest .amount")) == ["7m 26s"]
  expect tab.is_disabled("One platform fewer")
  tab.click("One platform more")
  expect tab.texts(css(".ranking .hardest .amount")) == ["1m 40s"]
}

test "there can be ten platforms, and the keys undo and redo the last" {
  set_time_limit(120s)
  tab = open_tab("/")
  paste_list(tab, three_lifters)
  for _ in 0..6 { tab.click("One platform more") }
  expect tab.is_visible("3 lifters, 10 platforms") and tab.is_disabled("One platform more")
  tab.press("ctrl+z")
  expect tab.is_visible("3 lifters, 9 platforms")
  tab.press("ctrl+shift+z")
  expect tab.is_visible("3 lifters, 10 platforms")
}

test "two tabs share one plan, and neither can undo the other's work" {
  first = open_five()
  second = open_tab("/")
  first.click("Pin Ana")
  second.click("Pin Eve")
  for tab in [first, second] { expect tab.count(css(".lifter [aria-pressed=true]")) == 2 }

  expect first.is_disabled("Undo") and second.is_enabled("Undo")
}
