import test_tabs { BrowserTab, css }
import ./helpers { five_lifters, lineup, open_five, paste_list }

with test_tabs

fn figures(tab: BrowserTab) -> List<Text> { tab.texts(css(".scoreboard dd")) }

test "a swap is compared with the kept plan, until it's kept or dropped" {
  tab = open_five()
  expect figures(tab) == ["1m 58s", "2m 56s", "32", "1"]
  tab.click("Swap Cleo")
  tab.click("Swap with Bea")
  tab.reload()
  expect figures(tab)
    == ["2m 14s ▲ from 1m 58s", "3m 14s ▲ from 2m 56s", "20 ▼ from 32", "2 ▲ from 1"]

  expect tab.texts(css(".scoreboard .better dt")) == ["Extra plates"]

  // Cleo now loses least, and had lost 118 seconds on a scale of 134.
  expect tab.attribute(css(".ranking li:last-child .kept"), "style")?.contains(" 88.05") == true
  tab.click("Back to the kept plan")
  expect lineup(tab, 1) == ["Bea", "Dina"]
  tab.click("Undo")
  tab.click("Keep this plan")
  expect figures(tab) == ["2m 14s", "3m 14s", "20", "2"]
}

test "a list with new openers is compared, and one with other lifters starts afresh" {
  tab = open_five()
  paste_list(tab, five_lifters.replace("95, 120", "80, 120"))
  expect tab.is_visible("Keep this plan")
  paste_list(tab, "Zoe, 50, 60")
  expect figures(tab) == ["0s", "0s", "0", "0"] and not tab.is_visible("Keep this plan")
}

test "a name in other capitals doesn't lose the kept plan" {
  set_time_limit(120s)
  tab = open_five()
  paste_list(tab, five_lifters.replace("Ana", "ana").replace("95, 120", "80, 120"))
  expect tab.is_visible("Back to the kept plan")
  tab.click("Back to the kept plan")
  expect figures(tab) == ["1m 58s", "2m 56s", "32", "1"]
  expect lineup(tab, 1) == ["Bea", "Dina"] and lineup(tab, 2) == ["ana", "Cleo", "Eve"]
}
