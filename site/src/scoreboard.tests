import test_tabs { BrowserTab, css, open_tab }
import ./helpers {
  save_settings, five_lifters, is_kept, lineup, move_to, open_five, paste_list, platform_of,
  settings, three_lifters,
}

with test_tabs

fn figures(tab: BrowserTab) -> List<Text> { tab.texts(css(".scoreboard dd")) }

test "a swap is compared with the kept plan, until it's kept or dropped" {
  tab = open_five()
  expect figures(tab) == ["1m 58s", "2m 56s", "32", "1"]
  tab.click("Swap Cleo")
  tab.click("Swap with Bea")
  tab.reload()
  expect figures(tab)
    == ["2m 14s ▲ from 1m 58s", "3m 14s ▲ from 2m 56s", "20 ▼ from 32", "2 ▲ from 1"]

  expect tab.texts(css(".scoreboard .better dt")) == ["Extra plates"]

  // Cleo now loses least, and had lost 118 seconds on a scale of 134.
  expect tab.attribute(css(".ranking li:last-child .kept"), "style")?.contains(" 88.05") == true
  tab.click("Back to the kept plan")
  expect lineup(tab, 1) == ["Bea", "Dina"]
  tab.click("Undo")
  tab.click("Keep this plan")
  expect figures(tab) == ["2m 14s", "3m 14s", "20", "2"]
}

test "a list with new openers is compared, and one with other lifters starts afresh" {
  tab = open_five()
  paste_list(tab, five_lifters.replace("95, 120", "80, 120"))
  expect tab.is_visible("Keep this plan")
  paste_list(tab, "Zoe, 50, 60")
  expect figures(tab) == ["0s", "0s", "0", "0"] and not tab.is_visible("Keep this plan")
}

test "a name in other capitals doesn't lose the kept plan" {
  set_time_limit(120s)
  tab = open_five()
  paste_list(tab, five_lifters.replace("Ana", "ana").replace("95, 120", "80, 120"))
  expect tab.is_visible("Back to the kept plan")
  tab.click("Back to the kept plan")
  expect figures(tab) == ["1m 58s", "2m 56s", "32", "1"]
  expect lineup(tab, 1) == ["Bea", "Dina"] and lineup(tab, 2) == ["ana", "Cleo", "Eve"]
}

fn open_with_ana_beside_bea() -> BrowserTab {
  tab = open_tab("/")
  paste_list(tab, three_lifters)
  move_to(tab, "Ana", platform_of(tab, "Bea"))
  tab
}

const afternoon: List<Text> = ["14:00", "70", "women"]

fn save_the_afternoon(tab: BrowserTab) {
  save_settings(tab, first_call: "14:00", pace: "70", bar: "15 kg (women’s)")
}

test "going back leaves the first call, the pace and the bar alone" {
  set_time_limit(120s)
  tab = open_with_ana_beside_bea()
  save_the_afternoon(tab)
  expect figures(tab)[0] == "16s ▲ from 0s"
  tab.click("Back to the kept plan")
  for _ in 0..2 {
    expect [1, 2, 3, 4].map(it => lineup(tab, it).size).sorted() == [0, 1, 1, 1]
    expect tab.has_text(css("#timing"), "starts at 14:00, and the clean and jerk at about 14:26")
    expect settings(tab) == afternoon
    tab.reload()
  }
}

test "new settings are no difference between the plans, with or without a record" {
  set_time_limit(120s)
  tab = open_with_ana_beside_bea()
  tab.click("Keep this plan")
  expect figures(tab)[0] == "1m 10s"
  save_the_afternoon(tab)
  expect figures(tab)[0] == "16s" and is_kept(tab)
  tab.click("Undo")
  expect figures(tab)[0] == "1m 10s" and is_kept(tab)
  expect settings(tab) == ["10:00", "60", "men"]

  tab.click("Stage")
  tab.click("No lift for Bea")
  save_settings(tab, pace: "70")
  expect is_kept(tab)
  tab.click("Charts")
  empty = [1, 2, 3, 4].first_where(it => lineup(tab, it).is_empty()) else panic("two are empty")
  move_to(tab, "Ana", empty)
  tab.click("Back to the kept plan")
  expect platform_of(tab, "Ana") == platform_of(tab, "Bea")
  expect settings(tab) == ["10:00", "70", "men"]
  tab.click("Stage")
  expect tab.has_text(css("#latest"), "no lift for Bea at 70 kg")
}

test "going back still restores the number of platforms and whom to favor" {
  set_time_limit(120s)
  tab = open_five()
  tab.click("One platform more")
  save_the_afternoon(tab)
  tab.click("Coaches first")
  tab.click("Back to the kept plan")
  expect tab.count(css(".platform")) == 2 and tab.attribute("Balanced", "aria-pressed") == "true"
  expect settings(tab) == afternoon
}
