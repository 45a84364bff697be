import test_tabs { BrowserTab, css, open_tab }
import ./helpers { save_settings, open_five, paste_list, platform_of }

with test_tabs

test "the headline and the ranking say what each lifter loses" {
  tab = open_five()
  expect tab.texts(css("h1")) == ["Cleo has it hardest, waiting on a bar shared with Ana"]
  expect tab.has_text(
    css(".summary"),
    "1m 58s by sharing platform 2, with 1m 50s of waiting and 2 extra plates",
  )
  expect tab.is_visible("Kim covers platforms 1 and 2. Every other coach stays on one.")
  expect tab.texts(css(".ranking .name")) == ["Cleo", "Eve", "Dina", "Bea", "Ana"]
  expect tab.texts(css(".ranking .amount")) == ["1m 58s", "1m 30s", "1m 10s", "16s", "10s"]

  // Eve loses 10 seconds to waiting and 80 to plates, on a scale of 118.
  expect tab.attribute(css(".ranking li:nth-child(2) .waiting"), "style")?.contains(" 8.47") == true
  expect tab.attribute(css(".ranking li:nth-child(2) .plates"), "style")?.contains(" 67.79") == true
}

test "an opener that's lighter than the bar is warned of, for as long as it is" {
  set_time_limit(120s)
  tab = open_tab("/")
  expect tab.count(css(".bar-warning")) == 0
  paste_list(tab, "Ana, Kim, 17, 22\nBea, Kim, 20, 26")
  warning =
    "Ana has an opener that’s lighter than the empty 20 kg bar, and would warm up above it. "
      + "The 15 kg bar is under “Timing and bar”."
  expect tab.texts(css(".lead .bar-warning")) == [warning]
  tab.reload()
  expect tab.texts(css(".lead .bar-warning")) == [warning]

  platform = platform_of(tab, "Ana")
  tab.click("Running order")
  tab.set_printing(true)
  expect tab.texts(css("#sheet-{platform} .bar-warning")) == [warning]
  tab.set_printing(false)

  save_settings(tab, bar: "15 kg (women’s)")
  expect tab.count(css(".bar-warning")) == 0
  tab.click("Undo")
  expect tab.texts(css(".bar-warning")) == [warning, warning]

  tab.click("Charts")
  tab.click("Ana")
  tab.type("Snatch opener", "20")
  tab.click("Save")
  expect tab.count(css(".bar-warning")) == 0
}

fn open_on_one_platform(text: Str) -> BrowserTab {
  tab = open_tab("/")
  paste_list(tab, text)
  tab.click("Coaches first")
  tab
}

test "the headline blames the lifter whose move would end the reloading" {
  tab = open_on_one_platform("Ana, Kim, 64, 81\nBea, Kim, 98, 114\nCleo, Kim, 74, 94")
  expect tab.texts(css("h1")) == ["Bea has it hardest, reloading a bar shared with Cleo"]
  summary = tab.texts(css(".summary"))[0]
  expect summary.starts_with("Bea loses 58s ")
  expect summary.ends_with(
    "The reloading is worst in the snatch, where the two open 24 kg apart and are called 5 min apart."
  )
}

test "the headline blames the lifter whose move would shorten the waiting most" {
  tab = open_on_one_platform("Ana, Kim, 73, 96\nBea, Kim, 69, 94\nCleo, Kim, 65, 87")
  expect tab.texts(css("h1")) == ["Ana has it hardest, waiting on a bar shared with Cleo"]
  summary = tab.texts(css(".summary"))[0]
  expect summary.starts_with("Ana loses 2m 34s ")
  expect summary.ends_with(
    "in the snatch, where the two open 8 kg apart and are called 6 min apart."
  )
}

test "of two whose moves would help as much, the headline blames the first by name" {
  tab = open_on_one_platform("Ana, Kim, 67, 83\nBea, Kim, 72, 94\nCleo, Kim, 66, 83")
  expect tab.has_text(css(".summary"), "Bea loses 2m 04s ")
  expect tab.texts(css("h1")) == ["Bea has it hardest, waiting on a bar shared with Ana"]
}
