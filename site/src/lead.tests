import test_tabs { css, open_tab }
import ./helpers { lineup, open_five, paste_list }

with test_tabs

test "the headline and the ranking say what each lifter loses" {
  tab = open_five()
  expect tab.texts(css("h1")) == ["Cleo has it hardest, waiting on a bar shared with Ana"]
  expect tab.has_text(
    css(".summary"),
    "1m 58s by sharing platform 2, with 1m 50s of waiting and 2 extra plates",
  )
  expect tab.is_visible("Kim covers platforms 1 and 2. Every other coach stays on one.")
  expect tab.texts(css(".ranking .name")) == ["Cleo", "Eve", "Dina", "Bea", "Ana"]
  expect tab.texts(css(".ranking .amount")) == ["1m 58s", "1m 30s", "1m 10s", "16s", "10s"]

  // Eve loses 10 seconds to waiting and 80 to plates, on a scale of 118.
  expect tab.attribute(css(".ranking li:nth-child(2) .waiting"), "style")?.contains(" 8.47") == true
  expect tab.attribute(css(".ranking li:nth-child(2) .plates"), "style")?.contains(" 67.79") == true
}

test "an opener that's lighter than the bar is warned of, for as long as it is" {
  set_time_limit(120s)
  tab = open_tab("/")
  expect tab.count(css(".bar-warning")) == 0
  paste_list(tab, "Ana, Kim, 17, 22\nBea, Kim, 20, 26")
  warning =
    "Ana has an opener that’s lighter than the empty 20 kg bar, and would warm up above it. "
      + "The 15 kg bar is under “Timing and bar”."
  expect tab.texts(css(".lead .bar-warning")) == [warning]
  tab.reload()
  expect tab.texts(css(".lead .bar-warning")) == [warning]

  platform = [1, 2, 3, 4].first_where(it => lineup(tab, it).has("Ana")) else panic("she has one")
  tab.click("Running order")
  tab.set_printing(true)
  expect tab.texts(css("#sheet-{platform} .bar-warning")) == [warning]
  tab.set_printing(false)

  tab.click("Timing and bar")
  tab.type(css("dialog select"), "15 kg (women’s)")
  tab.click("Save")
  expect tab.count(css(".bar-warning")) == 0
  tab.click("Undo")
  expect tab.texts(css(".bar-warning")) == [warning, warning]

  tab.click("Charts")
  tab.click("Ana")
  tab.type("Snatch opener", "20")
  tab.click("Save")
  expect tab.count(css(".bar-warning")) == 0
}
