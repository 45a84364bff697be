import test_tabs { css }
import ./helpers { open_five }

with test_tabs

test "the headline and the ranking say what each lifter loses" {
  tab = open_five()
  expect tab.texts(css("h1")) == ["Cleo has it hardest, waiting on a bar shared with Ana"]
  expect tab.has_text(
    css(".summary"),
    "1m 58s by sharing platform 2, with 1m 50s of waiting and 2 extra plates",
  )
  expect tab.is_visible("Kim covers platforms 1 and 2. Every other coach stays on one.")
  expect tab.texts(css(".ranking .name")) == ["Cleo", "Eve", "Dina", "Bea", "Ana"]
  expect tab.texts(css(".ranking .amount")) == ["1m 58s", "1m 30s", "1m 10s", "16s", "10s"]

  // Eve loses 10 seconds to waiting and 80 to plates, on a scale of 118.
  expect tab.attribute(css(".ranking li:nth-child(2) .waiting"), "style")?.contains(" 8.47") == true
  expect tab.attribute(css(".ranking li:nth-child(2) .plates"), "style")?.contains(" 67.79") == true
}
