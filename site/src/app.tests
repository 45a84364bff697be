import test_tabs { css, open_tab }

with test_tabs

test "the page opens on a sample that's already matched" {
  tab = open_tab("/")
  expect tab.texts(css("h1"))[0].contains("has it hardest")
  expect tab.count(css(".ranking li")) == 14
  expect tab.has_text(css("#timing"), "at about 10:56, after a 10m break.")
  expect tab.texts(css(".ranking .hardest .amount")) == ["2m 06s"]
}
