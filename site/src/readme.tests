// Follows "Trying it" in README.md, taking the list and the answers from its text.
import test_tabs { BrowserTab, css, open_tab }
import ./helpers { lineup }

const readme: Str = embed "../../README.md"

// The section's paragraphs that begin with this mark, without it.
fn set_off_by(mark: Str) -> List<Text> {
  from_there = readme.cut_text("## Trying it").1 else panic("the README has that section")
  paragraphs = from_there.cut_text("\n## ").0.split_text("\n\n").list()
  paragraphs.filter_map(it => it.strip_prefix(mark)?.replace("\n{mark}", "\n"))
}

fn describe(tab: BrowserTab, platform: Int) -> Text {
  (names, losses) = (lineup(tab, platform), tab.texts(css("#platform-{platform} .lost")))
  lifters = List.filled_by(names.size, i => "{names[i]} ({losses[i]})")
  "Platform {platform}: {lifters.join(", ")}"
}

test "the README's example runs as it's shown" with test_tabs {
  set_time_limit(120s)
  [list, platforms] = set_off_by("    ") else panic("it shows a list and the platforms")
  tab = open_tab("/")
  tab.click("Paste your lifters")
  tab.paste(css("textarea"), list)
  tab.click("Share out the platforms")
  expect tab.is_visible("4 platforms")
  for _ in 0..2 { tab.click("One platform fewer") }
  expect tab.texts(css("h1")) == set_off_by("> ")
  expect tab.count(css(".platform")) == 2
  expect [1, 2].map(it => describe(tab, it)).join("\n") == platforms
}
