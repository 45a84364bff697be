import test_tabs { BrowserTab, css, open_tab, wait }
import ./helpers { lineup, move_to, open_five, paste_list, platform_of, three_lifters }

with test_tabs

test "a swap shows what each choice would do, and then does it" {
  tab = open_five()
  tab.click("Swap Cleo")
  expect tab.count(css("#platform-2 .preview")) == 0
  expect tab.texts(css("#platform-1 .preview"))[0] == "Worst loss rises to 2m 14s"
  tab.click("Swap with Bea")
  expect lineup(tab, 1) == ["Cleo", "Dina"] and lineup(tab, 2) == ["Ana", "Bea", "Eve"]
  expect tab.texts(css(".lifter.hardest .lost")) == ["2m 14s"]
  expect tab.count(css(".preview, .swap-prompt")) == 0 and tab.is_focused("Swap Cleo")

  // Bea has gone from under the pointer, so she's no longer picked out.
  expect tab.count(css("#platform-2 .dimmed")) == 0
}

fn preview_for(tab: BrowserTab, name: Str) -> Text {
  card = css("#platform-{platform_of(tab, name)} .lifter :is(.name, .preview)")
  shown = tab.texts(card).chunks(2).first_where(it => it[0] == name) else panic("they have a card")
  shown[1]
}

test "a swap's choices say when the worst loss would stay or fall" {
  set_time_limit(120s)
  tab = open_tab("/")
  paste_list(tab, three_lifters)
  tab.click("Swap Cleo")
  for name in ["Ana", "Bea"] { expect preview_for(tab, name) == "Worst loss stays 0s" }
  tab.click("Cancel the swap")
  move_to(tab, "Ana", platform_of(tab, "Bea"))
  expect tab.texts(css(".ranking .hardest :is(.name, .amount)")) == ["Bea", "1m 10s"]
  tab.click("Swap Cleo")
  expect preview_for(tab, "Ana") == "Worst loss falls to 1m 02s"
  expect preview_for(tab, "Bea") == "Worst loss falls to 46s"
}

test "a swap that's interrupted is called off" {
  set_time_limit(120s)
  tab = open_five()
  tab.click("Swap Cleo")
  expect tab.has_text(css(".swap-prompt"), "swap with Cleo")
  match each(0..4) {
    0 => tab.press("escape")
    1 => tab.click("Cancel the swap")
    2 => tab.click("Swap Cleo")
    else => tab.click("Pin Ana")
  }

  expect tab.count(css(".swap-prompt")) == 0
  tab.click("Swap Bea")
  expect lineup(tab, 1) == ["Bea", "Dina"]
}

test "Undo and Redo call a swap off, unless there's nothing for them to do" {
  set_time_limit(120s)
  tab = open_five()
  tab.click("Pin Ana")
  for keys in ["ctrl+z", "ctrl+shift+z"] {
    tab.click("Swap Cleo")
    tab.press(keys)
    expect tab.count(css(".swap-prompt")) == 0
    tab.click("Swap Cleo")
    tab.press(keys)
    tab.click("Cancel the swap")
  }
}

test "picking a lifter on the same platform starts the swap over" {
  tab = open_five()
  tab.click("Swap Ana")
  tab.click("Swap Cleo")
  tab.click("Swap with Bea")
  expect lineup(tab, 1) == ["Cleo", "Dina"]
}

test "a swap ends if another tab takes its lifter away" {
  tab = open_five()
  tab.click("Swap Eve")
  paste_list(open_tab("/"), "Zoe, 50, 60")
  expect tab.texts(css(".lifter .name")) == ["Zoe"] and tab.count(css(".swap-prompt")) == 0
  expect tab.is_visible("Nobody is on this platform.")
}

test "a lifter can be dragged to another platform" {
  tab = open_five()
  tab.resize(1360, 1600)
  tab.drag(css("#platform-2 .lost", text: "1m 30s"), css("#platform-1 .lost", text: "16s"))
  wait(1s)
  expect lineup(tab, 1) == ["Bea", "Dina", "Eve"] and lineup(tab, 2) == ["Ana", "Cleo"]
  expect tab.texts(css(".lost")) == ["16s", "1m 34s", "50s", "8s", "1m 48s"]
}

test "pointing at a lifter dims the others on their platform" {
  tab = open_five()
  tab.hover(css(".lifter .name", text: "Ana"))
  expect tab.texts(css(".snatch .dimmed .lane-name"))
    == ["Cleo, 78 kg at 10:06", "Eve, 95 kg at 10:16"]
}
