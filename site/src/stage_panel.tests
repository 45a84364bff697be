import test_tabs { css }
import ./helpers { attempts, lineup, open_three, outs }

with test_tabs

test "the stage lists the snatches in order, and how far out each opener is" {
  tab = open_three()
  expect attempts(tab) == [
    "Ana 1 at 70 (10:00)", "Bea 1 at 70 (10:01)", "Ana 2 at 72 (10:02)", "Bea 2 at 72 (10:03)",
    "Cleo 1 at 73 (10:04)", "Ana 3 at 74 (10:05)", "Bea 3 at 74 (10:06)", "Cleo 2 at 75 (10:07)",
    "Cleo 3 at 77 (10:09)",
  ]
  expect outs(tab) == ["Ana 0", "Bea 1", "Cleo 4"]

  rows = tab.texts(css(".call-table td")).chunks(6)
  tab.click("Charts")
  for row in rows {
    expect lineup(tab, row[2].to_int() else panic("it's a number")) == [row[1]]
  }
}
