import test_tabs { css }
import ./helpers { open_five }

with test_tabs

test "a platform's running order has every lift, in order of time" {
  tab = open_five()
  tab.click("Running order")
  expect tab.texts(css("#sheet-1 .jerk td")).chunks(5).map(row => row.join(" ")) == [
    "10:22:00 Bea 50 2 –",
    "10:24:06 Dina 50 0 8s",
    "10:25:00 Bea 65 6 –",
    "10:27:14 Dina 70 6 –",
    "10:28:00 Bea 80 2 –",
    "10:30:14 Dina 80 0 8s",
    "10:31:00 Bea 87 4 –",
    "10:33:22 Dina 90 8 38s",
    "10:34:00 Bea 94 2 –",
    "10:37:00 Dina 98 6 –",
  ]
  expect tab.texts(css("#sheet-2 .jerk > p"))
    == ["Calls: Ana at 10:31, Cleo at 10:34 and Eve at 10:45."]
  tab.click("One platform fewer")
  expect tab.count(css("#sheet-1 .snatch tbody tr")) == 5 * 7
}
