import random
import test_tabs { css, open_tab }
import ./helpers { open_five, open_plan, open_three, outs, paste_list, roster_of, warm_ups }
import ./plan { Plan, Room }
import ./plates { Bar }

with test_tabs

test "a platform's running order has every lift, in order of time" {
  tab = open_five()
  tab.click("Running order")
  expect tab.texts(css("#sheet-1 .jerk td")).chunks(6).map(row => row.join(" ")) == [
    "10:22:00 Bea 50 2 – –",
    "10:24:06 Dina 50 0 8s –",
    "10:25:00 Bea 65 6 – –",
    "10:27:14 Dina 70 6 – –",
    "10:28:00 Bea 80 2 – –",
    "10:30:14 Dina 80 0 8s –",
    "10:31:00 Bea 87 4 – 5",
    "10:33:22 Dina 90 8 38s 6",
    "10:34:00 Bea 94 2 – 3",
    "10:37:00 Dina 98 6 – 3",
  ]
  expect tab.texts(css("#sheet-2 .jerk > p"))
    == ["Calls: Ana at 10:31, Cleo at 10:34 and Eve at 10:45."]
  tab.click("One platform fewer")
  expect tab.count(css("#sheet-1 .snatch tbody tr")) == 5 * 7
}

test "a sheet says how many attempts out each warm-up is, once the half has begun" {
  tab = open_three()
  tab.click("Running order")
  (snatches, jerks) = (warm_ups(tab, "Cleo", :snatch), warm_ups(tab, "Cleo", :jerk))
  expect snatches.map(row => row[5]) == ["–", "–", "–", "–", "–", "–", "3"]
  expect snatches[6][0] == "10:01:00" and snatches[6][2] == "69"
  expect jerks.map(row => row[5]) == ["–", "–", "–", "–", "2"]
  expect jerks[4][0] == "10:25:00" and jerks[4][2] == "89"
}

test "in the sample, Ren Sato counts down from 24 attempts out" {
  tab = open_tab("/")
  tab.click("Stage")
  expect outs(tab).has("Ren Sato 24")
  tab.click("Running order")
  expect warm_ups(tab, "Ren Sato", :snatch).map(row => row[5])
    == ["22", "19", "15", "12", "9", "6", "3"]
}

test "a lifter rests between her last snatch and her first clean and jerk warm-up" {
  tab = open_tab("/")
  paste_list(tab, "Ana, Kim, 70, 90")
  tab.click("Running order")

  // Her last snatch ends at 10:05.
  expect tab.texts(css(".running-order .jerk td")).chunks(6).map(row => row[0])
    == ["10:08:00", "10:11:00", "10:14:00", "10:17:00", "10:20:00"]
  expect tab.texts(css(".running-order .jerk > p")) == ["Calls: Ana at 10:23."]
  expect tab.has_text(css("#timing"), "at about 10:23. The break has to stretch to 18 min")
}

test "the page and each sheet warn of just those who'd warm up above an opener" (seed: u16) {
  set_time_limit(5m)
  var generator = random.new(seed)
  names: List<Text> = ["Ana", "Bea", "Cleo"]
  lines = names.map(name => "{name}, {generator.between(15, 28)}, {generator.between(15, 28)}")
  room = Room { platforms: 2, bar: if seed % 4 == 3 { Bar.women } else { Bar.men } }
  drawn = Plan(roster_of(lines.join("\n")), room).with_platforms(names.map(_ => generator.below(2)))
  tab = open_plan(drawn)
  tab.click("Running order")

  var everyone = Set<Text>()
  for sheet in ["#sheet-1", "#sheet-2"] {
    var overloaded = Set<Text>()
    for half in Half.all {
      for row in tab.texts(css("{sheet} .{half.name} td")).chunks(6) {
        lifter = names.find(row[1]) else panic("it's a name")
        kilos = row[2].to_int() else panic("it's a weight")
        if kilos <= drawn.lifter(lifter).opener(half) { continue }
        _ = overloaded.add(row[1])
        _ = everyone.add(row[1])
      }
    }

    warnings = tab.texts(css("{sheet} .bar-warning"))
    expect warnings.size == min(overloaded.size, 1)
    expect names.all(name => warnings.join("").contains(name) == overloaded.has(name))
  }

  headline = tab.texts(css(".lead .bar-warning"))
  expect headline.size == min(everyone.size, 1)
  expect names.all(name => headline.join("").contains(name) == everyone.has(name))
}
