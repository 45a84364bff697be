import random
import ./sample

const ana = Lifter { name: "Ana", coach: "Kim", snatch: 70, jerk: 90 }

fn lifters_in(text: Str) -> List<Lifter> {
  match parse(text) {
    :read(roster) => roster.lifters
    :refused(problems) => panic("refused: {problems[0]}")
  }
}

test "a line can be typed, or come from a spreadsheet" {
  text = each(
    "Ana, Kim, 70, 90",
    "Ana;Kim;70;90;;",
    "\nAna\tKim\t70 kg\t90KG\r\n\t\t\r\n",
    "Name, Coach, Snatch, C&J\nAna, Kim, 70, 90",
    "Club name, Athlete ID, Name, Coach, Snatch, CJ\nNorth, 12, Ana, Kim, 70, 90",
    "Lifters, Coaches, Snatch, CJ\nAna, Kim, 70, 90",
    "Lot\tCoach name\tAthlete\tClean & jerk\tSnatch\n4\tKim\tAna\t90\t70",
  )
  expect lifters_in(text) == [ana]
}

test "the coach may be left out" {
  expect lifters_in(each("Ana, 70, 90", "Ana,,70,90")) == [Lifter { ..ana, coach: "" }]
}

test "every bad line is reported" {
  text = "Ana, Kim, 70, 90\n\nBo, Kim, 70\n, Kim, 70, 90\nCy, Kim, 700, 90\nANA, Kim, 71, 91\nDi"
  expect parse(text) == :refused([
    "Line 3: Bo has no clean and jerk opener.",
    "Line 4: the lifter has no name.",
    "Line 5: Cy’s snatch should be whole kilos from 15 to 300, not “700”.",
    "Line 6: ANA is listed twice.",
    "Line 7: it should have a name, a coach and two openers.",
  ])
}

test "a number that could be misread is refused" {
  line = each("Ana, Kim, 63, 70, 90", "Ana, Kim, 70.5, 90", "Ana, Kim, 14, 90", "Ana, 63, 70, 90")
  expect parse(line) is :refused(_)
}

expect parse(" \n") == :refused(["A session has 1 to 40 lifters, and this has 0."])
expect parse("Name,Snatch,CJ\nName,CJ,Snatch\nAna,70,90") is :refused(_)

test "shuffling the lines changes nothing" (seed: u32) {
  var lines = "Name, Coach, Snatch, C&J\n{sample.text}".lines().map(line => Text(line))
  var generator = random.new(seed)
  generator.shuffle(edit lines)
  expect parse(lines.join("\n")) == :read(sample.roster())
}

test "what's written reads back" {
  name = each("Ana", "Silva, Ana", `Ana "Tiny" Silva`, "Ana; jr", "李娜")
  coach = each("", "Kim", "Lee, Kim")
  roster = Roster.from([Lifter { ..ana, name, coach }]) else panic("it's valid")
  expect parse(write(roster)) == :read(roster)
}

test "no text makes it panic" (text: Text) { _ = parse(text) }
