import random
import unicode
import ./helpers { ana, lifters_in, sheet }
import ./sample

test "a line can be typed, or come from a spreadsheet" {
  text = each(
    "Ana, Kim, 70, 90",
    "Ana;Kim;70;90;;",
    "\nAna\tKim\t70 kg\t90KG\r\n\t\t\r\n",
    "Name, Coach, Snatch, C&J\nAna, Kim, 70, 90",
    "Club name, Athlete ID, Name, Coach, Snatch, CJ\nNorth, 12, Ana, Kim, 70, 90",
    "Lifters, Coaches, Snatch, CJ\nAna, Kim, 70, 90",
    "Lot\tCoach name\tAthlete\tClean & jerk\tSnatch\n4\tKim\tAna\t90\t70",
  )
  expect lifters_in(text) == [ana]
}

test "a line typed below a spreadsheet is refused if it could be read two ways" {
  expect parse("Lot\tName\tSnatch\tC&J\n4\tAna\t70\t90\nBea, Kim, 74, 100") == :refused([
    "Line 3: it may not follow the headings. Leave it out, and add it later with “Edit the lifters”.",
  ])
}

test "whatever the spreadsheet's columns, a typed line is read as it's meant or refused" (
  seed: u32,
) {
  var generator = random.new(seed)
  others: List<(Str, Str)> = [
    ("Coach", "Kim"), ("Lot", "4"), ("Bodyweight", "63"), ("Club", "North"),
  ]
  var columns: List<(Str, Str)> = [("Name", "Ana"), ("Snatch", "70"), ("C&J", "90")]
  columns.extend(generator.sample(others, seed % 3))
  generator.shuffle(edit columns)
  pasted = sheet(columns).replace("\t", if seed % 2 == 0 { "\t" } else { ";" })
  for (line, coach) in [("Bea, Lee, 74, 100", "Lee"), ("Bea, 74, 100", "")] {
    if parse("{pasted}\n{line}") is :read(roster) {
      expect roster.lifters.has(Lifter { name: "Bea", coach, snatch: 74, jerk: 100 })
    }
  }
}

test "typed and pasted lines can be mixed, where there's one way to read them" {
  text = each(
    "Name\tCoach\tSnatch\tC&J\tClub\nAna, Kim, 70, 90",
    "Lot\tName\tCoach\tC&J\tSnatch\n4, Ana, Kim, 90, 70",
    "Coach, Name, C&J, Snatch\nKim\tAna\t90\t70",
    "Coach, Name, C&J, Snatch\nKim, Ana, 90, 70",
  )
  expect lifters_in(text) == [ana]
}

test "the coach may be left out" {
  expect lifters_in(each("Ana, 70, 90", "Ana,,70,90")) == [Lifter { ..ana, coach: "" }]
}

test "a coach's cell is a name unless it has no letter or digit, or is a word for nobody" (
  seed: u32,
) {
  var generator = random.new(seed), marks = ""
  for _ in 0..=generator.below(3) {
    marks.add(["-", "–", "—", "?", ".", "/", "_", "…", "×", "’", "🤷", "( )"][generator.below(12)])
  }

  nobody: List<Text> = [marks, "n/a", "none", "no coach", "unattached", "tba", "tbc", "tbd"]
  for word in nobody {
    var cell = ""
    for letter in word.chars {
      cell.push_char(if generator.below(2) == 0 { unicode.upper_char(letter) } else { letter })
    }

    expect lifters_in("Ana, {cell}, 70, 90") == [Lifter { ..ana, coach: "" }]

    more = ["a", "É", "李", "Ж", "#2", "#٢"][generator.below(6)]
    for coach in ["{cell}{more}", "{more} {cell}"] {
      expect lifters_in("Ana, {coach}, 70, 90") == [Lifter { ..ana, coach }]
    }
  }
}

expect lifters_in("Eve, Na, 70, 90")[0].coach == "Na"
expect lifters_in("Coach\tName\tSnatch\tC&J\n No\u{a0} coach\tAna\t70\t90")[0].coach == ""

test "a stray space doesn't make a second lifter, or a second coach" {
  expect parse("Ana Costa, 70, 90\nAna  Costa, 70, 90")
    == :refused(["Line 2: Ana Costa is listed twice."])
  expect parse("Ana, Kim Park, 70, 90\nBea, Kim\u{a0}Park, 74, 100") is :read(roster)
    and roster.teams().size == 1
}

test "a phone's apostrophe doesn't make a second coach, or a second lifter" {
  expect parse("Ana, Pat O'Neil, 70, 90\nBea, Pat O’Neil, 74, 100") is :read(roster)
    and roster.teams().size == 1
  expect parse("Jo O'Neil, Kim, 70, 90\nJo O’Neil, Kim, 74, 100")
    == :refused(["Line 2: Jo O’Neil is listed twice."])
}

test "what can't be seen on the page doesn't change what's read" (seed: u32) {
  var generator = random.new(seed), text = ""
  spaces = [" ", "  ", "\u{a0}", "\u{202f}", "\u{3000}", " \u{200b} "]
  unseen = ["\u{ad}", "\u{200b}", "\u{200e}", "\u{202c}", "\u{2060}", "\u{feff}"]
  for letter in "Full name, Coach, Snatch opener, C & J\n{sample.text}".chars {
    if letter == ' ' { text.add(spaces[generator.below(6)]) } else { text.push_char(letter) }
    if generator.below(40) == 0 { text.add(unseen[generator.below(6)]) }
  }

  expect parse(text) == :read(sample.roster())
}

test "a mark that changes how a name's letters look is kept" {
  name = each("علی\u{200c}رضا", "葛\u{e0100}西")
  expect lifters_in("{name}, 70, 90")[0].name == name
}

test "every bad line is reported" {
  text = "Ana, Kim, 70, 90\n\nBo, Kim, 70\n, Kim, 70, 90\nCy, Kim, 700, 90\nANA, Kim, 71, 91\nDi"
  expect parse(text) == :refused([
    "Line 3: Bo has no clean and jerk opener.",
    "Line 4: the lifter has no name.",
    "Line 5: Cy’s snatch should be whole kilos from 15 to 300, not “700”.",
    "Line 6: ANA is listed twice.",
    "Line 7: it should have a name, a coach and two openers.",
  ])
}

test "a list that's too long is refused for that, once its lines are all good" {
  text = List.filled_by(41, i => "Lifter {i + 1}, 70, 90").join("\n")
  expect parse(text) == :refused(["A session has 1 to 40 lifters, and this has 41."])
  expect parse("{text}\nZoe, Kim, 70") == :refused(["Line 42: Zoe has no clean and jerk opener."])
}

test "while the headings are unclear, no other line is reported" {
  expect parse("Bo\nName, Snatch PB, C&J PB\nCy")
    == :refused(["Line 2: no heading gives the snatch opener."])
}

test "a semicolon among commas is named as the reason" {
  line = each(
    "Ana, Kim; Lee, 70, 90",
    "Ana,Kim;Lee;Max;Pat,70,90",
    "Ana; jr, 70, 90",
    "Ana, Kim, 70; 90",
    "Ana; Kim; 70, 90",
    "Ana, Kim, 70, 90;",
    "Name, Club; team, Snatch, C&J",
  )
  expect parse(line) == :refused([
    "Line 1: it has a semicolon among its commas. "
      + "If that’s part of a cell, put the cell in double quotes. Otherwise make it a comma.",
  ])
}

test "a semicolon isn't blamed where it's quoted, or where it parts the cells" {
  expect lifters_in(`Ana, "Kim; Lee", 70, 90`) == [Lifter { ..ana, coach: "Kim; Lee" }]
  expect lifters_in("Silva, Ana;Kim;70;90") == [Lifter { ..ana, name: "Silva, Ana" }]
  expect lifters_in("Silva, Ana\tKim; Lee\t70\t90")[0].coach == "Kim; Lee"
  expect parse(`Ana, "Kim; Lee", 70`) == :refused(["Line 1: Ana has no clean and jerk opener."])
  expect parse("Silva, Ana;Park, Kim;70,5;90,5")
    == :refused(["Line 1: Silva, Ana’s snatch should be whole kilos from 15 to 300, not “70,5”."])
  expect parse("Silva, Ana;Kim;;")
    == :refused(["Line 1: it should have a name, a coach and two openers."])
}

test "a line break in a quoted cell is named as the reason, and later lines keep their numbers" {
  expect parse("Ana, \"Kim\nPark\", 70, 90\nBo, Kim, 70") == :refused([
    "Line 1: a quoted cell has a line break in it. Take the break out, so that the row is on one line.",
    "Line 3: Bo has no clean and jerk opener.",
  ])
}

test "a line break is the one problem, whichever cell of a sheet it's in" {
  var rows: List<List<Text>> = [
    ["Name", "Coach", "Snatch", "C&J", "Notes"],
    ["Ana", "Kim", "70", "90", "late"],
  ]
  (row, column, separator) = (each(0..2), each(0..5), each(", ", ";", "\t"))
  cell = copy rows[row][column]
  rows[row][column] = `"` + each("{cell}\n", "\r\n{cell}", "{cell}\n\n\"\"new\"\"") + `"`
  expect parse(rows.map(cells => cells.join(separator)).join("\n"))
    == :refused(["Line {row + 1}: {line_break}"])
}

test "quotes that open no cell, or are never closed, aren't taken for a line break" {
  expect lifters_in("Ana 5\", 70, 90\nBea 6\", 74, 100").map(it => it.name) == [`Ana 5"`, `Bea 6"`]
  expect parse("Ana, \"Kim, 70, 90\nBea, \"Lee\", 74, 100")
    == :refused(["Line 1: it should have a name, a coach and two openers."])
}

test "a number that could be misread is refused" {
  line = each("Ana, Kim, 63, 70, 90", "Ana, Kim, 70.5, 90", "Ana, Kim, 14, 90", "Ana, 63, 70, 90")
  expect parse(line) is :refused(_)
}

test "a coach or a name that's a number is refused, and the message says which" {
  (line, reason) = each(
    ("Ana, 63.5, 70, 90", "Ana’s coach is a number."),
    ("Ana, 70.0, 90, 160", "Ana’s coach is a number."),
    ("Ana\t63,5\t70\t90", "Ana’s coach is a number."),
    ("1, Ana, 70, 90", "the lifter’s name is a number."),
    ("1, 70, 90", "the lifter’s name is a number."),
  )
  expect parse(line) == :refused(["Line 1: {reason}"])
}

expect parse("Ana, 70.5, 90")
  == :refused(["Line 1: Ana’s snatch should be whole kilos from 15 to 300, not “70.5”."])

test "no way of writing a number makes it a person, but one more letter does" (seed: u32) {
  var generator = random.new(seed)
  digits = ["0", "7", "63", "007", "9".repeat(30), "٦٣", "６３"][generator.below(7)]
  point = if generator.below(2) == 0 { "." } else { "," }
  number = ["", "+", "-", "−", "+ "][generator.below(5)]
    + [digits, "{digits}{point}5", "{digits}{point}", "{point}{digits}"][generator.below(4)]
    + ["", "kg", " kg", " KG"][generator.below(4)]
  (heads, line) = each(
    ("", "NAME\tCOACH\t70\t90"),
    ("", "NAME;COACH;70;90"),
    ("", `"NAME", "COACH", 70, 90`),
    ("Snatch\tC&J\tCoach\tName", "70\t90\tCOACH\tNAME"),
  )
  text = "{heads}\n{line}"
  expect parse(text.replace("NAME", number).replace("COACH", "Kim"))
    == :refused(["Line 2: the lifter’s name is a number."])
  expect parse(text.replace("NAME", "Ana").replace("COACH", number))
    == :refused(["Line 2: Ana’s coach is a number."])

  person = if seed % 2 == 0 { "{number}b" } else { "B {number}" }
  expect lifters_in(text.replace("NAME", person).replace("COACH", person))
    == [Lifter { ..ana, name: person, coach: person }]
}

test "a name may have a number in it, and a sheet may have columns of numbers" {
  expect lifters_in("Lifter 1, Team 64, 70, 90")
    == [Lifter { ..ana, name: "Lifter 1", coach: "Team 64" }]
  expect lifters_in("Lot, Name, Bodyweight, Snatch, C&J\n1, Ana, 63.5, 70, 90")
    == [Lifter { ..ana, coach: "" }]
}

expect parse(" \n") == :refused(["A session has 1 to 40 lifters, and this has 0."])
expect parse("Name,Snatch,CJ\nName,CJ,Snatch\nAna,70,90") is :refused(_)

test "shuffling the lines changes nothing" (seed: u32) {
  var lines = "Name, Coach, Snatch, C&J\n{sample.text}".lines().map(line => Text(line))
  var generator = random.new(seed)
  generator.shuffle(edit lines)
  expect parse(lines.join("\n")) == :read(sample.roster())
}

test "what's written reads back" {
  name = each("Ana", "Silva, Ana", `Ana "Tiny" Silva`, "Ana; jr", "李娜")
  coach = each("", "Kim", "Lee, Kim")
  roster = Roster.from([Lifter { ..ana, name, coach }]) else panic("it's valid")
  expect parse(write(roster)) == :read(roster)
}

test "no text makes it panic" (text: Text) { _ = parse(text) }

test "whatever name and coach are read, they're written so that they read back" (
  name: Text,
  coach: Text,
) {
  separator = each(",", ";", "\t")
  if parse([name, coach, "70", "90"].join(separator)) is :read(roster) {
    expect parse(write(roster)) == :read(roster)
  }
}
