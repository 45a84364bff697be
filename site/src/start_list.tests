import random
import ./sample

const ana = Lifter { name: "Ana", coach: "Kim", snatch: 70, jerk: 90 }

fn lifters_in(text: Str) -> List<Lifter> {
  match parse(text) {
    :read(roster) => roster.lifters
    :refused(problems) => panic("refused: {problems[0]}")
  }
}

test "a line can be typed, or come from a spreadsheet" {
  text = each(
    "Ana, Kim, 70, 90",
    "Ana;Kim;70;90;;",
    "\nAna\tKim\t70 kg\t90KG\r\n\t\t\r\n",
    "Name, Coach, Snatch, C&J\nAna, Kim, 70, 90",
    "Club name, Athlete ID, Name, Coach, Snatch, CJ\nNorth, 12, Ana, Kim, 70, 90",
    "Lifters, Coaches, Snatch, CJ\nAna, Kim, 70, 90",
    "Lot\tCoach name\tAthlete\tClean & jerk\tSnatch\n4\tKim\tAna\t90\t70",
  )
  expect lifters_in(text) == [ana]
}

// Each column is a heading and its cell.
fn sheet(columns: [(Str, Str)]) -> Text {
  columns.map(it => it.0).join("\t") + "\n" + columns.map(it => it.1).join("\t")
}

test "a heading that only resembles the right one isn't taken for it" {
  text = each(
    "Name, Coach, Snatch PB, C&J PB, Snatch opener, C&J opener\nAna, Kim, 75, 95, 70, 90",
    "Name, Coach phone, Coach, Snatch, C&J\nAna, 555-0100, Kim, 70, 90",
    "Lifter #, Nickname, Name, Second coach, Coach, Snatch, C&J\n4, Tiny, Ana, Lee, Kim, 70, 90",
    "Name, Coach, Snatch2, Snatch1, C & J 2nd, C & J 1st\nAna, Kim, 73, 70, 93, 90",
    "Name, Coach, Snatch goal, Snatch (kg), CJ goal, Opening CJ\nAna, Kim, 80, 70, 99, 90",
    "Competitor name, Club coach, Planned snatch, Planned jerk\nAna, Kim, 70, 90",
  )
  expect lifters_in(text) == [ana]
}

test "a first and a last name are joined" {
  halves =
    each("Last Name, First Name", "Surname, Forename", "family_name, GivenName", "Last, First")
  text = "{halves}, Snatch, C&J\nChen, Ruby, 70, 90\nChen, Amy, 71, 91\n, Cher, 72, 92"
  expect lifters_in(text).map(it => it.name) == ["Amy Chen", "Cher", "Ruby Chen"]
}

test "headings that leave a column open are refused" {
  (row, rivals) = each(
    (
      "Name, Snatch, Snatch opener, CJ",
      "“Snatch” and “Snatch opener” could each be the snatch opener",
    ),
    (
      "Name, Snatch, CJ goal, CJ entry",
      "“CJ goal” and “CJ entry” could each be the clean and jerk opener",
    ),
    ("Name, Coach, Coach, Snatch, CJ", "“Coach” and “Coach” could each be the coach"),
    ("Name, Surname, Snatch, CJ", "“Name” and “Surname” could each be the lifter’s name"),
  )
  expect parse("{row}\nAna, Kim, 70, 90")
    == :refused(["Line 1: {rivals}. Rename the ones that aren’t to “Other”."])
}

test "a heading that says it's the opener isn't passed over for a plainer one" {
  opener = each("Snatch opener (kgs)", "Planned snatch opener", "Snatch opening wt")
  text = "Name, Snatch, C&J, {opener}, C&J opener (kgs)\nAna, 80, 100, 70, 90"
  expect parse(text.replace(", ", each(", ", "\t"))) == :refused([
    "Line 1: “Snatch” and “{opener}” could each be the snatch opener. "
      + "Rename the ones that aren’t to “Other”.",
  ])
}

test "an opener whose lift isn't named is a rival, but a start time or a first name isn't" {
  opener = each("Opener", "SN opener", "Openers (kg)")
  expect parse("Name, Snatch, {opener}, C&J\nAna, 80, 70, 90") is :refused([problem])
    and problem.starts_with("Line 1: “Snatch” and “{opener}” could each be the snatch opener.")
  text = each(
    "First name, Start time, Session 1, Opener total, Snatch, C&J\nAna, 10:00, A, 160, 70, 90",
    "Name, Snatch 1, C&J 1, Opener notes\nAna, 70, 90",
  )
  expect lifters_in(text) == [Lifter { ..ana, coach: "" }]
}

test "personal bests and later attempts are no rivals to an opener" {
  text = each(
    "Name, Snatch PB, Snatch opener (kgs), C&J PB, C&J opener (kgs)\nAna, 80, 70, 100, 90",
    "Name, Snatch 1, Snatch 2, Snatch 3, C&J 1, C&J 2, C&J 3\nAna, 70, 72, 74, 90, 93, 96",
  )
  expect lifters_in(text) == [Lifter { ..ana, coach: "" }]
}

test "however the opener's heading is worded, a bare one is only read if there's no such rival" (
  seed: u32,
) {
  var generator = random.new(seed)
  says_so = [
    "opener", "Openers", "opening", "First", "1st", "1", "start", "STARTING", "declared",
    "declaration",
  ]
  does_not = [
    "2", "2nd", "goal", "2021", "U21", "21st", "11", "1RM", "restart", "PB 1", "best start",
  ]
  (lift, other) = if seed % 2 == 0 { ("Snatch", "C&J") } else { ("Jerk", "Snatch") }
  is_opener = generator.below(2) == 0
  word = if is_opener { says_so[generator.below(10)] } else { does_not[generator.below(11)] }
  gap = [" ", "_", " - ", ""][generator.below(if is_opener { 4 } else { 3 })]
  core = if generator.below(2) == 0 { "{lift}{gap}{word}" } else { "{word}{gap}{lift}" }
  rival = ["", "Planned ", "Today’s "][generator.below(3)]
    + core
    + ["", " (kgs)", " wt", " in lb", " attempt"][generator.below(5)]
  var columns: List<(Str, Str)> = [("Name", "Ana"), (lift, "80"), (other, "80"), (rival, "70")]
  generator.shuffle(edit columns)
  if is_opener {
    expect parse(sheet(columns)) is :refused([problem])
      and problem.contains("“{lift}”")
      and problem.contains("“{rival}”")
  } else {
    expect lifters_in(sheet(columns)) == [Lifter { name: "Ana", coach: "", snatch: 80, jerk: 80 }]
  }
}

test "a column of something else isn't used, even for lack of a better one" {
  expect parse("Name, Snatch PB, C&J PB\nAna, 75, 95")
    == :refused(["Line 1: no heading gives the snatch opener."])
  expect parse("Club name, Snatch, C&J\nNorth, 70, 90")
    == :refused(["Line 1: no heading gives the lifter’s name. It can be called “Name”."])
  expect parse("Name, Snatch / C&J\nAna, 160")
    == :refused(["Line 1: the name, the coach and each opener need columns of their own."])
  expect lifters_in("Name, Coach e-mail, Snatch, C&J\nAna, kim@club, 70, 90")
    == [Lifter { ..ana, coach: "" }]
}

test "a row that lacks one heading is refused for that, and isn't taken for a lifter" {
  (row, missing, name) = each(
    ("Name, Coach, Snatch, C+J", "the clean and jerk opener", "C&J"),
    ("Name, Coach, SN, CJ", "the snatch opener", "Snatch"),
  )
  expect parse("{row}\nAna, Kim, 70, 90")
    == :refused(["Line 1: no heading gives {missing}. It can be called “{name}”."])
}

test "a title, or a lifter whose line happens to have two headings' words, isn't such a row" {
  expect parse("Snatch and jerk\nAna, 70, 90")
    == :refused(["Line 1: it should have a name, a coach and two openers."])
  expect lifters_in("Lifter 1, CJ, 70, 90") == [Lifter { ..ana, name: "Lifter 1", coach: "CJ" }]
  expect parse("Lifter 1, CJ, 70.5, 90.5")
    == :refused(["Line 1: Lifter 1’s snatch should be whole kilos from 15 to 300, not “70.5”."])
}

test "whichever heading is missing, the refusal names it, and its advice works" (seed: u32) {
  var generator = random.new(seed)
  var columns: List<(Str, Str)> = [
    ("Athlete", "Ana"), ("Snatch (kg)", "70"), ("Clean and jerk", "90"), ("Coach", "Kim"),
    ("Lot", "4"),
  ]
  (column, label, advice) = [
    (0, "the lifter’s name", "Name"),
    (1, "the snatch opener", "Snatch"),
    (2, "the clean and jerk opener", "C&J"),
  ][generator.below(3)]
  columns[column].0 = "Odd"
  generator.shuffle(edit columns)
  blanks = generator.below(3)
  text = "\n".repeat(blanks) + sheet(columns).replace("\t", ["\t", ";", ", "][generator.below(3)])
  expect parse(text.replace("Odd", ["SN", "C+J", "Who", "Reißen", ""][generator.below(5)]))
    == :refused(["Line {blanks + 1}: no heading gives {label}. It can be called “{advice}”."])
  expect lifters_in(text.replace("Odd", advice)) == [ana]
}

test "a lone heading that may mean something else is refused" {
  (row, doubtful) = each(
    ("Name, Snatch goal, C&J", "Snatch goal"),
    ("Name, Snatch P.B., C&J", "Snatch P.B."),
    ("Name, Snatch, C&J (lb)", "C&J (lb)"),
    ("AthleteID, Snatch, C&J", "AthleteID"),
    ("Name, Snatch, C&J, Coach telephone", "Coach telephone"),
    ("Name, Snatch, C&J, Coach’s club", "Coach’s club"),
    ("Name, Snatch, C&J, Self-coached?", "Self-coached?"),
  )
  expect parse("{row}\nAna, 70, 90") is :refused([problem])
    and problem.starts_with("Line 1: “{doubtful}” may not be ")
}

test "a lone heading needn't be plain, if it's understood" {
  row = each(
    "Athlete’s name, Name of coach, Snatch in kgs, C&J declaration",
    "Surname, Head coach, First snatch lift, Jerk (kilos)",
    "First and last name, Team coach, Snatch, CJ",
  )
  expect lifters_in("{row}\nAna, Kim, 70, 90") == [ana]
}

test "someone else's first and last names aren't taken for the lifter's" {
  text = "Athlete, Parent first name, Parent last name, Snatch, C&J\nAna Costa, Rui, Costa, 70, 90"
  expect parse(text) is :refused(_)
}

test "no column is read if its heading has a word that the page doesn't know" (seed: u32) {
  var generator = random.new(seed)
  var row: List<Text> = ["First name", "Last name", "Coach", "Snatch", "Clean and jerk"]
  line = "Ana, Costa, Kim, 70, 90"
  expect parse("{row.join(",")}\n{line}") is :read(_)

  // No English word has "zq" in it.
  var word = "zq"
  for _ in 0..generator.below(5) { word.push(u8(generator.between('a', 'z'))) }
  (column, gap) = (generator.below(row.size), ["", " ", "_"][generator.below(3)])
  row[column] = if seed % 2 == 0 { "{word}{gap}{row[column]}" } else { "{row[column]}{gap}{word}" }
  expect parse("{row.join(",")}\n{line}") is :refused(_)
}

test "neither the order of the columns nor any others among them change what's read" (seed: u32) {
  others: List<(Str, Str)> = [
    ("Snatch PB", "75"),
    ("Best clean and jerk", "95"),
    ("Snatch 2", "73"),
    ("C&J 3", "96"),
    ("Coach phone", "555-0100"),
    ("Assistant coach", "Lee"),
    ("Club name", "North"),
    ("Athlete ID", "12"),
    ("Category name", "Open"),
    ("Other", ""),
  ]
  var generator = random.new(seed)
  var columns: List<(Str, Str)> = [("Coach", "Kim"), ("Snatch", "70"), ("C&J opener", "90")]
  if seed % 2 == 0 {
    columns.push(("Athlete", "Ana Costa"))
  } else {
    columns.extend([("First name", "Ana"), ("Last name", "Costa")])
  }

  for other in others {
    if generator.below(2) == 0 { columns.push(other) }
  }

  generator.shuffle(edit columns)
  expect lifters_in(sheet(columns)) == [Lifter { ..ana, name: "Ana Costa" }]
}

test "a line typed below a spreadsheet is refused if it could be read two ways" {
  expect parse("Lot\tName\tSnatch\tC&J\n4\tAna\t70\t90\nBea, Kim, 74, 100") == :refused([
    "Line 3: it may not follow the headings. Leave it out, and add it later with “Edit the lifters”.",
  ])
}

test "whatever the spreadsheet's columns, a typed line is read as it's meant or refused" (
  seed: u32,
) {
  var generator = random.new(seed)
  others: List<(Str, Str)> = [
    ("Coach", "Kim"), ("Lot", "4"), ("Bodyweight", "63"), ("Club", "North"),
  ]
  var columns: List<(Str, Str)> = [("Name", "Ana"), ("Snatch", "70"), ("C&J", "90")]
  columns.extend(generator.sample(others, seed % 3))
  generator.shuffle(edit columns)
  pasted = sheet(columns).replace("\t", if seed % 2 == 0 { "\t" } else { ";" })
  for (line, coach) in [("Bea, Lee, 74, 100", "Lee"), ("Bea, 74, 100", "")] {
    if parse("{pasted}\n{line}") is :read(roster) {
      expect roster.lifters.has(Lifter { name: "Bea", coach, snatch: 74, jerk: 100 })
    }
  }
}

test "typed and pasted lines can be mixed, where there's one way to read them" {
  text = each(
    "Name\tCoach\tSnatch\tC&J\tClub\nAna, Kim, 70, 90",
    "Lot\tName\tCoach\tC&J\tSnatch\n4, Ana, Kim, 90, 70",
    "Coach, Name, C&J, Snatch\nKim\tAna\t90\t70",
    "Coach, Name, C&J, Snatch\nKim, Ana, 90, 70",
  )
  expect lifters_in(text) == [ana]
}

test "the coach may be left out" {
  expect lifters_in(each("Ana, 70, 90", "Ana,,70,90")) == [Lifter { ..ana, coach: "" }]
}

test "a coach's cell is a name unless it has no letter or digit, or is a word for nobody" (
  seed: u32,
) {
  var generator = random.new(seed), marks = ""
  for _ in 0..=generator.below(3) {
    marks.add(["-", "–", "—", "?", ".", "/", "_", "…", "×", "’", "🤷", "( )"][generator.below(12)])
  }

  nobody: List<Text> = [marks, "n/a", "none", "no coach", "unattached", "tba", "tbc", "tbd"]
  for word in nobody {
    var cell = ""
    for letter in word.chars {
      cell.push_char(if generator.below(2) == 0 { unicode.upper_char(letter) } else { letter })
    }

    expect lifters_in("Ana, {cell}, 70, 90") == [Lifter { ..ana, coach: "" }]

    more = ["a", "É", "李", "Ж", "#2", "#٢"][generator.below(6)]
    for coach in ["{cell}{more}", "{more} {cell}"] {
      expect lifters_in("Ana, {coach}, 70, 90") == [Lifter { ..ana, coach }]
    }
  }
}

expect lifters_in("Eve, Na, 70, 90")[0].coach == "Na"
expect lifters_in("Coach\tName\tSnatch\tC&J\n No\u{a0} coach\tAna\t70\t90")[0].coach == ""

test "a stray space doesn't make a second lifter, or a second coach" {
  expect parse("Ana Costa, 70, 90\nAna  Costa, 70, 90")
    == :refused(["Line 2: Ana Costa is listed twice."])
  expect parse("Ana, Kim Park, 70, 90\nBea, Kim\u{a0}Park, 74, 100") is :read(roster)
    and roster.teams().size == 1
}

test "a phone's apostrophe doesn't make a second coach, or a second lifter" {
  expect parse("Ana, Pat O'Neil, 70, 90\nBea, Pat O’Neil, 74, 100") is :read(roster)
    and roster.teams().size == 1
  expect parse("Jo O'Neil, Kim, 70, 90\nJo O’Neil, Kim, 74, 100")
    == :refused(["Line 2: Jo O’Neil is listed twice."])
}

test "what can't be seen on the page doesn't change what's read" (seed: u32) {
  var generator = random.new(seed), text = ""
  spaces = [" ", "  ", "\u{a0}", "\u{202f}", "\u{3000}", " \u{200b} "]
  unseen = ["\u{ad}", "\u{200b}", "\u{200e}", "\u{202c}", "\u{2060}", "\u{feff}"]
  for letter in "Full name, Coach, Snatch opener, C & J\n{sample.text}".chars {
    if letter == ' ' { text.add(spaces[generator.below(6)]) } else { text.push_char(letter) }
    if generator.below(40) == 0 { text.add(unseen[generator.below(6)]) }
  }

  expect parse(text) == :read(sample.roster())
}

test "a mark that changes how a name's letters look is kept" {
  name = each("علی\u{200c}رضا", "葛\u{e0100}西")
  expect lifters_in("{name}, 70, 90")[0].name == name
}

test "every bad line is reported" {
  text = "Ana, Kim, 70, 90\n\nBo, Kim, 70\n, Kim, 70, 90\nCy, Kim, 700, 90\nANA, Kim, 71, 91\nDi"
  expect parse(text) == :refused([
    "Line 3: Bo has no clean and jerk opener.",
    "Line 4: the lifter has no name.",
    "Line 5: Cy’s snatch should be whole kilos from 15 to 300, not “700”.",
    "Line 6: ANA is listed twice.",
    "Line 7: it should have a name, a coach and two openers.",
  ])
}

test "a semicolon among commas is named as the reason" {
  line = each(
    "Ana, Kim; Lee, 70, 90",
    "Ana,Kim;Lee;Max;Pat,70,90",
    "Ana; jr, 70, 90",
    "Ana, Kim, 70; 90",
    "Ana; Kim; 70, 90",
    "Ana, Kim, 70, 90;",
    "Name, Club; team, Snatch, C&J",
  )
  expect parse(line) == :refused([
    "Line 1: it has a semicolon among its commas. "
      + "If that’s part of a cell, put the cell in double quotes. Otherwise make it a comma.",
  ])
}

test "a semicolon isn't blamed where it's quoted, or where it parts the cells" {
  expect lifters_in(`Ana, "Kim; Lee", 70, 90`) == [Lifter { ..ana, coach: "Kim; Lee" }]
  expect lifters_in("Silva, Ana;Kim;70;90") == [Lifter { ..ana, name: "Silva, Ana" }]
  expect lifters_in("Silva, Ana\tKim; Lee\t70\t90")[0].coach == "Kim; Lee"
  expect parse(`Ana, "Kim; Lee", 70`) == :refused(["Line 1: Ana has no clean and jerk opener."])
  expect parse("Silva, Ana;Park, Kim;70,5;90,5")
    == :refused(["Line 1: Silva, Ana’s snatch should be whole kilos from 15 to 300, not “70,5”."])
  expect parse("Silva, Ana;Kim;;")
    == :refused(["Line 1: it should have a name, a coach and two openers."])
}

test "a line break in a quoted cell is named as the reason, and later lines keep their numbers" {
  expect parse("Ana, \"Kim\nPark\", 70, 90\nBo, Kim, 70") == :refused([
    "Line 1: a quoted cell has a line break in it. Take the break out, so that the row is on one line.",
    "Line 3: Bo has no clean and jerk opener.",
  ])
}

test "a line break is the one problem, whichever cell of a sheet it's in" {
  var rows: List<List<Text>> = [
    ["Name", "Coach", "Snatch", "C&J", "Notes"],
    ["Ana", "Kim", "70", "90", "late"],
  ]
  (row, column, separator) = (each(0..2), each(0..5), each(", ", ";", "\t"))
  cell = copy rows[row][column]
  rows[row][column] = `"` + each("{cell}\n", "\r\n{cell}", "{cell}\n\n\"\"new\"\"") + `"`
  expect parse(rows.map(cells => cells.join(separator)).join("\n"))
    == :refused(["Line {row + 1}: {line_break}"])
}

test "quotes that open no cell, or are never closed, aren't taken for a line break" {
  expect lifters_in("Ana 5\", 70, 90\nBea 6\", 74, 100").map(it => it.name) == [`Ana 5"`, `Bea 6"`]
  expect parse("Ana, \"Kim, 70, 90\nBea, \"Lee\", 74, 100")
    == :refused(["Line 1: it should have a name, a coach and two openers."])
}

test "a number that could be misread is refused" {
  line = each("Ana, Kim, 63, 70, 90", "Ana, Kim, 70.5, 90", "Ana, Kim, 14, 90", "Ana, 63, 70, 90")
  expect parse(line) is :refused(_)
}

test "a coach or a name that's a number is refused, and the message says which" {
  (line, reason) = each(
    ("Ana, 63.5, 70, 90", "Ana’s coach is a number."),
    ("Ana, 70.0, 90, 160", "Ana’s coach is a number."),
    ("Ana\t63,5\t70\t90", "Ana’s coach is a number."),
    ("1, Ana, 70, 90", "the lifter’s name is a number."),
    ("1, 70, 90", "the lifter’s name is a number."),
  )
  expect parse(line) == :refused(["Line 1: {reason}"])
}

expect parse("Ana, 70.5, 90")
  == :refused(["Line 1: Ana’s snatch should be whole kilos from 15 to 300, not “70.5”."])

test "no way of writing a number makes it a person, but one more letter does" (seed: u32) {
  var generator = random.new(seed)
  digits = ["0", "7", "63", "007", "9".repeat(30), "٦٣", "６３"][generator.below(7)]
  point = if generator.below(2) == 0 { "." } else { "," }
  number = ["", "+", "-", "−", "+ "][generator.below(5)]
    + [digits, "{digits}{point}5", "{digits}{point}", "{point}{digits}"][generator.below(4)]
    + ["", "kg", " kg", " KG"][generator.below(4)]
  (heads, line) = each(
    ("", "NAME\tCOACH\t70\t90"),
    ("", "NAME;COACH;70;90"),
    ("", `"NAME", "COACH", 70, 90`),
    ("Snatch\tC&J\tCoach\tName", "70\t90\tCOACH\tNAME"),
  )
  text = "{heads}\n{line}"
  expect parse(text.replace("NAME", number).replace("COACH", "Kim"))
    == :refused(["Line 2: the lifter’s name is a number."])
  expect parse(text.replace("NAME", "Ana").replace("COACH", number))
    == :refused(["Line 2: Ana’s coach is a number."])

  person = if seed % 2 == 0 { "{number}b" } else { "B {number}" }
  expect lifters_in(text.replace("NAME", person).replace("COACH", person))
    == [Lifter { ..ana, name: person, coach: person }]
}

test "a name may have a number in it, and a sheet may have columns of numbers" {
  expect lifters_in("Lifter 1, Team 64, 70, 90")
    == [Lifter { ..ana, name: "Lifter 1", coach: "Team 64" }]
  expect lifters_in("Lot, Name, Bodyweight, Snatch, C&J\n1, Ana, 63.5, 70, 90")
    == [Lifter { ..ana, coach: "" }]
}

expect parse(" \n") == :refused(["A session has 1 to 40 lifters, and this has 0."])
expect parse("Name,Snatch,CJ\nName,CJ,Snatch\nAna,70,90") is :refused(_)

test "shuffling the lines changes nothing" (seed: u32) {
  var lines = "Name, Coach, Snatch, C&J\n{sample.text}".lines().map(line => Text(line))
  var generator = random.new(seed)
  generator.shuffle(edit lines)
  expect parse(lines.join("\n")) == :read(sample.roster())
}

test "what's written reads back" {
  name = each("Ana", "Silva, Ana", `Ana "Tiny" Silva`, "Ana; jr", "李娜")
  coach = each("", "Kim", "Lee, Kim")
  roster = Roster.from([Lifter { ..ana, name, coach }]) else panic("it's valid")
  expect parse(write(roster)) == :read(roster)
}

test "no text makes it panic" (text: Text) { _ = parse(text) }

test "whatever name and coach are read, they're written so that they read back" (
  name: Text,
  coach: Text,
) {
  separator = each(",", ";", "\t")
  if parse([name, coach, "70", "90"].join(separator)) is :read(roster) {
    expect parse(write(roster)) == :read(roster)
  }
}
