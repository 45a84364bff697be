// Each of these reads a whole list, since that's how an organizer meets the headings.
import random
import ./helpers { ana, lifters_in, sheet }
import ./roster { Lifter }
import ./start_list { parse }

test "a heading that only resembles the right one isn't taken for it" {
  text = each(
    "Name, Coach, Snatch PB, C&J PB, Snatch opener, C&J opener\nAna, Kim, 75, 95, 70, 90",
    "Name, Coach phone, Coach, Snatch, C&J\nAna, 555-0100, Kim, 70, 90",
    "Lifter #, Nickname, Name, Second coach, Coach, Snatch, C&J\n4, Tiny, Ana, Lee, Kim, 70, 90",
    "Name, Coach, Snatch2, Snatch1, C & J 2nd, C & J 1st\nAna, Kim, 73, 70, 93, 90",
    "Name, Coach, Snatch goal, Snatch (kg), CJ goal, Opening CJ\nAna, Kim, 80, 70, 99, 90",
    "Competitor name, Club coach, Planned snatch, Planned jerk\nAna, Kim, 70, 90",
  )
  expect lifters_in(text) == [ana]
}

test "a declaration gives way to a first attempt, but a declared weight rivals it" {
  text = "Name, Snatch declaration, Snatch 1, C&J\nAna, 68, 70, 90"
  expect lifters_in(text) == [Lifter { ..ana, coach: "" }]
  expect parse(text.replace("declaration", "declared")) == :refused([
    "Line 1: “Snatch declared” and “Snatch 1” could each be the snatch opener. "
      + "Rename the ones that aren’t to “Other”.",
  ])
}

test "a middle name is left out" {
  expect lifters_in("First Name, Middle Name, Last Name, Snatch, C&J\nAna, Maria, Costa, 70, 90")
    == [Lifter { ..ana, name: "Ana Costa", coach: "" }]
}

test "a first and a last name are joined" {
  halves =
    each("Last Name, First Name", "Surname, Forename", "family_name, GivenName", "Last, First")
  text = "{halves}, Snatch, C&J\nChen, Ruby, 70, 90\nChen, Amy, 71, 91\n, Cher, 72, 92"
  expect lifters_in(text).map(it => it.name) == ["Amy Chen", "Cher", "Ruby Chen"]
}

test "headings that leave a column open are refused" {
  (row, rivals) = each(
    (
      "Name, Snatch, Snatch opener, CJ",
      "“Snatch” and “Snatch opener” could each be the snatch opener",
    ),
    (
      "Name, Snatch, CJ goal, CJ entry",
      "“CJ goal” and “CJ entry” could each be the clean and jerk opener",
    ),
    ("Name, Coach, Coach, Snatch, CJ", "“Coach” and “Coach” could each be the coach"),
    ("Name, Surname, Snatch, CJ", "“Name” and “Surname” could each be the lifter’s name"),
  )
  expect parse("{row}\nAna, Kim, 70, 90")
    == :refused(["Line 1: {rivals}. Rename the ones that aren’t to “Other”."])
}

test "a heading that says it's the opener isn't passed over for a plainer one" {
  opener = each("Snatch opener (kgs)", "Planned snatch opener", "Snatch opening wt")
  text = "Name, Snatch, C&J, {opener}, C&J opener (kgs)\nAna, 80, 100, 70, 90"
  expect parse(text.replace(", ", each(", ", "\t"))) == :refused([
    "Line 1: “Snatch” and “{opener}” could each be the snatch opener. "
      + "Rename the ones that aren’t to “Other”.",
  ])
}

test "an opener whose lift isn't named is a rival, but a start time or a first name isn't" {
  opener = each("Opener", "SN opener", "Openers (kg)")
  expect parse("Name, Snatch, {opener}, C&J\nAna, 80, 70, 90") is :refused([problem])
    and problem.starts_with("Line 1: “Snatch” and “{opener}” could each be the snatch opener.")
  text = each(
    "First name, Start time, Session 1, Opener total, Snatch, C&J\nAna, 10:00, A, 160, 70, 90",
    "Name, Snatch 1, C&J 1, Opener notes\nAna, 70, 90",
  )
  expect lifters_in(text) == [Lifter { ..ana, coach: "" }]
}

test "personal bests and later attempts are no rivals to an opener" {
  text = each(
    "Name, Snatch PB, Snatch opener (kgs), C&J PB, C&J opener (kgs)\nAna, 80, 70, 100, 90",
    "Name, Snatch 1, Snatch 2, Snatch 3, C&J 1, C&J 2, C&J 3\nAna, 70, 72, 74, 90, 93, 96",
  )
  expect lifters_in(text) == [Lifter { ..ana, coach: "" }]
}

test "however the opener's heading is worded, a bare one is only read if there's no such rival" (
  seed: u32,
) {
  var generator = random.new(seed)
  says_so = [
    "opener", "Openers", "opening", "First", "1st", "1", "start", "STARTING", "declared",
    "declaration",
  ]
  does_not = [
    "2", "2nd", "goal", "2021", "U21", "21st", "11", "1RM", "restart", "PB 1", "best start",
  ]
  (lift, other) = if seed % 2 == 0 { ("Snatch", "C&J") } else { ("Jerk", "Snatch") }
  is_opener = generator.below(2) == 0
  word = if is_opener { says_so[generator.below(10)] } else { does_not[generator.below(11)] }
  gap = [" ", "_", " - ", ""][generator.below(if is_opener { 4 } else { 3 })]
  core = if generator.below(2) == 0 { "{lift}{gap}{word}" } else { "{word}{gap}{lift}" }
  rival = ["", "Planned ", "Today’s "][generator.below(3)]
    + core
    + ["", " (kgs)", " wt", " in lb", " attempt"][generator.below(5)]
  var columns: List<(Str, Str)> = [("Name", "Ana"), (lift, "80"), (other, "80"), (rival, "70")]
  generator.shuffle(edit columns)
  if is_opener {
    expect parse(sheet(columns)) is :refused([problem])
      and problem.contains("“{lift}”")
      and problem.contains("“{rival}”")
  } else {
    expect lifters_in(sheet(columns)) == [Lifter { name: "Ana", coach: "", snatch: 80, jerk: 80 }]
  }
}

test "a column of something else isn't used, even for lack of a better one" {
  expect parse("Name, Snatch PB, C&J PB\nAna, 75, 95")
    == :refused(["Line 1: no heading gives the snatch opener."])
  expect parse("Name, Snatch PB, C&J\nAna, 75, 95")
    == :refused(["Line 1: no heading gives the snatch opener. It can be called “Snatch”."])
  expect parse("Club name, Snatch, C&J\nNorth, 70, 90")
    == :refused(["Line 1: no heading gives the lifter’s name. It can be called “Name”."])
  expect parse("Name, Snatch / C&J\nAna, 160")
    == :refused(["Line 1: the name, the coach and each opener need columns of their own."])
  expect lifters_in("Name, Coach e-mail, Snatch, C&J\nAna, kim@club, 70, 90")
    == [Lifter { ..ana, coach: "" }]
}

test "a row that lacks one heading is refused for that, and isn't taken for a lifter" {
  (row, missing, name) = each(
    ("Name, Coach, Snatch, C+J", "the clean and jerk opener", "C&J"),
    ("Name, Coach, SN, CJ", "the snatch opener", "Snatch"),
  )
  expect parse("{row}\nAna, Kim, 70, 90")
    == :refused(["Line 1: no heading gives {missing}. It can be called “{name}”."])
}

test "one missing heading is reported before rival names are, and two after" {
  expect parse("Name, Surname, Snatch PB, C&J")
    == :refused(["Line 1: no heading gives the snatch opener. It can be called “Snatch”."])
  expect parse("Name, Surname, Snatch PB, C&J PB") is :refused([problem])
    and problem.starts_with("Line 1: “Name” and “Surname” could each be")
}

test "CJ is only recognized as a word by itself" {
  expect lifters_in("Name, FirstCJ, Snatch, C&J\nAna, 85, 70, 90") == [Lifter { ..ana, coach: "" }]
}

test "a title, or a lifter whose line happens to have two headings' words, isn't such a row" {
  expect parse("Snatch and jerk\nAna, 70, 90")
    == :refused(["Line 1: it should have a name, a coach and two openers."])
  expect lifters_in("Lifter 1, CJ, 70, 90") == [Lifter { ..ana, name: "Lifter 1", coach: "CJ" }]
  expect parse("Lifter 1, CJ, 70.5, 90.5")
    == :refused(["Line 1: Lifter 1’s snatch should be whole kilos from 15 to 300, not “70.5”."])
}

test "whichever heading is missing, the refusal names it, and its advice works" (seed: u32) {
  var generator = random.new(seed)
  var columns: List<(Str, Str)> = [
    ("Athlete", "Ana"), ("Snatch (kg)", "70"), ("Clean and jerk", "90"), ("Coach", "Kim"),
    ("Lot", "4"),
  ]
  (column, label, advice) = [
    (0, "the lifter’s name", "Name"),
    (1, "the snatch opener", "Snatch"),
    (2, "the clean and jerk opener", "C&J"),
  ][generator.below(3)]
  columns[column].0 = "Odd"
  generator.shuffle(edit columns)
  blanks = generator.below(3)
  text = "\n".repeat(blanks) + sheet(columns).replace("\t", ["\t", ";", ", "][generator.below(3)])
  expect parse(text.replace("Odd", ["SN", "C+J", "Who", "Reißen", ""][generator.below(5)]))
    == :refused(["Line {blanks + 1}: no heading gives {label}. It can be called “{advice}”."])
  expect lifters_in(text.replace("Odd", advice)) == [ana]
}

test "a lone heading that may mean something else is refused" {
  (row, doubtful) = each(
    ("Name, Snatch goal, C&J", "Snatch goal"),
    ("Name, Snatch P.B., C&J", "Snatch P.B."),
    ("Name, Snatch, C&J (lb)", "C&J (lb)"),
    ("AthleteID, Snatch, C&J", "AthleteID"),
    ("Name, Snatch, C&J, Coach telephone", "Coach telephone"),
    ("Name, Snatch, C&J, Coach’s club", "Coach’s club"),
    ("Name, Snatch, C&J, Self-coached?", "Self-coached?"),
  )
  expect parse("{row}\nAna, 70, 90") is :refused([problem])
    and problem.starts_with("Line 1: “{doubtful}” may not be ")
}

test "a lone heading needn't be plain, if it's understood" {
  row = each(
    "Athlete’s name, Name of coach, Snatch in kgs, C&J declaration",
    "Surname, Head coach, First snatch lift, Jerk (kilos)",
    "First and last name, Team coach, Snatch, CJ",
  )
  expect lifters_in("{row}\nAna, Kim, 70, 90") == [ana]
}

test "someone else's first and last names aren't taken for the lifter's" {
  text = "Athlete, Parent first name, Parent last name, Snatch, C&J\nAna Costa, Rui, Costa, 70, 90"
  expect parse(text) is :refused(_)
}

test "no column is read if its heading has a word that the page doesn't know" (seed: u32) {
  var generator = random.new(seed)
  var row: List<Text> = ["First name", "Last name", "Coach", "Snatch", "Clean and jerk"]
  line = "Ana, Costa, Kim, 70, 90"
  expect parse("{row.join(",")}\n{line}") is :read(_)

  // No English word has "zq" in it.
  var word = "zq"
  for _ in 0..generator.below(5) { word.push(u8(generator.between('a', 'z'))) }
  (column, gap) = (generator.below(row.size), ["", " ", "_"][generator.below(3)])
  row[column] = if seed % 2 == 0 { "{word}{gap}{row[column]}" } else { "{row[column]}{gap}{word}" }
  expect parse("{row.join(",")}\n{line}") is :refused(_)
}

test "neither the order of the columns nor any others among them change what's read" (seed: u32) {
  others: List<(Str, Str)> = [
    ("Snatch PB", "75"),
    ("Best clean and jerk", "95"),
    ("Snatch 2", "73"),
    ("C&J 3", "96"),
    ("Coach phone", "555-0100"),
    ("Assistant coach", "Lee"),
    ("Club name", "North"),
    ("Athlete ID", "12"),
    ("Category name", "Open"),
    ("Other", ""),
  ]
  var generator = random.new(seed)
  var columns: List<(Str, Str)> = [("Coach", "Kim"), ("Snatch", "70"), ("C&J opener", "90")]
  if seed % 2 == 0 {
    columns.push(("Athlete", "Ana Costa"))
  } else {
    columns.extend([("First name", "Ana"), ("Last name", "Costa")])
  }

  for other in others {
    if generator.below(2) == 0 { columns.push(other) }
  }

  generator.shuffle(edit columns)
  expect lifters_in(sheet(columns)) == [Lifter { ..ana, name: "Ana Costa" }]
}
