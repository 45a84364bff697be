// Reads lifters from the text that an organizer pastes, and writes them back as text.
import ./cells { Line, cells_of, lines_of, quoted }
import ./headings { Columns, columns_of, is_heading_row }
import ./numbers { is_number, kilos_in }
import ./roster {
  Half, Lifter, Opener, Roster, coach_in, heaviest_opener, lightest_opener, max_lifters,
}

pub type Reading = read(Roster) | refused(problems: List<Text>)

data BadLine { reason: Text }

const without_coach = Columns { coach: none, snatch: 1, jerk: 2, count: 3 }

const line_break =
  "a quoted cell has a line break in it. Take the break out, so that the row is on one line."

const stray_semicolon = "it has a semicolon among its commas. "
  + "If that’s part of a cell, put the cell in double quotes. Otherwise make it a comma."

const may_not_follow =
  "it may not follow the headings. Leave it out, and add it later with “Edit the lifters”."

// What a line is for, which its own cells settle.
type Role = blank | headings(Columns) | unclear_headings(reason: Text) | lifter

data Row { line: Line, role: Role }

fn Row.problem(self, reason: Str) -> Text { "Line {@line.number}: {reason}" }

// What the rows of headings say about every other line, wherever in the list they stand.
data Layout { columns: Columns? = none, uses_commas: Bool = false, disagrees: Bool = false }

pub fn parse(text: Str) -> Reading {
  var rows = List<Row>()
  for line in take lines_of(text) {
    role = role_of(line.cells)
    row = Row { line, role }

    // No other line can be judged until these headings are put right.
    if row.role is :unclear_headings(_) { return read_rows([row]) }
    rows.push(row)
  }

  read_rows(rows)
}

pub fn write(roster: Roster) -> Text {
  lines = roster.lifters.map(it => "{quoted(it.name)}, {quoted(it.coach)}, {it.snatch}, {it.jerk}")
  lines.join("\n")
}

fn role_of(cells: [Text]) -> Role {
  if cells.is_empty() { return :blank }
  if not is_heading_row(cells) { return :lifter }
  :headings(columns_of(cells) catch unclear { return :unclear_headings(unclear.reason) })
}

fn layout_of(rows: [Row]) -> Layout {
  var layout = Layout {}
  for row in rows {
    :headings(columns) = row.role else continue
    if layout.columns is none { layout.columns = columns }
    if layout.columns != columns { layout.disagrees = true }
    if row.line.separator == ',' { layout.uses_commas = true }
  }

  layout
}

// One bad line refuses the whole list, since a lifter who was quietly dropped would have no
// platform.
fn read_rows(rows: [Row]) -> Reading {
  layout = layout_of(rows)
  var lifters = List<Lifter>(), names = Set<Text>(), problems = List<Text>()
  for row in rows {
    found = lifter_on(row, layout) catch bad {
      problems.push(row.problem(bad.reason))
      continue
    }

    lifter = found else continue
    if not names.add(lifter.identity()) {
      problems.push(row.problem("{lifter.name} is listed twice."))
    }

    lifters.push(lifter)
  }

  if layout.disagrees { problems.push("Two rows of headings disagree.") }
  if not problems.is_empty() { return :refused(problems) }
  roster = Roster.from(lifters)
    else return :refused(["A session has 1 to {max_lifters} lifters, and this has {lifters.size}."])
  :read(roster)
}

// Returns none for a good row that has no lifter, and fails for a bad row of any kind.
fn lifter_on(row: Row, layout: Layout) -> Lifter? {
  line = row.line
  if line.has_break() { fail BadLine { reason: line_break } }
  if row.role is :unclear_headings(reason) { fail misread(line, reason) }
  if row.role != :lifter { return none }
  lifter = as_lifter(line.cells, layout.columns) catch bad { fail misread(line, bad.reason) }
  if could_be_read_two_ways(line, layout, lifter) { fail BadLine { reason: may_not_follow } }
  lifter
}

// If a line wasn't split as it was meant to be, what's wrong with its cells is beside the point.
fn misread(line: Line, reason: Str) -> BadLine {
  if has_stray_semicolon(line) { BadLine { reason: stray_semicolon } } else { BadLine { reason } }
}

// A sheet with semicolons may have commas in its cells, as in "Silva, Ana; Kim; 70,5; 90". So the
// semicolon is only blamed if the commas would have made a likelier lifter.
fn has_stray_semicolon(line: Line) -> Bool {
  if line.separator != ';' { return false }
  by_commas = cells_of(line.text, ',')
  line.cells.size < without_coach.count <= by_commas.size
    or count_openers(line.cells) < count_openers(by_commas)
}

fn count_openers(cells: [Text]) -> Int { cells.count(cell => opener_in(cell) is not none) }

// A line that's typed below a spreadsheet's may follow its columns, or the dialog's example.
fn could_be_read_two_ways(line: Line, layout: Layout, by_headings: Lifter) -> Bool {
  is_typed = line.separator == ',' and not layout.uses_commas
  if not is_typed or layout.columns is none { return false }
  by_example = as_lifter(line.cells, none) catch _ { return false }
  by_example != by_headings
}

fn as_lifter(cells: [Text], headed: Columns?) -> Lifter {
  has_no_coach = cells.size == 3 and is_number(cells[1])
  columns = headed else if has_no_coach { without_coach } else { Columns {} }
  if cells.size > columns.count or cells.size <= columns.snatch {
    fail BadLine { reason: "it should have a name, a coach and two openers." }
  }

  parts = columns.name.map(column => Text(cells.get(column) else ""))
  name = parts.filter(part => part != "").join(" ")
  if name.is_empty() { fail BadLine { reason: "the lifter has no name." } }
  if is_number(name) { fail BadLine { reason: "the lifter’s name is a number." } }
  coach = if columns.coach is some(column) { coach_in(cells.get(column) else "") } else { "" }

  // In "Ana, 70, 90, 160", the total would otherwise be taken for an opener.
  if is_number(coach) { fail BadLine { reason: "{name}’s coach is a number." } }
  Lifter {
    name,
    coach,
    snatch: as_opener(cells[columns.snatch], name, :snatch),
    jerk: as_opener(cells.get(columns.jerk) else "", name, :jerk),
  }
}

fn as_opener(cell: Str, name: Str, half: Half) -> Opener {
  if cell.is_empty() {
    fail BadLine { reason: "{name} has no {half.label} opener." }
  }

  if opener_in(cell) is some(opener) { return opener }
  range = "whole kilos from {lightest_opener} to {heaviest_opener}"
  fail BadLine { reason: "{name}’s {half.label} should be {range}, not “{cell}”." }
}

fn opener_in(cell: Str) -> Opener? { Opener.of(try kilos_in(cell)) }
