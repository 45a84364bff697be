// Reads and writes the text that an organizer pastes.
import csv
import unicode
import ./headings { Columns, are_headings, columns_of, have_two_headings }
import ./roster {
  Half, Lifter, Opener, Roster, coach_in, heaviest_opener, lightest_opener, max_lifters,
}

pub type Reading = read(Roster) | refused(problems: List<Text>)

data BadLine { reason: Text }

const without_coach = Columns { coach: none, snatch: 1, jerk: 2, count: 3 }
const as_typed = csv.Leniency { quotes: :allow_bare, trim_around_quotes: true }

const line_break =
  "a quoted cell has a line break in it. Take the break out, so that the row is on one line."

const stray_semicolon = "it has a semicolon among its commas. "
  + "If that’s part of a cell, put the cell in double quotes. Otherwise make it a comma."

// One bad line refuses the whole list, since a lifter who was quietly dropped would have no
// platform.
pub fn parse(text: Str) -> Reading {
  lines = lines_of(text)
  rows = lines.map(line => cells_of(line, separator_of(line)))
  var layouts = List<Columns>(), problems = List<Text>(), headings_use_commas = false
  for index, cells in rows {
    if not is_heading_row(cells) { continue }
    if separator_of(lines[index]) == ',' { headings_use_commas = true }
    layouts.push(columns_of(cells) catch unclear {
      return :refused(["Line {index + 1}: {why_missplit(lines[index]) else unclear.reason}"])
    })
  }

  var lifters = List<Lifter>(), names = Set<Text>()
  for index, cells in rows {
    if lines[index].has('\n') {
      problems.push("Line {index + 1}: {line_break}")
      continue
    }

    if cells.is_empty() or is_heading_row(cells) { continue }
    lifter = as_lifter(cells, layouts.first()) catch bad {
      problems.push("Line {index + 1}: {why_missplit(lines[index]) else bad.reason}")
      continue
    }

    // A line that's typed below a spreadsheet's may follow its columns, or the dialog's example.
    is_typed = separator_of(lines[index]) == ',' and not headings_use_commas
    if is_typed and differs_without_headings(cells, lifter) {
      problems.push(
        "Line {index + 1}: it may not follow the headings. "
          + "Leave it out, and add it later with “Edit the lifters”."
      )
      continue
    }

    if not names.add(lifter.identity()) {
      problems.push("Line {index + 1}: {lifter.name} is listed twice.")
    }

    lifters.push(lifter)
  }

  if layouts.any(it => it != layouts[0]) { problems.push("Two rows of headings disagree.") }
  if not problems.is_empty() { return :refused(problems) }
  roster = Roster.from(lifters)
    else return :refused(["A session has 1 to {max_lifters} lifters, and this has {lifters.size}."])
  :read(roster)
}

pub fn write(roster: Roster) -> Text {
  lines = roster.lifters.map(it => "{quoted(it.name)}, {quoted(it.coach)}, {it.snatch}, {it.jerk}")
  lines.join("\n")
}

fn quoted(cell: Str) -> Text {
  if not cell.bytes.any(byte => byte is ',' | ';' | '"' | '\t') { return cell }
  `"` + cell.replace(`"`, `""`) + `"`
}

// If a quoted cell runs over several lines, the first gets them all. The others are left blank, so
// that every line keeps its number.
fn lines_of(text: Str) -> List<Text> {
  var lines = text.lines().map(line => Text(line)), opened: Int? = none
  for index in 0..lines.size {
    if lines[index].bytes.count(byte => byte == '"') % 2 == 0 { continue }
    if opened.take() is some(first) {
      lines[first] = lines[first..=index].join("\n")
      lines[first + 1..=index].fill("")
    } else if ends_inside_quotes(lines[index]) {
      opened = index
    }
  }

  lines
}

fn ends_inside_quotes(line: Str) -> Bool {
  separator = separator_of(line)
  _ = csv.rows(csv.repair(line, separator, leniency: as_typed), separator) catch bad {
    return bad.kind == :unclosed_quote
  }

  false
}

// If a refused line wasn't split as it was meant to be, what's wrong with its cells is beside the
// point.
fn why_missplit(line: Str) -> Text? {
  if line.has('\n') { return line_break }
  if separator_of(line) != ';' { return none }

  // A sheet with semicolons may have commas in its cells, as in "Silva, Ana; Kim; 70,5; 90".
  (by_commas, by_semicolons) = (cells_of(line, ','), cells_of(line, ';'))
  if by_semicolons.size < without_coach.count <= by_commas.size
      or by_semicolons.count(is_opener) < by_commas.count(is_opener) {
    return stray_semicolon
  }

  none
}

// Each line finds its own separator, so that a line can be typed below some from a spreadsheet.
fn separator_of(line: Str) -> csv.Separator {
  var unquoted = ""
  for index, part in line.split('"').list() {
    if index % 2 == 0 { unquoted.add(part) }
  }

  if unquoted.has('\t') { '\t' } else if unquoted.has(';') { ';' } else { ',' }
}

// Empty cells at the end are dropped, so a blank line has no cells.
fn cells_of(line: Str, separator: csv.Separator) -> List<Text> {
  repaired = csv.repair(line, separator, leniency: as_typed)
  rows = csv.rows(repaired, separator) catch _ { return [line] }
  var cells = rows.flat_map(row => row.map(cell => as_seen(cell)))
  while cells.last() == "" { _ = cells.pop() }
  cells
}

// Names that look alike on the page have to be alike, so this drops invisible marks and evens out
// the spaces. The two joiners stay, since they change the shapes of some scripts' letters.
fn as_seen(cell: Str) -> Text {
  parts = unicode.split_where(
    cell,
    letter => unicode.category(letter) == :format and letter is not '\u{200c}' | '\u{200d}',
  )
  unicode.words(parts.join("")).join(" ")
}

// A row that lacks one heading counts too, so that it's refused for that and not as a lifter.
fn is_heading_row(cells: [Text]) -> Bool {
  if not cells.any(cell => is_number(cell)) and have_two_headings(cells) { return true }
  cells.all(cell => kilos_in(cell) is none) and are_headings(cells)
}

fn as_lifter(cells: [Text], layout: Columns?) -> Lifter {
  has_no_coach = cells.size == 3 and is_number(cells[1])
  columns = layout else if has_no_coach { without_coach } else { Columns {} }
  if cells.size > columns.count or cells.size <= columns.snatch {
    fail BadLine { reason: "it should have a name, a coach and two openers." }
  }

  parts = columns.name.map(column => Text(cells.get(column) else ""))
  name = parts.filter(part => part != "").join(" ")
  if name.is_empty() { fail BadLine { reason: "the lifter has no name." } }
  if is_number(name) { fail BadLine { reason: "the lifter’s name is a number." } }
  coach = if columns.coach is some(column) { coach_in(cells.get(column) else "") } else { "" }

  // In "Ana, 70, 90, 160", the total would otherwise be taken for an opener.
  if is_number(coach) { fail BadLine { reason: "{name}’s coach is a number." } }
  Lifter {
    name,
    coach,
    snatch: as_opener(cells[columns.snatch], name, :snatch),
    jerk: as_opener(cells.get(columns.jerk) else "", name, :jerk),
  }
}

fn differs_without_headings(cells: [Text], lifter: Lifter) -> Bool {
  other = as_lifter(cells, none) catch _ { return false }
  other != lifter
}

fn as_opener(cell: Str, name: Str, half: Half) -> Opener {
  if cell.is_empty() {
    fail BadLine { reason: "{name} has no {half.label} opener." }
  }

  if kilos_in(cell) is some(kilos) and Opener.of(kilos) is some(opener) { return opener }
  range = "whole kilos from {lightest_opener} to {heaviest_opener}"
  fail BadLine { reason: "{name}’s {half.label} should be {range}, not “{cell}”." }
}

fn is_opener(cell: Text) -> Bool {
  kilos_in(cell) is some(kilos) and Opener.of(kilos) is not none
}

fn kilos_in(cell: Str) -> Int? { without_kg(cell).to_int() }

// Any number counts, such as a lot or a body weight, whether or not it could be an opener.
fn is_number(cell: Str) -> Bool {
  signed = without_kg(cell).replace("−", "-").replace(",", ".")
  (whole, fraction) = (signed.strip_prefix("-") else signed.strip_prefix("+") else signed).cut('.')
  digits = "{whole.trim()}{fraction else ""}"
  not digits.is_empty() and digits.chars.all(it => unicode.is_digit(it))
}

fn without_kg(cell: Str) -> Text {
  lower = cell.lower_ascii()
  (lower.strip_suffix("kg") else lower).trim()
}
