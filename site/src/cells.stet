// Cuts pasted text into lines and cells, without asking what the cells mean.
import csv
import unicode

// Lines count from 1, as they do in a refusal.
pub data Line { number: Int, text: Text, separator: csv.Separator, cells: List<Text> }

pub fn Line.has_break(self) -> Bool { @text.has('\n') }

const as_typed = csv.Leniency { quotes: :allow_bare, trim_around_quotes: true }

pub fn lines_of(text: Str) -> List<Line> {
  var lines = List<Line>()
  for line in take joined_lines(text) {
    separator = separator_of(line)
    cells = cells_of(line, separator)
    lines.push(Line { number: lines.size + 1, text: line, separator, cells })
  }

  lines
}

// If a quoted cell runs over several lines, the first gets them all. The others are left blank, so
// that every line keeps its number.
fn joined_lines(text: Str) -> List<Text> {
  var lines = text.lines().map(line => Text(line)), opened: Int? = none
  for index in 0..lines.size {
    if lines[index].bytes.count(byte => byte == '"') % 2 == 0 { continue }
    if opened.take() is some(first) {
      lines[first] = lines[first..=index].join("\n")
      lines[first + 1..=index].fill("")
    } else if ends_inside_quotes(lines[index]) {
      opened = index
    }
  }

  lines
}

fn ends_inside_quotes(line: Str) -> Bool {
  separator = separator_of(line)
  _ = csv.rows(csv.repair(line, separator, leniency: as_typed), separator) catch bad {
    return bad.kind == :unclosed_quote
  }

  false
}

// Each line finds its own separator, so that a line can be typed below some from a spreadsheet.
fn separator_of(line: Str) -> csv.Separator {
  var unquoted = ""
  for index, part in line.split('"').list() {
    if index % 2 == 0 { unquoted.add(part) }
  }

  if unquoted.has('\t') { '\t' } else if unquoted.has(';') { ';' } else { ',' }
}

// Empty cells at the end are dropped, so a blank line has no cells.
pub fn cells_of(line: Str, separator: csv.Separator) -> List<Text> {
  repaired = csv.repair(line, separator, leniency: as_typed)
  rows = csv.rows(repaired, separator) catch _ { return [line] }
  var cells = rows.flat_map(row => row.map(cell => as_seen(cell)))
  while cells.last() == "" { _ = cells.pop() }
  cells
}

// Names that look alike on the page have to be alike, so this drops invisible marks and evens out
// the spaces. The two joiners stay, since they change the shapes of some scripts' letters.
fn as_seen(cell: Str) -> Text {
  parts = unicode.split_where(
    cell,
    letter => unicode.category(letter) == :format and letter is not '\u{200c}' | '\u{200d}',
  )
  unicode.words(parts.join("")).join(" ")
}

// Writes a cell so that it's cut out again as it was.
pub fn quoted(cell: Str) -> Text {
  if not cell.bytes.any(byte => byte is ',' | ';' | '"' | '\t') { return cell }
  `"` + cell.replace(`"`, `""`) + `"`
}
