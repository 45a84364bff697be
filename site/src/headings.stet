// Works out from a spreadsheet's headings which column holds what. A column's position never
// settles that, so headings that leave it open are refused.
import unicode
import ./numbers { is_number, kilos_in }
import ./wording { listed }

// Which cell holds what, and how many cells a line may have. A name may be in two cells.
pub data Columns {
  name: List<Int> = [0],
  coach: Int? = 1,
  snatch: Int = 2,
  jerk: Int = 3,
  count: Int = 4,
}

pub data Unclear { reason: Text }

table Field | heading: Str | label: Str {
  name      | "Name"       | "the lifter’s name"
  coach     | "Coach"      | "the coach"
  snatch    | "Snatch"     | "the snatch opener"
  jerk      | "C&J"        | "the clean and jerk opener"
}

data Heading { column: Int, typed: Text, words: List<Text> }

fn Heading.new(column: Int, typed: Str) -> Heading {
  spelled = typed.lower_ascii().replace(" & ", "&").replace("c&j", "cj").replace("#", " no ")

  // "FirstName" and "Snatch1" are two words each, but "2021" is one.
  var spaced = "", is_in_number = false
  for letter in spelled.replace("name", " name").chars {
    if letter == '1' and not is_in_number { spaced.push(' ') }
    spaced.push_char(letter)
    is_in_number = letter.is_digit()
  }

  parts =
    unicode.split_where(spaced, letter => not (unicode.is_letter(letter) or letter.is_digit()))
  Heading { column, typed, words: parts.filter(part => part != "").map(part => Text(part)) }
}

fn Heading.mentions(self, field: Field) -> Bool {
  match field {
    :name => not @contains("coach")
      and (["name", "lifter", "athlete"].any(it => @contains(it)) or @words is ["first" | "last"])
    :coach => @contains("coach")
    :snatch => @contains("snatch")
    :jerk => @contains("jerk") or @words.has("cj")
  }
}

fn Heading.contains(self, part: Str) -> Bool { @words.any(word => word.contains(part)) }

// A plain word leaves no doubt, a likely one will do if there's no plain heading, and a foreign one
// shows that the column holds something else. Some words also say that a lift is the opener.
table Sense     | is_plain: Bool | is_understood: Bool | says_opener: Bool {
  plain         | true           | true                | false
  plain_opener  | true           | true                | true
  likely        | false          | true                | false
  likely_opener | false          | true                | true
  foreign       | false          | false               | false
  unknown       | false          | false               | false
}

// "Declared" only describes a weight, as "starting" does. But a score sheet has a declaration as a
// column of its own, which the lifter may still change, so that gives way to "Snatch 1".
table sense(field: Field, word: Str) -> Sense {
  :name or :coach  | "name" or "names" or "full"        => :plain
  :name            | "lifter" or "lifters" or "athlete" or "athletes" => :plain
  :coach           | "coach" or "coaches"               => :plain
  :snatch          | "snatch"                           => :plain
  :jerk            | "clean" or "and" or "jerk" or "cj" => :plain
  :snatch or :jerk | "opener" or "opening" or "first" or "1st" or "1" => :plain_opener
  :snatch or :jerk | "openers" or "declared" or "start" or "starting" => :plain_opener
  :snatch or :jerk | "attempt" or "weight" or "kg"      => :plain
  :snatch or :jerk | "declaration"                      => :likely_opener
  :snatch or :jerk | "planned" or "lift"                => :likely
  :snatch or :jerk | "in" or "kgs" or "kilos"           => :likely
  :name or :coach  | "first" or "given" or "fore"       => :likely
  :name or :coach  | "last" or "family" or "sur"        => :likely
  :name or :coach  | "s" or "of" or "the" or "and"      => :likely
  :name            | "competitor" or "participant" or "entrant" => :likely
  :coach           | "head" or "personal"               => :likely
  :snatch or :jerk | "pb" or "pr" or "best" or "record" or "total" => :foreign
  :name or :coach  | "phone" or "mobile" or "tel" or "email" or "mail" => :foreign
  :name or :coach  | "id" or "number" or "no"           => :foreign
  :name            | "club" or "team"                   => :foreign
  _                | _                                  => :unknown
}

fn Heading.could_be(self, field: Field) -> Bool { @mentions(field) and not @is_foreign(field) }

fn Heading.is_foreign(self, field: Field) -> Bool {
  @words.any(word => sense(field, word) == :foreign)
}

// Whether it's headed as this lift's opener, even among words that the page doesn't know.
fn Heading.is_opener(self, lift: Field) -> Bool {
  if @is_foreign(lift) { return false }

  // "Opener" and "SN opener" could be either lift's, whereas "Start time" is neither's.
  if not @mentions(:snatch) and not @mentions(:jerk) { return @contains("opener") }

  // The word may be run together with the lift's, as in "FirstSnatch".
  rest = @words.join(" ").replace("snatch", " ").replace("clean", " ").replace("jerk", " ")
  @mentions(lift)
    and (@contains("opener") or rest.words().list().any(it => sense(lift, it).says_opener))
}

fn Heading.is_plain(self, field: Field) -> Bool { @words.all(word => sense(field, word).is_plain) }

fn Heading.is_understood(self, field: Field) -> Bool {
  // The order matters here, since a coach's club isn't a coach.
  if field == :coach and @words is ["club" | "team", "coach"] { return true }
  @words.all(word => sense(field, word).is_understood)
}

type NamePart = first | last | whole

fn Heading.name_part(self) -> NamePart {
  is_first = @words.any(word => word is "first" | "given" | "fore")
  is_last = @words.any(word => word is "last" | "family" | "sur")
  if is_first == is_last { :whole } else if is_first { :first } else { :last }
}

fn headings_in(cells: [Text]) -> List<Heading> {
  List.filled_by(cells.size, column => Heading(column, cells[column]))
}

const required: List<Field> = [:name, :snatch, :jerk]

// A row that lacks one heading counts too, so that it's refused for that and not as a lifter.
pub fn is_heading_row(cells: [Text]) -> Bool {
  // A line with whole kilos may be a lifter's, whatever its words.
  if cells.any(cell => kilos_in(cell) is not none) { return false }
  row = headings_in(cells)
  mentioned = required.count(field => row.any(heading => heading.mentions(field)))
  if mentioned != 2 { return mentioned == required.size }

  // Two headings' words can turn up by chance, so they need more proof than three. Any number
  // counts against them, since "Lifter 1, CJ, 70.5, 90.5" is a lifter with mistyped weights. And
  // they have to be in different cells, unlike those in a title such as "Snatch and jerk".
  not cells.any(cell => is_number(cell))
    and row.count(heading => required.any(field => heading.mentions(field))) >= 2
}

spec fn is_headed(cells: [Text], column: Int, field: Field) -> Bool {
  any it in headings_in(cells) {
    it.column == column and it.mentions(field) and it.is_understood(field)
  }
}

spec fn passes_over_opener(cells: [Text], column: Int, lift: Field) -> Bool {
  row = headings_in(cells)
  not row[column].is_opener(lift) and any it in row { it.is_opener(lift) }
}

pub fn columns_of(cells: [Text]) -> Columns {
  // A column that's headed as the opener is never passed over for one that isn't.
  claim if succeeds {
    not passes_over_opener(cells, result.snatch, :snatch)
      and not passes_over_opener(cells, result.jerk, :jerk)
  }

  // A column is only read as what its heading says, and only if every word there is understood.
  claim if succeeds {
    is_headed(cells, result.snatch, :snatch)
      and is_headed(cells, result.jerk, :jerk)
      and (if result.coach is some(column) { is_headed(cells, column, :coach) })
      and every column in result.name { is_headed(cells, column, :name) }
  }

  // No column is read as two things.
  claim if succeeds {
    result.snatch != result.jerk
      and result.coach != result.snatch
      and result.coach != result.jerk
      and every column in result.name {
        column != result.snatch and column != result.jerk and result.coach != column
      }
  }

  row = headings_in(cells)
  check_none_missing(row)
  name = name_columns(row)
  coach = coach_column(row)
  snatch = opener_column(row, :snatch)
  jerk = opener_column(row, :jerk)
  if snatch == jerk
      or coach == snatch
      or coach == jerk
      or name.any(it => it == snatch or it == jerk or coach == it) {
    fail Unclear { reason: "the name, the coach and each opener need columns of their own." }
  }

  for column in name { check_understood(row[column], :name) }
  if coach is some(column) { check_understood(row[column], :coach) }
  check_understood(row[snatch], :snatch)
  check_understood(row[jerk], :jerk)
  Columns { name, coach, snatch, jerk, count: cells.size }
}

fn check_none_missing(row: [Heading]) {
  missing = required.filter(field => not row.any(it => it.could_be(field)))
  first = missing.first() else return

  // If both openers are missing, rivals for the name or the coach are reported first.
  if missing == [:snatch, :jerk] { _ = (name_columns(row), coach_column(row)) }

  // The advice is only given if it's the one heading that the row lacks.
  advice = if missing.size == 1 { " It can be called “{first.heading}”." } else { "" }
  fail Unclear { reason: "no heading gives {first.label}.{advice}" }
}

// Having no rival isn't enough, since the sheet may not have the right column at all.
fn check_understood(heading: Heading, field: Field) {
  if heading.mentions(field) and heading.is_understood(field) { return }
  fail Unclear {
    reason: "“{heading.typed}” may not be {field.label}. "
      + "Rename it to “{field.heading}” if it is, or else to “Other”.",
  }
}

fn name_columns(row: [Heading]) -> List<Int> {
  candidates = row.filter(it => it.could_be(:name))
  firsts = candidates.filter(it => it.name_part() == :first)
  lasts = candidates.filter(it => it.name_part() == :last)
  if firsts is [first] and lasts is [last] { return [first.column, last.column] }

  // Beside "Surname", "Name" may be the whole name or its other half.
  if firsts.size + lasts.size > 0 and candidates.size > 1 { fail rivalry(candidates, :name) }
  [settle(candidates, :name)]
}

fn coach_column(row: [Heading]) -> Int? {
  candidates = row.filter(it => it.could_be(:coach))
  if candidates.is_empty() { return none }
  settle(candidates, :coach)
}

fn opener_column(row: [Heading], lift: Field) -> Int {
  column = settle(row.filter(it => it.could_be(lift)), lift)
  if row[column].is_opener(lift) or not row.any(it => it.is_opener(lift)) { return column }
  fail rivalry(row.filter(it => it.could_be(lift) or it.is_opener(lift)), lift)
}

// Takes the only candidate, or else the only plain one.
fn settle(candidates: [Heading], field: Field) -> Int {
  claim succeeds == (candidates.size == 1 or candidates.count(it => it.is_plain(field)) == 1)
  claim if succeeds {
    any it in candidates {
      it.column == result and (candidates.size == 1 or it.is_plain(field))
    }
  }

  if candidates is [only] { return only.column }
  plain = candidates.filter(it => it.is_plain(field))
  if plain is [plainest] { return plainest.column }
  fail rivalry(candidates, field)
}

fn rivalry(candidates: [Heading], field: Field) -> Unclear {
  rivals = listed(candidates.map(it => "“{it.typed}”"))
  Unclear {
    reason: "{rivals} could each be {field.label}. Rename the ones that aren’t to “Other”.",
  }
}
