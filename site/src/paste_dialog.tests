import test_tabs { BrowserTab, css, open_tab }
import ./helpers {
  five_lifters, lineup, open_five, open_plan, paste_list, pinned_on, plan_of, saved,
}

with test_tabs

test "a pasted list replaces the sample, and is still there after a reload" {
  tab = open_tab("/")
  expect tab.texts(css(".kicker")) == ["A made-up session · 14 lifters, 4 platforms"]
  tab.click("Paste your lifters")
  expect tab.is_disabled("Share out the platforms")
  tab.type(css("textarea"), five_lifters)
  expect tab.texts(css("#reading p")) == ["Found 5 lifters and 2 coaches."]
  tab.click("Share out the platforms")
  tab.reload()
  expect tab.texts(css(".kicker")) == ["5 lifters, 4 platforms"]
  tab.click("Edit the lifters")
  expect tab.value(css("textarea")) == five_lifters
}

test "a list with a mistake can't be used, and canceling changes nothing" {
  tab = open_tab("/")
  before = tab.screen()
  tab.click("Paste your lifters")
  tab.type(css("textarea"), "Ana, Kim, 70, 90\nBea, Kim, 74")
  expect tab.texts(css("#reading p")) == ["Line 2: Bea has no clean and jerk opener."]
  expect tab.is_disabled("Share out the platforms")
  tab.type(css("textarea"), "x\n".repeat(7))
  expect tab.texts(css("#reading p"))[5] == "And 2 more."
  tab.click("Cancel")
  expect tab.screen() == before
}

test "Escape doesn't throw away a list that's being typed" {
  set_time_limit(120s)
  tab = open_tab("/")
  tab.click("Paste your lifters")
  tab.type(css("textarea"), five_lifters)
  tab.press("escape")
  expect tab.count(css("dialog")) == 0
  tab.click("Paste your lifters")
  expect tab.value(css("textarea")) == five_lifters
}

type Interruption = escape | reload | other_tab

test "a typed list lasts through anything, until it's canceled or shared out" {
  set_time_limit(5m)
  (tab, typed) = (open_five(), "Zoe,50,60")
  tab.click("Edit the lifters")
  tab.type(css("textarea"), typed)
  match each(Interruption.all) {
    :escape => tab.press("escape")
    :reload => tab.reload()
    :other_tab => open_tab("/").click("Pin Ana")
  }

  if tab.count(css("dialog")) == 0 { tab.click("Edit the lifters") }
  expect tab.value(css("textarea")) == typed

  (button, left) = each(("Cancel", five_lifters), ("Share out the platforms", "Zoe, , 50, 60"))
  tab.click(button)
  tab.reload()
  tab.click("Edit the lifters")
  expect tab.value(css("textarea")) == left
}

test "a list that was put aside warns that it would undo a later change" {
  set_time_limit(120s)
  tab = open_five()
  tab.click("Edit the lifters")
  tab.type(css("textarea"), "{five_lifters}\nZoe")
  expect not tab.has_text(css("#reading"), "have changed")
  tab.press("escape")
  tab.click("Eve")
  tab.type("Snatch opener", "80")
  tab.click("Save")
  tab.click("Edit the lifters")
  tab.type(css("textarea"), "{five_lifters}\nZoe, 50, 60")
  expect tab.texts(css("#reading p")) == [
    "The lifters have changed since you began this list. Sharing it out will undo that.",
    "Found 6 lifters and 2 coaches.",
    replaces_kept,
  ]
}

test "a spreadsheet's unclear heading is pointed out, and can be put right" {
  tab = open_tab("/")
  text = """
    Last Name, First Name, Coach phone, Coach, Snatch, C&J PB, Snatch opener, C&J opener
    Chen, Ruby, 555-0100, Kim, 80, 105, 70, 90
    Chen, Amy, 555-0101, Lee, 85, 110, 74, 100
    """
  tab.click("Paste your lifters")
  tab.type(css("textarea"), text)
  expect tab.has_text(css("#reading"), "“Snatch” and “Snatch opener” could each be")
  expect tab.is_disabled("Share out the platforms")
  tab.type(css("textarea"), text.replace("Snatch,", "Other,"))
  tab.click("Share out the platforms")
  tab.click("Edit the lifters")
  expect tab.value(css("textarea")) == "Amy Chen, Lee, 74, 100\nRuby Chen, Kim, 70, 90"
}

test "a row of headings may come again, unless it disagrees with the first" {
  tab = open_tab("/")
  first = "Name, Coach, Snatch, C&J\nAna, Kim, 70, 90"
  tab.click("Paste your lifters")
  tab.type(css("textarea"), "{first}\nName, Coach, Snatch, C&J\nBea, Kim, 74, 100")
  expect tab.texts(css("#reading p")) == ["Found 2 lifters and 1 coach."]
  tab.type(css("textarea"), "{first}\nName, Coach, C&J, Snatch\nBea, Kim, 100, 74")
  expect tab.texts(css("#reading p")) == ["Two rows of headings disagree."]
}

test "the order of the names changes nothing on the page, even where openers tie" {
  set_time_limit(120s)
  lines = List.filled_by(7, i => "Lifter {i}, Coach {i % 3}, {80 + i % 2}, 100")
  (first, second) = (open_tab("/"), open_tab("/", browser: "another"))
  paste_list(first, lines.join("\n"))
  paste_list(second, lines.reversed().join("\n"))
  expect first.count(css(".ranking li")) == 7
  expect first.screen() == second.screen()
}

test "sending the same list again keeps the moves that were made by hand" {
  tab = open_five()
  tab.click("Swap Cleo")
  tab.click("Swap with Bea")
  paste_list(tab, five_lifters)
  expect lineup(tab, 1) == ["Cleo", "Dina"]
}

test "the largest session is shared out" {
  set_time_limit(120s)
  tab = open_tab("/")
  paste_list(tab, forty_lifters())
  expect tab.count(css(".ranking li")) == 40
}

test "pins hold through a new list, however the names are capitalized" {
  set_time_limit(120s)
  tab = open_five()
  tab.click("Pin Ana")
  tab.click("Pin Bea")

  // Only their pins now keep these two of Kim's apart, and Abi shifts everyone's position.
  tab.click("Coaches first")
  (ana, bea) = each(("Ana", "Bea"), ("ana", "BEA"))
  paste_list(tab, five_lifters.replace("Ana", ana).replace("Bea", bea) + "\nAbi, Lee, 60, 80")
  expect tab.count(css(".toast")) == 0
  tab.reload()
  expect tab.count(css(".lifter")) == 6
  expect pinned_on(tab, 1) == [bea] and pinned_on(tab, 2) == [ana]
}

test "a pin and the kept plan last when a name's apostrophe is retyped" {
  set_time_limit(120s)
  text = five_lifters.replace("Ana", "Jo O’Neil")
  tab = open_plan(plan_of(text, 2).with_platforms([0, 1, 0, 1, 1]))
  tab.click("Pin Jo O’Neil")
  paste_list(tab, text.replace("’", "'"))
  expect pinned_on(tab, 2) == ["Jo O'Neil"] and tab.count(css(".toast")) == 0
  tab.click("Back to the kept plan")
  expect lineup(tab, 2) == ["Jo O'Neil", "Cleo", "Eve"] and pinned_on(tab, 2) == []
}

test "the page says whose pins a new list has lost, and undo brings them back" {
  tab = open_five()
  for name in ["Ana", "Cleo", "Eve"] { tab.click("Pin {name}") }
  paste_list(tab, "Anna, Kim, 70, 90\nBea, Kim, 74, 100\nCleo, Lee, 78, 95")
  expect tab.is_visible("Pinned, but not on the new list: Ana and Eve.")
  expect pinned_on(tab, 1) == [] and pinned_on(tab, 2) == ["Cleo"]
  tab.click("Undo")
  expect pinned_on(tab, 2) == ["Ana", "Cleo", "Eve"]
}

test "lifters whose coach is a dash or a word for nobody are strangers" {
  set_time_limit(120s)
  (tab, blank) = (open_tab("/"), open_tab("/", browser: "another"))
  coaches = each(["-", "-", "-", "-"], ["-", "—", "N/A", "tbc"])
  names = ["Ana", "Bea", "Cleo", "Dina"]
  tab.click("Paste your lifters")
  tab.type(css("textarea"), List.filled_by(4, i => "{names[i]}, {coaches[i]}, 70, 90").join("\n"))
  found = tab.texts(css("#reading p"))
  tab.click("Share out the platforms")
  tab.click("Coaches first")
  expect [1, 2, 3, 4].map(platform => lineup(tab, platform).size) == [1, 1, 1, 1]
  expect found == ["Found 4 lifters and 0 coaches."]

  paste_list(blank, names.map(name => "{name}, , 70, 90").join("\n"))
  blank.click("Coaches first")
  expect tab.screen() == blank.screen()
}

fn shown_as_read(tab: BrowserTab) -> List<Text> {
  tab.texts(css(".roster-table td")).chunks(4).map(row => row.join(" | "))
}

test "the dialog shows each lifter as read, and follows the typing" {
  set_time_limit(120s)
  tab = open_tab("/")
  tab.click("Paste your lifters")
  expect tab.count(css(".roster-table")) == 0
  tab.type(css("textarea"), "A4, Ana, 70, 90")
  expect tab.texts(css(".roster-table th")) == ["Name", "Coach", "Snatch", "C&J"]
  expect shown_as_read(tab) == ["A4 | Ana | 70 | 90"]
  tab.type(css("textarea"), "Name, Trainer, Snatch, C&J\nAna, Kim, 70, 90")
  expect shown_as_read(tab) == ["Ana | no coach | 70 | 90"]
  tab.type(css("textarea"), "Eve, Na, 70, 90\nAna, —, 71, 91\nCleo, N/A, 72 kg, 92")
  expect shown_as_read(tab)
    == ["Ana | no coach | 71 | 91", "Cleo | no coach | 72 | 92", "Eve | Na | 70 | 90"]
  tab.type(css("textarea"), "Ana, Kim, 70, 90\nBea")
  expect tab.count(css(".roster-table")) == 0
  expect tab.count(css(".ranking li")) == 14
}

fn forty_lifters() -> Text {
  List.filled_by(40, i => "L{i}, C{i % 9}, {60 + 2 * i}, {80 + 3 * i}").join("\n")
}

test "the lifters who are shown are those who are shared out, in the largest session too" {
  set_time_limit(120s)
  tab = open_tab("/")
  tab.click("Paste your lifters")
  tab.paste(css("textarea"), forty_lifters())
  cells = tab.texts(css(".roster-table td"))
  shown = cells.chunks(4).map(row => "{row[0]} {row[2]} / {row[3]} kg · {row[1]}")
  tab.click("Share out the platforms")
  cards = tab.texts(css(".lifter .name, .lifter small")).chunks(2).map(card => card.join(" "))
  expect shown.size == 40 and shown.sorted() == cards.sorted()
}

test "with 40 lifters on a phone, the text, the table and both buttons are in view" {
  set_time_limit(120s)
  tab = open_tab("/")
  (width, height) = each((390, 800), (360, 640))
  tab.resize(width, height)
  tab.click("Pin Ren Sato")  // The word about the kept plan needs room too.
  tab.click("Paste your lifters")
  tab.paste(css("textarea"), forty_lifters().replace("L0", "Wolfeschlegelstein".repeat(3)))
  frame = tab.bounding_box(css("dialog"))
  expect frame.y >= 0.0 and frame.y + frame.height <= F64(height)
  for part in [css("textarea"), css(".roster-table"), "Cancel", "Share out the platforms"] {
    box = tab.bounding_box(part)
    expect box.y >= frame.y and box.y + box.height <= frame.y + frame.height
    expect box.x >= 0.0 and box.x + box.width <= F64(width)
  }

  table = tab.bounding_box(css(".roster-table"))
  expect table.height >= 90.0 and tab.bounding_box(css("textarea")).height >= 90.0
  expect not tab.overflows_horizontally(css(".roster-table"))
  tab.scroll_by(css(".roster-table"), 0.0, 5000.0)
  expect tab.bounding_box(css(".roster-table tbody tr:last-child")).overlaps(table)
}

const replaces_kept = "The lifters differ, so sharing out will replace the kept plan."

test "the dialog says when a list would replace the kept plan, and undo brings that back" {
  set_time_limit(120s)
  (tab, two) = (open_tab("/"), "Ana, Kim, 70, 90\nBea, Kim, 74, 100")
  three = "{two}\nCleo, Lee, 78, 95"
  paste_list(tab, three)

  // The plan is the kept one so far, so there's nothing to lose.
  tab.click("Edit the lifters")
  tab.type(css("textarea"), two)
  expect not tab.has_text(css("dialog"), "kept plan")
  tab.click("Cancel")

  tab.click("Pin Ana")
  before = saved(tab)
  tab.click("Edit the lifters")
  for same in [three.replace("74", "75"), three.replace("Ana", "ANA").replace("Lee", "Kim")] {
    tab.type(css("textarea"), same)
    expect not tab.has_text(css("dialog"), "kept plan")
  }

  for other in ["{three}\nDi, 50, 60", three.replace("Ana", "Anna"), Text(two)] {
    tab.type(css("textarea"), other)
    expect tab.is_visible(replaces_kept)
  }

  tab.click("Share out the platforms")
  expect tab.count(css("dialog")) == 0 and not tab.is_visible("Back to the kept plan")
  tab.click("Undo")
  expect saved(tab) == before and tab.is_visible("Back to the kept plan")
}
