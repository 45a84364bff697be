// How numbers and lists are put into words.

// Lengths of time have units, so that they can't be taken for times of day.
pub fn duration(seconds: Int) -> Text {
  if seconds < 60 { return "{seconds}s" }
  if seconds % 60 == 0 { return "{seconds / 60} min" }
  "{seconds / 60}m {(seconds % 60).zero_pad(2)}s"
}

// `seconds` counts from midnight, and may run into the day before or after.
pub fn time_of_day(seconds: Int) -> Text {
  minutes = seconds.floor_mod(24 * 3600) / 60
  "{(minutes / 60).zero_pad(2)}:{(minutes % 60).zero_pad(2)}"
}

pub fn exact_time_of_day(seconds: Int) -> Text {
  "{time_of_day(seconds)}:{seconds.floor_mod(60).zero_pad(2)}"
}

// Gives the seconds only if there are any.
pub fn brief_time_of_day(seconds: Int) -> Text {
  if seconds % 60 == 0 { time_of_day(seconds) } else { exact_time_of_day(seconds) }
}

pub fn listed(items: [Text]) -> Text {
  if items.size < 2 { return items.join("") }
  "{items[..items.size - 1].join(", ")} and {items[items.size - 1]}"
}

pub fn shortened(name: Str, letters: Int) -> Text {
  if name.char_count() <= letters { return name }
  var short = ""
  for letter in name.chars {
    if short.char_count() < letters - 1 { short.push_char(letter) }
  }

  "{short}…"
}

expect shortened("Tomás", 5) == "Tomás" and shortened("Tomás Vega", 5) == "Tomá…"
expect [0, 59, 60, 126].map(it => duration(it)) == ["0s", "59s", "1 min", "2m 06s"]
expect time_of_day(36_119) == "10:01" and exact_time_of_day(-1) == "23:59:59"
expect brief_time_of_day(36_060) == "10:01" and brief_time_of_day(36_090) == "10:01:30"
expect listed(["a"]) == "a" and listed(["a", "b", "c"]) == "a, b and c"
