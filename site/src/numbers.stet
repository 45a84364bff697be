// Tells which cells of a pasted list are numbers.
import unicode

// A whole number, with or without "kg".
pub fn kilos_in(cell: Str) -> Int? { without_kg(cell).to_int() }

// Any number counts, such as a lot or a body weight, whether or not it could be an opener.
pub fn is_number(cell: Str) -> Bool {
  signed = without_kg(cell).replace("−", "-").replace(",", ".")
  (whole, fraction) = (signed.strip_prefix("-") else signed.strip_prefix("+") else signed).cut('.')
  digits = "{whole.trim()}{fraction else ""}"
  not digits.is_empty() and digits.chars.all(it => unicode.is_digit(it))
}

fn without_kg(cell: Str) -> Text {
  lower = cell.lower_ascii()
  (lower.strip_suffix("kg") else lower).trim()
}
