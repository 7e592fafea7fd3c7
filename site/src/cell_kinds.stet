// What one pasted cell or row could be, going by its own text alone.
import unicode
import ./money

pub fn has_digit(cell: Str) -> Bool { cell.bytes.any(byte => byte.is_digit()) }

pub fn is_dash(cell: Str) -> Bool { cell is "-" | "–" | "—" }

pub fn is_unrecorded(cell: Str) -> Bool {
  // No figure, not even a 0, is ever passed over as a missing record.
  claim if result {
    every byte in cell.bytes { byte is not '0'..='9' }
  }

  is_dash(cell) or cell.lower_ascii() is "" | "?" | "na" | "n/a" | "#n/a" | "nan"
}

// It may have a decimal point or a decimal comma.
pub fn is_amount(cell: Str) -> Bool {
  money.read_numeral(cell, false) is not none or money.read_numeral(cell, true) is not none
}

// An amount with no currency symbol.
pub fn is_bare_number(cell: Str) -> Bool {
  (money.read_numeral(cell, false) else money.read_numeral(cell, true))?.symbol == ""
}

// 2021 is one, and 2,021 isn't.
pub fn is_plain_year(cell: Str) -> Bool { cell.to_int() is some(1900..=2199) }

// The year in a cell that's written like an amount, as 2,021 or 2021.00 is.
pub fn formatted_year(cell: Str, has_decimal_comma: Bool) -> Int? {
  numeral = try money.read_numeral(cell, has_decimal_comma)
  is_bare = numeral.symbol.is_empty() and numeral.fraction.is_empty()
  if is_bare and is_plain_year(numeral.whole) { numeral.whole.to_int() } else { none }
}

pub fn is_year_in_any_format(cell: Str, has_decimal_comma: Bool) -> Bool {
  is_plain_year(cell) or formatted_year(cell, has_decimal_comma) is not none
}

// "£000" is, and "£000s" isn't. It may head the claim years, but among payments it's an amount
// of 0.
pub fn is_currency_and_000(cell: Str) -> Bool {
  symbol = money.read_numeral(cell, false)?.symbol else ""
  not symbol.is_empty() and cell.trim_prefix(symbol).trim() == "000"
}

// "$000" and "(000s)" both have, so such a word may be part of a heading though it has digits.
pub fn has_no_digits_but_000(word: Str) -> Bool {
  word.bytes.filter(byte => byte.is_digit()) == "000"
}

pub fn is_premium_heading(cell: Str) -> Bool { cell.lower_ascii().contains("premium") }

pub fn is_year_heading(cell: Str) -> Bool {
  cell.lower_ascii() is "year" | "claim year" | "accident year" | "report year" | "policy year"
}

// They differ only in their number, as "Age 1" and "Age 2" do. If they have several, none may
// fall, so that "0-12" is like "12-24", but "2024-26" isn't.
pub fn are_numbered_alike(first: Str, next: Str) -> Bool {
  (before, after) = (words_and_numbers(first), words_and_numbers(next))
  if first == next or before.size != after.size { return false }
  has_several = before.count(has_digit) > 1
  for at, part in before {
    if part == after[at] { continue }
    if not (has_digit(part) and has_digit(after[at])) { return false }
    if has_several and (part.to_float(), after[at].to_float()) is (some(from), some(to)) {
      if to < from { return false }
    }
  }

  true
}

// "Age 1.5 (net)" is "Age ", "1.5" and " (net)".
fn words_and_numbers(cell: Str) -> List<Text> {
  var parts = List<Text>(), start = 0
  for end in 1..=cell.size {
    if end < cell.size and is_in_number(cell, end) == is_in_number(cell, start) { continue }
    parts.push(cell[start..end])
    start = end
  }

  parts
}

fn is_in_number(cell: Str, at: Int) -> Bool {
  is_mark = cell[at] is '.' | ',' and 0 < at < cell.size - 1
  if is_mark { cell[at - 1].is_digit() and cell[at + 1].is_digit() } else { cell[at].is_digit() }
}

pub fn has_stray_quote(cell: Str) -> Bool {
  inside = cell.strip_prefix("\"")?.strip_suffix("\"") else cell
  inside.has('"') or cell == "\"\""
}

pub fn without_quotes(row: [Text]) -> List<Text> { row.map(cell => cell.replace("\"", "")) }

pub fn without_blanks(row: [Text]) -> List<Text> { row.filter(cell => not cell.is_empty()) }

// Trims each cell, and leaves out the empty ones that end the row.
pub fn tidy(row: [Text]) -> List<Text> {
  var cells = row.map(cell => "{unicode.trim(cell)}")
  cells.truncate((cells.find_last_where(cell => not cell.is_empty()) else return []) + 1)
  cells
}

pub fn could_be_title(row: [Text]) -> Bool {
  without_blanks(row) is [only] and (is_currency_and_000(only) or not is_amount(only))
}
