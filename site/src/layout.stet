// Guesses how a paste's cells are laid out. The member can correct a guess.
import ./cell_kinds {
  are_numbered_alike, formatted_year, has_stray_quote, is_amount, is_currency_and_000,
  is_plain_year, is_premium_heading, is_unrecorded, is_year_heading, without_quotes,
}
import ./money

pub data Layout { has_header: Bool, has_years: Bool, has_decimal_comma: Bool }

pub type Cells = List<List<Text>>

pub fn guess(rows: Cells) -> Layout {
  has_header = rows.first() is some(first) and looks_like_header(first)
  body = rows[if has_header { 1 } else { 0 }..]
  Layout {
    has_header,
    has_years: (has_header and is_year_heading(rows[0][0]))
      or look_like_years(body.map(row => row[0])),
    has_decimal_comma: readable_count(body, true) > readable_count(body, false),
  }
}

// Unless the first cell or a column of premiums settles it, headings are words, or else they count
// up in years or months, as 1, 2, 3 or 12, 24, 36. A stray quote mustn't make a word of a payment.
fn looks_like_header(cells: [Text]) -> Bool {
  row = if cells.any(has_stray_quote) { without_quotes(cells) } else { cells.list() }
  if is_year_heading(row[0]) { return true }
  if is_plain_year(row[0]) { return false }
  if row[1..].any(is_premium_heading) { return true }
  starts_with_000 = is_currency_and_000(row[0]) and not row[1..].all(is_unrecorded)
  numbers = row[if starts_with_000 { 1 } else { 0 }..].filter(cell => is_amount(cell))
  numbers.is_empty() or counts_up(numbers)
}

pub fn look_like_years(cells: [Text]) -> Bool {
  names = cells.count(cell => is_plain_year(cell) or not (is_amount(cell) or is_unrecorded(cell)))
  2 * names > cells.size or (cells.size > 1 and (counts_up(cells) or are_formatted_years(cells)))
}

// A spreadsheet may write its years as it does its amounts, as 2,021 or 2021.00. Payments can look
// like that too, so these have to run one by one.
fn are_formatted_years(cells: [Text]) -> Bool {
  years =
    cells.filter_map(cell => formatted_year(cell, false) else formatted_year(cell, true)).sorted()
  years == List.filled_by(cells.size, i => (years.first() else 0) + i)
}

fn counts_up(cells: [Text]) -> Bool {
  numbers = cells.filter_map(cell => u16.of(try cell.to_int()))
  if numbers.size < cells.size or numbers[0] > 24 { return false }
  steps = List.filled_by(numbers.size - 1, i => Int(numbers[i + 1]) - numbers[i])
  steps.all(step => step == steps[0] and 1 <= step <= 12)
}

fn readable_count(rows: [List<Text>], has_decimal_comma: Bool) -> Int {
  rows.sum(row => row.count(cell => money.read_numeral(cell, has_decimal_comma) is not none))
}

// Whether the first heading is the one above the claim years, which a paste may leave off.
pub fn has_corner(header: [Text]) -> Bool {
  first = header[0]
  if is_premium_heading(first) and not first.lower_ascii().contains("year") { return false }
  if is_amount(first) { return is_currency_and_000(first) }
  not (header.get(1) is some(next) and are_numbered_alike(first, next))
}
