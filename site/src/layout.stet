// Splits pasted text into cells, and guesses how they're laid out. The member can correct a guess.
import csv
import ./cell_kinds {
  are_numbered_alike, could_be_title, formatted_year, has_digit, has_no_digits_but_000,
  has_stray_quote, is_amount, is_currency_and_000, is_plain_year, is_premium_heading, is_unrecorded,
  is_year_heading, tidy, without_blanks, without_quotes,
}
import ./money
import ./quotes
import ./separators

pub data Layout { has_header: Bool, has_years: Bool, has_decimal_comma: Bool }

pub type Cells = List<List<Text>>

// The titles are kept apart from the table's rows, so that nothing can take one for a row.
// If spaces separated the cells, any that were empty are gone.
pub data Sheet { titles: List<Text>, rows: Cells, is_spaced: Bool = false }

// Leaves out empty rows, the empty cells that end a row, and any empty columns left of the table.
// Older versions never joined the lines of a quoted heading.
pub fn split_cells(text: Str, joins_lines: Bool = true) -> Sheet {
  whole = text.replace("\r\n", "\n").replace("\r", "\n")
  separator = separators.separator_of(whole)
  lines = whole.lines().map(line => "{line}")
  if joins_lines
      and separator is some(mark)
      and quotes.with_headings_joined(lines, mark) is some(joined) {
    return sheet_of(joined, separator)
  }

  sheet_of(lines, separator)
}

pub fn sheet_of(lines: [Text], separator: csv.Separator?) -> Sheet {
  rows = if separator is some(mark) {
    lines.map(line => quotes.split_line(line, mark))
  } else {
    lines.map(line => split_words(line))
  }

  filled = rows.map(row => tidy(row)).filter(row => not row.is_empty())
  top = title_count(filled)
  margin = filled[top..].filter_map(row => row.find_where(cell => not cell.is_empty())).min() else 0
  cells = filled[top..].map(row => row[margin..].list())
  Sheet {
    titles: filled[..top].flat_map(row => without_blanks(row)),
    rows: if separator is none { with_premium_label_split(cells) } else { with_years_first(cells) },
    is_spaced: separator is none,
  }
}

// Whether the first heading is the one above the claim years, which a paste may leave off.
pub fn has_corner(header: [Text]) -> Bool {
  first = header[0]
  if is_premium_heading(first) and not first.lower_ascii().contains("year") { return false }
  if is_amount(first) { return is_currency_and_000(first) }
  not (header.get(1) is some(next) and are_numbered_alike(first, next))
}

// With spaces, "Claim year Earned premium $000" would otherwise be one label and an age.
fn with_premium_label_split(rows: Cells) -> Cells {
  words = (rows.first() else return rows).flat_map(cell => cell.words().list().map(it => "{it}"))
  end = words.find_where(word => has_digit(word) and not has_no_digits_but_000(word))
    else return rows
  premium = words[..end].find_where(is_premium_heading) else return rows
  if words[..end].count(is_premium_heading) > 1 { return [words] + rows[1..] }

  last_of_corner = words[..end].find_where(word => word.lower_ascii() == "year")
  start = last_of_corner.map(at => at + 1) else premium
  if start > premium { return rows }
  is_above_years = start > 0 or look_like_years(rows[1..].map(row => row[0]))
  corner: List<Text> = if is_above_years { [words[..start].join(" ")] } else { [] }
  [corner + [words[start..end].join(" ")] + words[end..]] + rows[1..]
}

// Premiums to the left of a column such as "Claim year" change places with it.
fn with_years_first(rows: Cells) -> Cells {
  some([first, second, ..]) = rows.first() else return rows
  if not (is_premium_heading(first) and is_year_heading(second)) { return rows }
  rows.map(row => [row.get(1) else "", row[0]] + row[min(2, row.size)..])
}

// "£000", or an amount with a stray quote, is only a title above claim years, since otherwise it
// could be a year's one payment.
fn title_count(rows: Cells) -> Size {
  top = rows.find_where(row => not could_be_title(row)) else rows.size
  doubtful = rows[..top].find_where(row => without_quotes(row).any(is_amount)) else return top
  if guess(rows[top..].map(row => without_blanks(row))).has_years { top } else { doubtful }
}

// The words that start a line, such as "Claim year", make one cell.
fn split_words(line: Str) -> List<Text> {
  words = line.words().list().map(word => "{word}")
  label_end = words.find_where(word => has_digit(word) or is_unrecorded(word)) else 0
  if label_end < 2 { words } else { [words[..label_end].join(" ")] + words[label_end..] }
}

pub fn guess(rows: Cells) -> Layout {
  has_header = rows.first() is some(first) and looks_like_header(first)
  body = rows[if has_header { 1 } else { 0 }..]
  Layout {
    has_header,
    has_years: (has_header and is_year_heading(rows[0][0]))
      or look_like_years(body.map(row => row[0])),
    has_decimal_comma: readable_count(body, true) > readable_count(body, false),
  }
}

// Unless the first cell or a column of premiums settles it, headings are words, or else they count
// up in years or months, as 1, 2, 3 or 12, 24, 36. A stray quote mustn't make a word of a payment.
fn looks_like_header(cells: [Text]) -> Bool {
  row = if cells.any(has_stray_quote) { without_quotes(cells) } else { cells.list() }
  if is_year_heading(row[0]) { return true }
  if is_plain_year(row[0]) { return false }
  if row[1..].any(is_premium_heading) { return true }
  starts_with_000 = is_currency_and_000(row[0]) and not row[1..].all(is_unrecorded)
  numbers = row[if starts_with_000 { 1 } else { 0 }..].filter(cell => is_amount(cell))
  numbers.is_empty() or counts_up(numbers)
}

fn look_like_years(cells: [Text]) -> Bool {
  names = cells.count(cell => is_plain_year(cell) or not (is_amount(cell) or is_unrecorded(cell)))
  2 * names > cells.size or (cells.size > 1 and (counts_up(cells) or are_formatted_years(cells)))
}

// A spreadsheet may write its years as it does its amounts, as 2,021 or 2021.00. Payments can look
// like that too, so these have to run one by one.
fn are_formatted_years(cells: [Text]) -> Bool {
  years =
    cells.filter_map(cell => formatted_year(cell, false) else formatted_year(cell, true)).sorted()
  years == List.filled_by(cells.size, i => (years.first() else 0) + i)
}

fn counts_up(cells: [Text]) -> Bool {
  numbers = cells.filter_map(cell => u16.of(try cell.to_int()))
  if numbers.size < cells.size or numbers[0] > 24 { return false }
  steps = List.filled_by(numbers.size - 1, i => Int(numbers[i + 1]) - numbers[i])
  steps.all(step => step == steps[0] and 1 <= step <= 12)
}

fn readable_count(rows: [List<Text>], has_decimal_comma: Bool) -> Int {
  rows.sum(row => row.count(cell => money.read_numeral(cell, has_decimal_comma) is not none))
}
