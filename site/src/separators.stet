// Picks what separates a paste's cells: tabs, or else semicolons, or else commas or spaces.
//
// Only the last two are hard to tell apart, since a comma or a space can also be inside a cell. The
// rule is that commas separate the cells unless some row shows that cutting at them would join two
// amounts, as in "AY24 900 1,200", or split one, as in "AY24, 1,200". The numbers in a title, in
// the row of ages and in a name such as "2023 - 2024" aren't amounts, so they show nothing.
//
// A list with such a slip in it is therefore cut at its spaces. That leaves commas at the edges of
// cells, and the reader refuses those.
import csv
import ./cell_kinds { has_digit, is_amount, is_dash, is_plain_year, is_year_heading }
import ./money

// Returns none for spaces, as in text that's copied from a report.
pub fn separator_of(text: Str) -> csv.Separator? {
  if text.has('\t') { return '\t' }
  rows = below_titles(text)
  if rows.has(';') { return ';' }

  // Quotes are there to keep the commas inside a cell from counting.
  if rows.has('"') { return ',' }
  if rows.has(',') and not any_row_defies_commas(rows.lines()) { ',' } else { none }
}

// The text from a list's first row on, or all of it if that row can't be told.
fn below_titles(text: Str) -> Text {
  lines = text.trim().lines()

  // The last line can't be the first row, since a table has at least two.
  above_last = lines[..max(0, lines.size - 1)]
  if above_last.find_where(has_bare_commas) is some(row) { return lines[row..].join("\n") }
  first = above_last.find_where(line => line.has(',')) else return text

  // Unless it's above the ages, a line that looks like a title may be a year with no commas.
  are_titles = is_listed_ages(lines[first]) or not lines[..first].any(runs_into_amount)
  if are_titles and is_list(lines) { lines[first..].join("\n") } else { text }
}

// Whether some comma can't be inside an amount.
fn is_list(lines: [Str]) -> Bool {
  lines.any(line => line.contains(", ") or has_bare_commas(line) or is_listed_ages(line))
}

// Whether commas alone come between cells. 2024,100,200 is three, but 1,100,200 may be one.
fn has_bare_commas(line: Str) -> Bool {
  words = line.words().list().filter(word => not is_amount(word))
  words.any(word => word.split(',').list().count(part => not part.is_empty()) >= 3)
}

fn is_listed_ages(line: Str) -> Bool { line.has(',') and is_year_heading(line.cut(',').0.trim()) }

// Only in a list can the ages and the names be told from the amounts.
fn any_row_defies_commas(lines: [Str]) -> Bool {
  if not is_list(lines) { return lines.any(line => defies_commas(line)) }
  rows = lines.filter(line => not is_listed_ages(line))
  lengths = rows.map(row => row.cut(',').0).filter(has_digit).map(name => name.words().list().size)
  are_alike = lengths.min() == lengths.max()
  rows.any(row => {
    has_long_name = row.has(',') and is_long_name(row.cut(',').0, are_alike)
    defies_commas(row, has_long_name: has_long_name)
  })
}

// A row with several amounts needs ", " between every two of them, and no other comma.
fn defies_commas(row: Str, has_long_name: Bool = false) -> Bool {
  count = if has_long_name { amount_count_with_name_as_one(row) } else { amount_count(row) }
  parts = row.split_text(", ").list()
  if ends_in_thousands(parts) { return true }
  if count < 2 { return false }
  past_long_name = parts[if has_long_name { 1 } else { 0 }..]
  parts.any(part => part.trim_chars(",").has(','))
    or past_long_name.any(part => amount_count(part) >= 2)
}

// "AY26, 1,200" has just one amount, but it mustn't be split at its comma.
fn ends_in_thousands(parts: [Str]) -> Bool {
  cells = parts.map(part => "{part.trim().trim_chars(",")}")
  at = cells.find_where(cell => cell.has(',')) else return false
  at > 0 and at == cells.size - 1 and money.read_numeral(cells[at], false) is not none
}

fn amount_count(text: Str) -> Int { text.words().list().count(is_listed_amount) }

fn is_listed_amount(word: Str) -> Bool {
  is_amount(word) or money.read_numeral(word.strip_suffix(",") else word, false) is not none
}

// A long name counts as a plain year does. That's one amount in "2024," and in "2024,100", which
// may have a decimal comma, and none in "2024,100,200".
fn amount_count_with_name_as_one(row: Str) -> Int {
  words = row[row.cut(',').0.size..].words().list()
  past_decimals = words[0][1..].trim_start_chars(ascii_set("0123456789"))
  is_one_amount = past_decimals.is_empty() or money.symbols.has(past_decimals)
  words[1..].count(is_listed_amount) + if is_one_amount { 1 } else { 0 }
}

// Whether it's a name with several numbers, and not a year that has lost the comma after it. Such a
// year ends in a payment, which makes it longer than the other names.
fn is_long_name(name: Str, are_all_alike: Bool) -> Bool {
  amount_count(name) >= 2 and not runs_into_amount(name) and (are_all_alike or ends_in_year(name))
}

// Whether an amount comes straight after a number, as a payment does in "AY24 100".
fn runs_into_amount(text: Str) -> Bool {
  words = text.words().list()
  for at in 1..words.size {
    if has_digit(words[at - 1]) and is_amount(words[at]) { return true }
  }

  false
}

// After a first year, 2000 may well be a payment, unless the two make a span.
fn ends_in_year(name: Str) -> Bool {
  words = name.words().list()
  (first, last) = (words[0], words[words.size - 1])
  is_span = first <= last and words.any(joins_years)
  is_plain_year(last) and (is_span or not is_plain_year(first))
}

fn joins_years(word: Str) -> Bool {
  is_dash(word) or word.lower_ascii() is "to" | "through" | "thru" | "until" | "and" | "&" | "/"
}
