// Reads the quotes around cells. Two stray ones look just like those of a cell, so a pair is only
// believed where no payment can be between them.
import csv
import ./cell_kinds {
  are_numbered_alike, could_be_title, has_digit, has_no_digits_but_000, is_amount,
  is_currency_and_000, is_plain_year, is_premium_heading, is_unrecorded, tidy,
}
import ./layout { Cells, Layout }

// A stray quote stays in its cell, where the reader will point it out.
pub fn split_line(line: Str, separator: csv.Separator) -> List<Text> {
  rows = csv.rows(line, separator) catch _ { return plain_cells(line, separator) }
  cells = rows.flat_map(row => row)
  first = cells.first_where(cell => not cell.is_blank()) else ""
  if is_row(first, separator) and not is_amount(first) {
    plain_cells(line, separator)
  } else {
    cells
  }
}

fn plain_cells(text: Str, separator: csv.Separator) -> List<Text> {
  text.split(separator).list().map(cell => "{cell.trim()}")
}

// Whether quoted text is a year and its payments. No cell has a tab, but a name such as "Q1, 24" or
// "2020, 2021" may have a comma.
fn is_row(text: Str, separator: csv.Separator) -> Bool {
  parts = plain_cells(text, separator)
  amounts = parts[1..].filter(is_amount)
  if separator == '\t' { return not amounts.is_empty() }
  has_digit(parts[0])
    and not parts[0].has(' ')
    and parts[1..].all(part => is_amount(part) or is_unrecorded(part))
    and parts.count(is_amount) >= 2
    and not amounts.all(amount => is_plain_year(amount) or amount == "000")
}

// A paste's lines, once those of each quoted title and heading have been joined.
pub type Joined {
  pub readonly lines: List<Text>,
  separator: csv.Separator,

  // The cells that had line breaks, as they were.
  broken_cells: List<Text>,

  // The row after the titles as it was pasted, and where it is in `lines`.
  first_row_lines: List<Text>,
  first_row_at: Size,
}

// Each line break in a quoted cell of the titles, or of the row after them, becomes a space.
// Returns none if there's no such break.
pub fn join_headings(lines: [Text], separator: csv.Separator) -> Joined? {
  var joined = List<Text>(), broken_cells = List<Text>(), start = 0, end = 0
  while end < lines.size {
    start = end
    (line_count, cells) = first_row(lines[start..], separator)
    end += line_count
    joined.push(lines[start..end].join(" "))
    broken_cells += cells.filter(cell => cell.has('\n'))
    row = tidy(cells.map(cell => cell.replace("\n", " ")))
    if not (row.is_empty() or could_be_title(row)) { break }
  }

  if broken_cells.is_empty() { return none }
  first_row_at = joined.size - 1
  joined.extend(lines[end..])
  Joined {
    lines: joined,
    separator,
    broken_cells,
    first_row_lines: lines[start..end],
    first_row_at,
  }
}

// How many lines the first row takes, and its cells.
fn first_row(lines: [Text], separator: csv.Separator) -> (Size, List<Text>) {
  alone = (1, split_line(lines[0], separator))
  if not has_odd_quote(lines[0]) { return alone }
  count = (lines[1..].find_where(has_odd_quote) else return alone) + 2

  // A typed list has spaces around its quotes.
  trimmed = lines[..count].map(line => plain_cells(line, separator).join("{Char(separator)}"))
  rows = csv.rows(trimmed.join("\n"), separator) catch _ { return alone }
  (count, rows.flat_map(row => row))
}

fn has_odd_quote(line: Str) -> Bool { line.count("\"") % 2 == 1 }

// Whether the quotes could be two stray ones. `rows` are the cells that the joined lines give.
pub fn Joined.may_lose_payment(self, rows: Cells) -> Bool {
  how = layout.guess(rows)
  if @broken_cells.any(cell => may_hold_payment(cell, @separator, how)) { return true }
  if how.has_header and starts_with_year(rows) and @first_row_lines.size > 1 { return true }

  below = @lines[@first_row_at + 1..]
  widest = below.map(line => tidy(split_line(line, @separator)).size).max() else 0
  lacks_corner = how.has_years and not layout.has_corner(rows[0])
  width = if lacks_corner { widest - 1 } else { widest }
  runs_into_year(@first_row_lines, @separator, width, how)
}

// No payment is in a row of ages or above it, so there a date such as "December 31, 2026" is safe.
fn may_hold_payment(cell: Str, separator: csv.Separator, how: Layout) -> Bool {
  lines = cell.lines()
  if lines.any(line => is_row(line, separator)) { return true }
  if how.has_header { return false }
  one_line = cell.replace("\n", " ")
  is_amount(one_line.trim())
    or is_unrecorded(one_line.trim())
    or lines.any(line => plain_cells(line, separator)[1..].any(is_amount))
    or (not how.has_years and lines.any(line => is_lone_payment(line.trim())))
}

// A title may well end with a line such as 2026 or £000.
fn is_lone_payment(line: Str) -> Bool {
  is_amount(line) and not (is_plain_year(line) or is_currency_and_000(line))
}

// Joining can make a year's payments count up like ages, but it's still named like the next year.
fn starts_with_year(rows: Cells) -> Bool {
  rows is [first, next, ..] and layout.has_corner(first) and are_numbered_alike(first[0], next[0])
}

// Whether every column has its heading before one of the row's lines, which could be a year's.
fn runs_into_year(lines: [Text], separator: csv.Separator, width: Int, how: Layout) -> Bool {
  var headings = plain_cells(lines[0], separator)
  for line in lines[1..] {
    cells = plain_cells(line, separator)
    last = headings.size - 1
    ends_heading = is_premium_heading(cells[0]) or has_no_digits_but_000(cells[0])
    if headings.size >= width and not ends_heading {
      // With no claim years a payment comes first, but a heading such as "Age" still needs a
      // number.
      is_payment = not how.has_years and is_whole_amount(cells[0]) and has_digit(headings[last])
      if is_payment or cells[1..].any(is_whole_amount) { return true }
    }

    headings[last].add(cells[0])
    headings.extend(cells[1..])
  }

  false
}

// A cell that only opens a quote goes on in the next line, as "12 does with months".
fn is_whole_amount(cell: Str) -> Bool {
  is_amount(cell.trim_chars("\"")) and (cell.ends_with("\"") or not cell.starts_with("\""))
}
