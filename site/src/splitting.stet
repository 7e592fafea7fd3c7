// Cuts pasted text into its titles and its rows of cells.
import csv
import ./cell_kinds {
  could_be_title, has_digit, has_no_digits_but_000, is_amount, is_premium_heading, is_unrecorded,
  is_year_heading, tidy, without_blanks, without_quotes,
}
import ./layout { Cells }
import ./quotes
import ./separators

// The titles are kept apart from the table's rows, so that nothing can take one for a row.
// If spaces separated the cells, any that were empty are gone.
pub data Sheet { titles: List<Text>, rows: Cells, is_spaced: Bool = false }

// A quoted title or heading that takes several lines is one cell, unless that may lose a payment.
pub fn split_cells(text: Str) -> Sheet {
  (lines, separator) = lines_of(text)
  if separator is some(mark) and quotes.join_headings(lines, mark) is some(joined) {
    sheet = sheet_of(joined.lines, separator)
    if not joined.may_lose_payment(sheet.rows) { return sheet }
  }

  sheet_of(lines, separator)
}

// The text's lines, and what separates their cells, which is none for spaces.
pub fn lines_of(text: Str) -> (List<Text>, csv.Separator?) {
  whole = text.replace("\r\n", "\n").replace("\r", "\n")
  (whole.lines().map(line => "{line}"), separators.separator_of(whole))
}

// Each line is a title or a row. It leaves out empty rows, the empty cells that end a row, and any
// empty columns left of the table.
pub fn sheet_of(lines: [Text], separator: csv.Separator?) -> Sheet {
  rows = if separator is some(mark) {
    lines.map(line => quotes.split_line(line, mark))
  } else {
    lines.map(line => split_words(line))
  }

  filled = rows.map(row => tidy(row)).filter(row => not row.is_empty())
  top = title_count(filled)
  margin = filled[top..].filter_map(row => row.find_where(cell => not cell.is_empty())).min() else 0
  cells = filled[top..].map(row => row[margin..].list())
  Sheet {
    titles: filled[..top].flat_map(row => without_blanks(row)),
    rows: if separator is none { with_premium_label_split(cells) } else { with_years_first(cells) },
    is_spaced: separator is none,
  }
}

// The words that start a line, such as "Claim year", make one cell.
fn split_words(line: Str) -> List<Text> {
  words = line.words().list().map(word => "{word}")
  label_end = words.find_where(word => has_digit(word) or is_unrecorded(word)) else 0
  if label_end < 2 { words } else { [words[..label_end].join(" ")] + words[label_end..] }
}

// "£000", or an amount with a stray quote, is only a title above claim years, since otherwise it
// could be a year's one payment.
fn title_count(rows: Cells) -> Size {
  top = rows.find_where(row => not could_be_title(row)) else rows.size
  doubtful = rows[..top].find_where(row => without_quotes(row).any(is_amount)) else return top
  if layout.guess(rows[top..].map(row => without_blanks(row))).has_years { top } else { doubtful }
}

// With spaces, "Claim year Earned premium $000" would otherwise be one label and an age.
fn with_premium_label_split(rows: Cells) -> Cells {
  words = (rows.first() else return rows).flat_map(cell => cell.words().list().map(it => "{it}"))
  end = words.find_where(word => has_digit(word) and not has_no_digits_but_000(word))
    else return rows
  premium = words[..end].find_where(is_premium_heading) else return rows
  if words[..end].count(is_premium_heading) > 1 { return [words] + rows[1..] }

  last_of_corner = words[..end].find_where(word => word.lower_ascii() == "year")
  start = last_of_corner.map(at => at + 1) else premium
  if start > premium { return rows }
  needs_corner = start > 0 or layout.look_like_years(rows[1..].map(row => row[0]))
  corner: List<Text> = if needs_corner { [words[..start].join(" ")] } else { [] }
  [corner + [words[start..end].join(" ")] + words[end..]] + rows[1..]
}

// Premiums to the left of a column such as "Claim year" change places with it.
fn with_years_first(rows: Cells) -> Cells {
  some([first, second, ..]) = rows.first() else return rows
  if not (is_premium_heading(first) and is_year_heading(second)) { return rows }
  rows.map(row => [row.get(1) else "", row[0]] + row[min(2, row.size)..])
}
