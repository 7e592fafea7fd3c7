// Tells a table's columns apart: the claim years, the payments and the premiums.
import ./cell_kinds { is_premium_heading }
import ./layout { Layout }

// A row's cells, by what they hold. The year is none if no column has the years, and the premium
// is blank if the row has none.
pub data Parted { year: Text?, payments: List<Text>, premium: Text }

// The headings of the columns of amounts.
pub fn headings(header: [Text], how: Layout) -> [Text] {
  if how.has_years and layout.has_corner(header) { header[1..] } else { header }
}

pub spec fn says_only_premium(cell: Str) -> Bool {
  cell.lower_ascii().contains("premium") and not cell.lower_ascii().contains("year")
}

// Where the premiums are among the columns of amounts.
pub fn premium_column(rows: [List<Text>], how: Layout) -> Size? {
  claim if how.has_header and rows.size > 0 and rows[0].any(cell => says_only_premium(cell)) {
    result is not none
  }

  if not how.has_header { return none }
  headings(try rows.first(), how).find_where(is_premium_heading)
}

pub fn parted(row: [Text], premium_at: Size?, how: Layout) -> Parted {
  spec first = if how.has_years { 1 } else { 0 }
  claim if how.has_years { result.year == row[0] } else { result.year is none }
  claim if premium_at is some(column) and first + column < row.size {
    result.premium == row[first + column]
      and result.payments == row[first..first + column] + row[first + column + 1..]
  } else {
    result.premium == "" and result.payments == row[first..]
  }

  var amounts = row.list()
  year: Text? = if how.has_years { amounts.remove(0) } else { none }
  premium = if premium_at is some(at) and at < amounts.size { amounts.remove(at) } else { "" }
  Parted { year, payments: amounts, premium }
}
