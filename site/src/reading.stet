// Turns pasted text into a triangle, in which each payment has its place, or else refuses it.
import ./cell_kinds { is_premium_heading, is_unrecorded }
import ./columns { Parted, headings, parted, premium_column, says_only_premium }
import ./layout { Layout }
import ./money { Money, Numeral, Places }
import ./refusals { problem, year_count }
import ./splitting
import ./triangle { Amount, ClaimYear, Triangle, max_span }
import ./warnings

// The titles were left out of the triangle.
pub data Reading { triangle: Triangle, money: Money, titles: List<Text>, warnings: List<Text> }

data Row { name: Text, cells: List<Numeral?>, premium: Numeral? }

// The year has each of the row's payments at the age of its column, its premium, and nothing else.
spec fn is_read_from(year: ClaimYear, row: Parted, how: Layout, places: Places) -> Bool {
  year.earlier.size < row.payments.size
    and (row.year is none or row.year == year.name)
    and is_recorded_as(row.premium, year.premium, how, places)
    and every age, cell in row.payments { is_recorded_as(cell, year.paid_by(age), how, places) }
}

spec fn is_recorded_as(cell: Str, paid: Amount?, how: Layout, places: Places) -> Bool {
  match paid {
    none => is_unrecorded(cell)
    some(amount) => money.read_numeral(cell, how.has_decimal_comma) is some(numeral)
      and numeral.fraction.size <= places
      and numeral.amount(places) == amount
  }
}

pub fn read(text: Str, how: Layout) -> Reading {
  spec pasted = splitting.split_cells(text).rows
  spec top = if how.has_header { 1 } else { 0 }
  spec column = premium_column(pasted, how)

  // Each row below the ages is a claim year, in order. No payment is dropped, moved or made up.
  claim if succeeds {
    result.triangle.years.size == pasted.size - top and every i, year in result.triangle.years {
      is_read_from(year, parted(pasted[top + i], column, how), how, result.money.places)
    }
  }

  // The ages are the pasted headings, without any that's above the years or the premiums.
  claim if succeeds and how.has_header and pasted[0].size > 1 {
    has_corner = how.has_years and layout.has_corner(pasted[0])
    given = pasted[0][if has_corner { 1 } else { 0 }..]
    result.triangle.ages == if column is some(at) { without_premium(given, at) } else { given }
  }

  // Premiums are never taken for an age.
  claim if succeeds and how.has_header and pasted[0].size > 1 {
    every age in result.triangle.ages { not is_premium_heading(age) }
  }

  // Nor is their heading ever taken for the years', unless it says "year" too.
  claim if succeeds and how.has_header and pasted[0].any(cell => says_only_premium(cell)) {
    column is not none
  }

  // Calendar years are never taken for ages.
  claim if succeeds { year_count(result.triangle.ages) < 2 }

  sheet = splitting.split_cells(text)
  cells = sheet.rows
  premium_at = premium_column(cells, how)
  below = cells[min(cells.size, if how.has_header { 1 } else { 0 })..]
  body = below.map(row => parted(row, premium_at, how))
  refusals.check_row_count(body.size)
  refusals.check_commas(cells)
  given = if how.has_header { age_headings(cells[0], how, sheet.is_spaced) } else { [] }
  rows = List.filled_by(body.size, i => read_row(body[i], i, how))
  refusals.check_names(rows.map(row => row.name))
  style = money_of(rows)
  years = rows.map(row => claim_year(row, style.places))
  prove every i, row in rows { row.is_from(body[i], how) }
  prove every i, row in body { row == parted(pasted[top + i], column, how) }
  prove every i, row in rows { row.gives(years[i], style.places) }
  prove every i, year in years { is_read_from(year, body[i], how, style.places) } by {
    row_reaches_its_year(body[i], rows[i], year, how, style.places)
  }

  prove years.size == pasted.size - top and every i, year in years {
    is_read_from(year, parted(pasted[top + i], column, how), how, style.places)
  }

  refusals.check_ages(given, years, how)
  found = Triangle(age_names(given, years), years)
  doubts = warnings.about(found, body, premium_at, how, sheet.is_spaced)
  Reading { triangle: found, money: style, titles: sheet.titles, warnings: doubts }
}

spec fn is_numeral_of(cell: Str, numeral: Numeral?, how: Layout) -> Bool {
  if numeral is none {
    is_unrecorded(cell)
  } else {
    numeral == money.read_numeral(cell, how.has_decimal_comma)
  }
}

spec fn Row.is_from(self, row: Parted, how: Layout) -> Bool {
  @cells.size == row.payments.size
    and (row.year is none or row.year == @name)
    and is_numeral_of(row.premium, @premium, how)
    and every age, numeral in @cells { is_numeral_of(row.payments[age], numeral, how) }
}

fn read_row(row: Parted, position: Int, how: Layout) -> Row {
  claim if succeeds { result.is_from(row, how) }

  name = row.year else "Year {position + 1}"
  if name.is_empty() {
    fail problem("Row {position + 1} of the payments has no claim year.")
  }

  Row {
    name,
    cells: row.payments.map(cell => read_cell(cell, "a running total of payments", name, how)),
    premium: read_cell(row.premium, "a premium", name, how),
  }
}

fn read_cell(cell: Str, kind: Str, year: Str, how: Layout) -> Numeral? {
  if is_unrecorded(cell) { return none }
  if money.read_numeral(cell, how.has_decimal_comma) is some(numeral) { return numeral }

  quoted = "“{cell.first_bytes(40)}” in the row for {year}"
  if ["-", "−", "("].any(sign => cell.starts_with(sign)) {
    fail problem("{quoted} is negative, and {kind} can't be.")
  }

  fail problem("{quoted} isn't an amount.")
}

fn money_of(rows: [Row]) -> Money {
  numerals = rows.flat_map(row => (row.cells + [row.premium]).filter_map(cell => cell))
  symbols = numerals.map(numeral => numeral.symbol).filter(symbol => not symbol.is_empty())
  if symbols.any(symbol => symbol != symbols[0]) {
    fail problem("The amounts are in more than one currency.")
  }

  places = Places.of(numerals.map(numeral => numeral.fraction.size).max() else 0)
    else fail problem("An amount can have up to {money.max_places} decimal places.")
  Money { symbol: symbols.first() else "", places }
}

spec fn Row.gives(self, year: ClaimYear, places: Places) -> Bool {
  year.name == @name
    and year.earlier.size < @cells.size
    and is_worth(@premium, year.premium, places)
    and every age, cell in @cells { is_worth(cell, year.paid_by(age), places) }
}

spec fn is_worth(cell: Numeral?, paid: Amount?, places: Places) -> Bool {
  match paid {
    none => cell is none
    some(amount) => cell is some(it) and it.fraction.size <= places and it.amount(places) == amount
  }
}

proof fn row_reaches_its_year(
  pasted: Parted,
  row: Row,
  year: ClaimYear,
  how: Layout,
  places: Places,
) {
  require row.is_from(pasted, how) and row.gives(year, places)
  claim is_read_from(year, pasted, how, places)
}

fn claim_year(row: Row, places: Places) -> ClaimYear {
  claim if succeeds { row.gives(result, places) }

  premium = row.premium.map(numeral => amount_of(numeral, places, row.name))
  var earlier = row.cells.map(cell => cell.map(numeral => amount_of(numeral, places, row.name)))
  spec all = earlier
  prove every age, cell in row.cells { is_worth(cell, all[age], places) }
  while earlier.pop() is some(last) {
    invariant earlier.is_prefix_of(all) and every age in earlier.size..all.size { all[age] is none }

    if last is some(latest) {
      return ClaimYear { name: row.name, earlier, latest, premium }
    }
  }

  fail problem("{row.name} has no payments. Write 0 if nothing was paid, or remove its row.")
}

fn amount_of(numeral: Numeral, places: Places, year: Str) -> Amount {
  numeral.amount(places)
    else fail problem("An amount for {year} needs more than 15 digits, counting decimal places.")
}

// Where spaces separate the cells, a short row's premium could only be found before its payments.
fn age_headings(header: [Text], how: Layout, is_spaced: Bool) -> List<Text> {
  spec all = headings(header, how)
  claim if succeeds {
    (all.is_empty() or not result.is_empty())
      and (every age in result { not is_premium_heading(age) })
      and result
        == if all.find_where(is_premium_heading) is some(at) {
          without_premium(all, at)
        } else {
          all
        }
  }

  given = headings(header, how)
  at = given.find_where(is_premium_heading) else return given.list()
  if given[at + 1..].any(is_premium_heading) {
    fail problem("There's more than one column of premiums. Keep just one.")
  }

  if is_spaced and at > 0 {
    fail problem("Spaces separate these cells, so the column of premiums must be before the ages.")
  }

  ages = without_premium(given, at)
  if ages.is_empty() {
    fail problem("The first row has a heading for premiums, but no ages.")
  }

  ages
}

// An empty column may have set the premiums off from the last age.
fn without_premium(given: [Text], at: Size) -> List<Text> {
  claim result.is_prefix_of(given[..at] + given[at + 1..])
  claim every age in (given[..at] + given[at + 1..])[result.size..] { age == "" }

  var ages = given[..at] + given[at + 1..]
  while ages.last() == "" { _ = ages.pop() }
  ages
}

// With no headings, the ages are numbered from 1.
fn age_names(given: [Text], years: [ClaimYear]) -> List<Text> {
  claim if year_count(given) < 2 and result.size <= max_span { year_count(result) < 2 }
  claim if not given.is_empty() { result == given }

  if not given.is_empty() { return given.list() }
  List.filled_by(years.map(year => year.latest_age() + 1).max() else 0, age => "{age + 1}")
}
