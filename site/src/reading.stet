// Turns pasted text into a triangle, or says in plain words what's wrong with it.
import ./cell_kinds { has_digit, is_premium_heading, is_unrecorded, is_year_in_any_format }
import ./columns { Parted, headings, parted, premium_column, says_only_premium }
import ./layout { Layout }
import ./money { Money, Numeral, Places }
import ./splitting
import ./triangle { Amount, ClaimYear, Triangle, max_span }
import ./warnings

// The titles were left out of the triangle.
pub data Reading { triangle: Triangle, money: Money, titles: List<Text>, warnings: List<Text> }

pub data Unreadable { reason: Text }

pub const columns_are_years = Unreadable {
  reason: "These columns are headed by years. The columns must be ages, with the claim years down the side.",
}

data Row { name: Text, cells: List<Numeral?>, premium: Numeral? }

// The year has each of the row's payments at the age of its column, its premium, and nothing else.
spec fn is_read_from(year: ClaimYear, row: Parted, how: Layout, places: Places) -> Bool {
  year.earlier.size < row.payments.size
    and (row.year is none or row.year == year.name)
    and is_recorded_as(row.premium, year.premium, how, places)
    and every age, cell in row.payments { is_recorded_as(cell, year.paid_by(age), how, places) }
}

spec fn is_recorded_as(cell: Str, paid: Amount?, how: Layout, places: Places) -> Bool {
  match paid {
    none => is_unrecorded(cell)
    some(amount) => money.read_numeral(cell, how.has_decimal_comma) is some(numeral)
      and numeral.fraction.size <= places
      and numeral.amount(places) == amount
  }
}

spec fn year_count(ages: [Text]) -> Int { ages.count(age => age.to_int() is some(1900..=2199)) }

pub fn read(text: Str, how: Layout) -> Reading {
  spec pasted = splitting.split_cells(text).rows
  spec top = if how.has_header { 1 } else { 0 }
  spec column = premium_column(pasted, how)

  // Each row below the ages is a claim year, in order. No payment is dropped, moved or made up.
  claim if succeeds {
    result.triangle.years.size == pasted.size - top and every i, year in result.triangle.years {
      is_read_from(year, parted(pasted[top + i], column, how), how, result.money.places)
    }
  }

  // The ages are the pasted headings, without any that's above the years or the premiums.
  claim if succeeds and how.has_header and pasted[0].size > 1 {
    has_corner = how.has_years and layout.has_corner(pasted[0])
    given = pasted[0][if has_corner { 1 } else { 0 }..]
    result.triangle.ages == if column is some(at) { without_premium(given, at) } else { given }
  }

  // Premiums are never taken for an age.
  claim if succeeds and how.has_header and pasted[0].size > 1 {
    every age in result.triangle.ages { not is_premium_heading(age) }
  }

  // Nor is their heading ever taken for the years', unless it says "year" too.
  claim if succeeds and how.has_header and pasted[0].any(cell => says_only_premium(cell)) {
    column is not none
  }

  // Calendar years are never taken for ages.
  claim if succeeds { year_count(result.triangle.ages) < 2 }

  sheet = splitting.split_cells(text)
  cells = sheet.rows
  premium_at = premium_column(cells, how)
  below = cells[min(cells.size, if how.has_header { 1 } else { 0 })..]
  body = below.map(row => parted(row, premium_at, how))
  if body.size < 2 {
    fail problem("A triangle needs at least two claim years, one to a row.")
  }

  if body.size > max_span {
    fail problem("This page takes up to {max_span} claim years.")
  }

  check_commas(cells)
  given = if how.has_header { age_headings(cells[0], how, sheet.is_spaced) } else { [] }
  rows = List.filled_by(body.size, i => read_row(body[i], i, how))
  check_names(rows)
  style = money_of(rows)
  years = rows.map(row => claim_year(row, style.places))
  prove every i, row in rows { row.is_from(body[i], how) }
  prove every i, row in body { row == parted(pasted[top + i], column, how) }
  prove every i, row in rows { row.gives(years[i], style.places) }
  prove every i, year in years { is_read_from(year, body[i], how, style.places) } by {
    row_reaches_its_year(body[i], rows[i], year, how, style.places)
  }

  prove years.size == pasted.size - top and every i, year in years {
    is_read_from(year, parted(pasted[top + i], column, how), how, style.places)
  }

  found = Triangle(age_names(given, years, how), years)
  doubts = warnings.about(found, body, premium_at, how, sheet.is_spaced)
  Reading { triangle: found, money: style, titles: sheet.titles, warnings: doubts }
}

fn problem(reason: Str) -> Unreadable { Unreadable { reason } }

spec fn is_numeral_of(cell: Str, numeral: Numeral?, how: Layout) -> Bool {
  if numeral is none {
    is_unrecorded(cell)
  } else {
    numeral == money.read_numeral(cell, how.has_decimal_comma)
  }
}

spec fn Row.is_from(self, row: Parted, how: Layout) -> Bool {
  @cells.size == row.payments.size
    and (row.year is none or row.year == @name)
    and is_numeral_of(row.premium, @premium, how)
    and every age, numeral in @cells { is_numeral_of(row.payments[age], numeral, how) }
}

fn read_row(row: Parted, position: Int, how: Layout) -> Row {
  claim if succeeds { result.is_from(row, how) }

  name = row.year else "Year {position + 1}"
  if name.is_empty() {
    fail problem("Row {position + 1} of the payments has no claim year.")
  }

  Row {
    name,
    cells: row.payments.map(cell => read_cell(cell, "a running total of payments", name, how)),
    premium: read_cell(row.premium, "a premium", name, how),
  }
}

fn read_cell(cell: Str, kind: Str, year: Str, how: Layout) -> Numeral? {
  if is_unrecorded(cell) { return none }
  if money.read_numeral(cell, how.has_decimal_comma) is some(numeral) { return numeral }

  quoted = "“{cell.first_bytes(40)}” in the row for {year}"
  if ["-", "−", "("].any(sign => cell.starts_with(sign)) {
    fail problem("{quoted} is negative, and {kind} can't be.")
  }

  fail problem("{quoted} isn't an amount.")
}

// A comma at a cell's edge was meant to separate it, so those inside the cells can't be trusted.
fn check_commas(rows: [List<Text>]) {
  for row in rows {
    stray = row.first_where(cell => cell.starts_with(",") or cell.ends_with(",")) else continue
    fail problem(
      "“{stray.first_bytes(40)}” isn't an amount or a name. Check the commas: each needs a space after it, and none can be inside an amount."
    )
  }
}

fn check_names(rows: [Row]) {
  for i, row in rows {
    if row.name.lower_ascii().contains("total") {
      fail problem("“{row.name}” isn't a claim year. Remove that row.")
    }

    if rows[..i].any(other => other.name == row.name) {
      fail problem("{row.name} has more than one row.")
    }
  }
}

fn money_of(rows: [Row]) -> Money {
  numerals = rows.flat_map(row => (row.cells + [row.premium]).filter_map(cell => cell))
  symbols = numerals.map(numeral => numeral.symbol).filter(symbol => not symbol.is_empty())
  if symbols.any(symbol => symbol != symbols[0]) {
    fail problem("The amounts are in more than one currency.")
  }

  places = Places.of(numerals.map(numeral => numeral.fraction.size).max() else 0)
    else fail problem("An amount can have up to {money.max_places} decimal places.")
  Money { symbol: symbols.first() else "", places }
}

spec fn Row.gives(self, year: ClaimYear, places: Places) -> Bool {
  year.name == @name
    and year.earlier.size < @cells.size
    and is_worth(@premium, year.premium, places)
    and every age, cell in @cells { is_worth(cell, year.paid_by(age), places) }
}

spec fn is_worth(cell: Numeral?, paid: Amount?, places: Places) -> Bool {
  match paid {
    none => cell is none
    some(amount) => cell is some(it) and it.fraction.size <= places and it.amount(places) == amount
  }
}

proof fn row_reaches_its_year(
  pasted: Parted,
  row: Row,
  year: ClaimYear,
  how: Layout,
  places: Places,
) {
  require row.is_from(pasted, how) and row.gives(year, places)
  claim is_read_from(year, pasted, how, places)
}

fn claim_year(row: Row, places: Places) -> ClaimYear {
  claim if succeeds { row.gives(result, places) }

  premium = row.premium.map(numeral => amount_of(numeral, places, row.name))
  var earlier = row.cells.map(cell => cell.map(numeral => amount_of(numeral, places, row.name)))
  spec all = earlier
  prove every age, cell in row.cells { is_worth(cell, all[age], places) }
  while earlier.pop() is some(last) {
    invariant earlier.is_prefix_of(all) and every age in earlier.size..all.size { all[age] is none }

    if last is some(latest) {
      return ClaimYear { name: row.name, earlier, latest, premium }
    }
  }

  fail problem("{row.name} has no payments. Write 0 if nothing was paid, or remove its row.")
}

fn amount_of(numeral: Numeral, places: Places, year: Str) -> Amount {
  numeral.amount(places)
    else fail problem("An amount for {year} needs more than 15 digits, counting decimal places.")
}

// Where spaces separate the cells, a short row's premium could only be found before its payments.
fn age_headings(header: [Text], how: Layout, is_spaced: Bool) -> List<Text> {
  spec all = headings(header, how)
  claim if succeeds {
    (all.is_empty() or not result.is_empty())
      and (every age in result { not is_premium_heading(age) })
      and result
        == if all.find_where(is_premium_heading) is some(at) {
          without_premium(all, at)
        } else {
          all
        }
  }

  given = headings(header, how)
  at = given.find_where(is_premium_heading) else return given.list()
  if given[at + 1..].any(is_premium_heading) {
    fail problem("There's more than one column of premiums. Keep just one.")
  }

  if is_spaced and at > 0 {
    fail problem("Spaces separate these cells, so the column of premiums must be before the ages.")
  }

  ages = without_premium(given, at)
  if ages.is_empty() {
    fail problem("The first row has a heading for premiums, but no ages.")
  }

  ages
}

// An empty column may have set the premiums off from the last age.
fn without_premium(given: [Text], at: Size) -> List<Text> {
  claim result.is_prefix_of(given[..at] + given[at + 1..])
  claim every age in (given[..at] + given[at + 1..])[result.size..] { age == "" }

  var ages = given[..at] + given[at + 1..]
  while ages.last() == "" { _ = ages.pop() }
  ages
}

fn age_names(given: [Text], years: [ClaimYear], how: Layout) -> List<Text> {
  claim if succeeds { year_count(result) < 2 }
  claim if succeeds and not given.is_empty() { result == given }

  if given.count(it => is_year_in_any_format(it, how.has_decimal_comma)) >= 2 {
    fail columns_are_years
  }

  observed = years.map(year => year.latest_age() + 1).max() else 0
  count = max(observed, given.size)
  is_full = years.all(year => year.latest_age() + 1 == count)
  check_headings(given, observed, if is_full { [] } else { warnings.odd_headings(given, years) })
  if count > max_span { fail problem("This page takes up to {max_span} ages.") }
  if is_full {
    fail problem(
      "Every row reaches the last column, so there's nothing to project. The columns should be ages, with each year starting in the first."
    )
  }

  if given.is_empty() { List.filled_by(count, age => "{age + 1}") } else { given }
}

// A column of totals or counts would be taken for the oldest age, and spoil every figure.
// One that will be warned of is left to the member.
fn check_headings(given: [Text], observed: Int, warned_of: [Text]) {
  if given.is_empty() { return }
  if given.size < observed or given.has("") { fail problem("A column of amounts has no heading.") }
  are_numbered = given.any(heading => has_digit(heading))
  stray = given[..observed].first_where(it => not has_digit(it) and not warned_of.has(it))
  if are_numbered and stray is some(odd) {
    fail problem("“{odd}” isn't an age. Remove that column.")
  }
}
