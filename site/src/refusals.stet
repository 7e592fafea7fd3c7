// Refuses a table that isn't a claims triangle, and says in plain words what's wrong with it.
import ./cell_kinds { has_digit, is_year_in_any_format }
import ./layout { Layout }
import ./triangle { ClaimYear, max_span }
import ./warnings

pub data Unreadable { reason: Text }

pub fn problem(reason: Str) -> Unreadable { Unreadable { reason } }

pub const columns_are_years = Unreadable {
  reason: "These columns are headed by years. The columns must be ages, with the claim years down the side.",
}

pub fn check_row_count(count: Int) {
  if count < 2 {
    fail problem("A triangle needs at least two claim years, one to a row.")
  }

  if count > max_span {
    fail problem("This page takes up to {max_span} claim years.")
  }
}

// A comma at a cell's edge was meant to separate it, so those inside the cells can't be trusted.
pub fn check_commas(rows: [List<Text>]) {
  for row in rows {
    stray = row.first_where(cell => cell.starts_with(",") or cell.ends_with(",")) else continue
    fail problem(
      "“{stray.first_bytes(40)}” isn't an amount or a name. Check the commas: each needs a space after it, and none can be inside an amount."
    )
  }
}

pub fn check_names(names: [Text]) {
  for i, name in names {
    if name.lower_ascii().contains("total") {
      fail problem("“{name}” isn't a claim year. Remove that row.")
    }

    if names[..i].has(name) { fail problem("{name} has more than one row.") }
  }
}

pub spec fn year_count(ages: [Text]) -> Int { ages.count(age => age.to_int() is some(1900..=2199)) }

// `given` is the pasted headings of the ages, which is empty if there's no row of them.
pub fn check_ages(given: [Text], years: [ClaimYear], how: Layout) {
  claim if succeeds { year_count(given) < 2 }

  if given.count(it => is_year_in_any_format(it, how.has_decimal_comma)) >= 2 {
    fail columns_are_years
  }

  observed = years.map(year => year.latest_age() + 1).max() else 0
  count = max(observed, given.size)
  is_full = years.all(year => year.latest_age() + 1 == count)
  check_headings(given, observed, if is_full { [] } else { warnings.odd_headings(given, years) })
  if count > max_span { fail problem("This page takes up to {max_span} ages.") }
  if is_full {
    fail problem(
      "Every row reaches the last column, so there's nothing to project. The columns should be ages, with each year starting in the first."
    )
  }
}

// A column of totals or counts would be taken for the oldest age, and spoil every figure.
// One that will be warned of is left to the member.
fn check_headings(given: [Text], observed: Int, warned_of: [Text]) {
  if given.is_empty() { return }
  if given.size < observed or given.has("") { fail problem("A column of amounts has no heading.") }
  are_numbered = given.any(heading => has_digit(heading))
  stray = given[..observed].first_where(it => not has_digit(it) and not warned_of.has(it))
  if are_numbered and stray is some(odd) {
    fail problem("“{odd}” isn't an age. Remove that column.")
  }
}
