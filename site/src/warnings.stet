// Points out things in a paste that can be right, but are more often a slip. None stops its use.
import ./cell_kinds { has_digit, is_amount, is_bare_number, is_dash }
import ./columns { Parted }
import ./layout { Layout }
import ./money
import ./triangle { ClaimYear, Triangle }
import ./wording

// Every warning, in the order that they're shown. `found` is what was read from `rows`.
pub fn about(
  found: Triangle,
  rows: [Parted],
  premium_at: Size?,
  how: Layout,
  is_spaced: Bool,
) -> List<Text> {
  about_names(found)
    + about_headings(found)
    + about_short_rows(found, rows, premium_at)
    + about_latest_records(found)
    + about_decimal_marks(rows, how)
    + about_falls(found)
    + about_spaces(is_spaced)
    + about_dashes(rows)
}

fn about_names(found: Triangle) -> List<Text> {
  odd_names(found.years).map(name => "“{name}” is being counted as a claim year.")
}

// A row may well be a heading if most are named by four-digit years and it isn't, or if most have
// a number in their names and it hasn't.
fn odd_names(years: [ClaimYear]) -> List<Text> {
  names = years.map(year => year.name)
  not_years = names.filter(name => name.size != 4 or name.parse_digits(10) is none)
  if 2 * not_years.size < names.size { return not_years }
  unnumbered = names.filter(name => not has_digit(name))
  if 2 * unnumbered.size < names.size { unnumbered } else { [] }
}

fn about_headings(found: Triangle) -> List<Text> {
  odd_headings(found.ages, found.years).map(heading => "“{heading}” is being counted as an age.")
}

// A column of amounts may well not be an age if most headings are bare numbers and its isn't.
pub fn odd_headings(ages: [Text], years: [ClaimYear]) -> List<Text> {
  if 2 * ages.count(is_bare_number) <= ages.size { return [] }
  var odd = List<Text>()
  for age, heading in ages {
    has_amount = years.any(year => year.paid_by(age) is not none)
    if has_amount and not is_bare_number(heading) { odd.push(heading) }
  }

  odd
}

// A premium that's written straight after a year's last payment is read as its next one.
fn about_short_rows(found: Triangle, rows: [Parted], premium_at: Size?) -> List<Text> {
  if premium_at is not some(1..) { return [] }
  var names = List<Text>()
  for at, row in rows {
    if row.premium.is_empty() { names.push(found.years[at].name) }
  }

  if names.is_empty() { return [] }
  whose = if names.size == 1 { "its" } else { "their" }
  [
    "The column of premiums has nothing for {listed(names)}, so {whose} amounts are all being read as payments. A premium needs an empty cell for each age not yet reached. Put a dash where there's no premium.",
  ]
}

// Each year should be an age behind the one before it, unless both have gone as far as any has.
fn about_latest_records(found: Triangle) -> List<Text> {
  furthest = found.years.map(year => year.latest_age()).max() else 0
  var warnings = List<Text>()
  for age in 0..furthest {
    names = found.years.filter(year => year.latest_age() == age).map(year => year.name)
    if names.size < 2 { continue }
    warnings.push(
      "{listed(names)} have their latest record at {wording.age_name(found, age)}, though another year goes further. A latest record may be missing, or an amount misplaced."
    )
  }

  warnings
}

fn listed(names: [Text]) -> Text {
  if names.size < 2 { return names.join("") }
  "{names[..names.size - 1].join(", ")} and {names[names.size - 1]}"
}

// The first doubtful amount stands for them all.
fn about_decimal_marks(rows: [Parted], how: Layout) -> List<Text> {
  for cell in rows.flat_map(row => row.payments + [row.premium]) {
    if doubt_about(cell, how.has_decimal_comma) is some(doubt) { return [doubt] }
  }

  []
}

// A mark that's taken for the decimal one might separate thousands, as in 1.500.
fn doubt_about(cell: Str, has_decimal_comma: Bool) -> Text? {
  taken = try money.read_numeral(cell, has_decimal_comma)
  other = try money.read_numeral(cell, not has_decimal_comma)
  if other.whole.size <= taken.whole.size { return none }

  small = if taken.fraction.is_empty() { taken.whole } else { "{taken.whole}.{taken.fraction}" }
  verb = if has_decimal_comma { "untick" } else { "tick" }
  "“{cell}” is being read as {small}. If it means {other.whole.with_commas()}, {verb} “Written as 1.234,56”, or correct it."
}

fn about_falls(found: Triangle) -> List<Text> {
  falling = found.years.filter(ever_falls).map(year => year.name)
  if falling.is_empty() { return [] }
  [
    "The total paid goes down in {falling.join(", ")}. That's right if money was recovered. If not, check that these are running totals, and that future cells are empty and not 0.",
  ]
}

fn ever_falls(year: ClaimYear) -> Bool {
  recorded = year.earlier.filter_map(paid => paid) + [year.latest]
  recorded != recorded.sorted()
}

fn about_spaces(is_spaced: Bool) -> List<Text> {
  if not is_spaced { return [] }
  [
    "Spaces separate these cells, so an empty one can't be seen. If a year's earlier record is missing, put a dash there, or its later ones will be read at the wrong ages.",
  ]
}

fn about_dashes(rows: [Parted]) -> List<Text> {
  if not rows.any(has_dash_before_amount) { return [] }
  ["A dash is read as a missing record. Write 0 where nothing was paid."]
}

fn has_dash_before_amount(row: Parted) -> Bool {
  if row.year is some(name) and is_dash(name) { return row.payments.any(is_amount) }
  dash = row.payments.find_where(is_dash) else return false
  row.payments[dash..].any(is_amount)
}
