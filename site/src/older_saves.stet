// Brings an older version's save up to date, so that today's rules open it with its decisions in
// place. Those are saved by position, so they have to move wherever a row or a column is now read
// differently. A save has a mark for each of three things that its version knew:
//
// - Without `knows_titles`, a title was taken for the row of ages, and any ages under it were a
//   claim year. That row is guessed again.
// - Without `knows_premiums`, a column of premiums was an age, so the decisions after it move down
//   an age. The Harbor example had no such column, and is replaced by today's.
// - Without `knows_headings`, the first heading was the years' unless it was an amount, so each
//   heading could be a column off, and the premiums with them. The decisions follow their payments.
//   A row of ages could also be a claim year, if it began with "£000" or took two lines. That row
//   is guessed again.
//
// A save from before estimates or tails just has none, and needs nothing done.
part of session

import ./cell_kinds { is_amount, is_currency_and_000, is_premium_heading }
import ./columns
import ./layout { Cells, Layout }
import ./refusals
import ./splitting { Sheet }
import ./triangle { max_span }

fn Saved.up_to_date(self) -> Saved {
  claim result.source.text
    == if @is_older_example() { sources.examples[0].text } else { @source.text }
  claim if @knows_titles and @knows_premiums and @knows_headings { identical(result, self) }

  titled = if @knows_titles { self } else { @with_titles_known() }
  knows_both = @knows_premiums and @knows_headings
  var saved = if knows_both { copy titled } else { titled.with_premiums_and_headings_known() }
  if @is_older_example() { saved.source = sources.examples[0] }
  saved
}

// Titles

// Ages that don't fit the table stay a claim year, so that the work opens.
fn Saved.with_titles_known(self) -> Saved {
  claim result.source.text == @source.text

  var saved = Saved { ..self, knows_titles: true }
  sheet = split_line_by_line(@source.text)
  if sheet.titles.is_empty() { return saved }
  saved.source.layout.has_header = false
  if not layout.guess(sheet.rows).has_header { return saved }
  _ = reading.read(@source.text, @source.layout) catch unreadable {
    // Years would be counted as payments if they stayed a row, so that save is left to be refused.
    if unreadable == refusals.columns_are_years { saved.source.layout.has_header = true }
    return saved
  }

  saved.with_first_row_as_ages()
}

// Each claim year moves up a place.
fn Saved.with_first_row_as_ages(self) -> Saved {
  claim result.source.text == @source.text

  var saved = copy self
  saved.source.layout.has_header = true
  saved.choices.exclusions.retain(exclusion => exclusion.year > 0)
  for edit exclusion in saved.choices.exclusions { exclusion.year -= 1 }
  saved
}

// No older version joined the lines of a quoted title or heading.
fn split_line_by_line(text: Str) -> Sheet {
  (lines, separator) = splitting.lines_of(text)
  splitting.sheet_of(lines, separator)
}

// Premiums and headings

// They take one step, since the headings say where the premiums are.
fn Saved.with_premiums_and_headings_known(self) -> Saved {
  claim result.source.text == @source.text
  claim if @source.layout.has_header { result.source == @source }

  rows = splitting.split_cells(@source.text).rows
  older_rows = split_line_by_line(@source.text).rows
  if rows.is_empty() or older_rows.is_empty() { return self }
  if @source.layout.has_header {
    Saved { ..self, choices: @choices_on_same_payments(rows, older_rows[0]) }
  } else {
    @with_missed_ages_found(rows, older_rows[0])
  }
}

fn Saved.with_missed_ages_found(self, rows: Cells, older_first_row: [Text]) -> Saved {
  claim result.source.text == @source.text

  began_with_000 = @source.layout.has_years and is_currency_and_000(rows[0][0])
  took_two_lines = rows[0] != older_first_row
  if not (began_with_000 or took_two_lines) { return self }
  headed = @with_first_row_as_ages()
  _ = reading.read(headed.source.text, headed.source.layout) catch _ { return self }
  if layout.guess(rows).has_header { headed } else { self }
}

// Each decision stays with the payments that it was made on, whichever ages those are now. A value
// for a factor past the last payment has none, so it stays with its headings.
fn Saved.choices_on_same_payments(self, rows: Cells, older_header: [Text]) -> Choices {
  how = @source.layout
  found = reading.read(@source.text, how) catch _ { return @choices }
  older = older_headings(older_header, how)
  was = if @knows_premiums { older.find_where(is_premium_heading) } else { none }
  now = columns.premium_column(rows, how)
  headings_moved_by = columns.headings(rows[0], how).size - older.size
  last_paid = found.triangle.years.map(year => year.latest_age()).max() else 0

  var moved = Choices { ..@choices, exclusions: [], assumed: Map() }
  for exclusion in @choices.exclusions {
    age = moved_factor(exclusion.age, was, now, 0) else continue
    moved.exclusions.push(Exclusion { ..exclusion, age })
  }

  for before, value in @choices.assumed {
    if moved_factor(before, was, now, 0) is some(age) and age < last_paid {
      moved.assumed[age] = value
    } else if moved_factor(before, was, now, headings_moved_by) is some(age) and age >= last_paid {
      moved.assumed[age] = value
    }
  }

  moved
}

// The headings of the columns of amounts, as older versions found them. Any first heading but an
// amount was the years', so "Age 1" and "Premium" were dropped, and "£000" was the first age.
fn older_headings(header: [Text], how: Layout) -> [Text] {
  if how.has_years and not is_amount(header[0]) { header[1..] } else { header }
}

// The premiums were in the column `was`, and are in `now`. A factor to or from them is gone.
fn moved_factor(age: Int, was: Size?, now: Size?, shift: Int) -> Int? {
  if not (0 <= age < max_span) { return none }
  from = try age_in(column_of(age, was) + shift, now)
  to = try age_in(column_of(age + 1, was) + shift, now)
  if to == from + 1 { from } else { none }
}

fn column_of(age: Int, premiums: Size?) -> Int {
  if premiums is some(at) and age >= at { age + 1 } else { age }
}

fn age_in(column: Int, premiums: Size?) -> Int? {
  at = premiums else return column
  if column < at { column } else if column > at { column - 1 } else { none }
}

// The Harbor example

fn Saved.is_older_example(self) -> Bool {
  not @knows_premiums and @source == harbor_without_premiums
}

// Harbor as older versions saved it, before it had its second column.
const harbor_without_premiums = Source {
  ..sources.examples[0],
  text: sources.examples[0].text.lines().map(line => without_second_cell(line)).join("\n"),
}

fn without_second_cell(line: Str) -> Text {
  cells = line.split(',').list()
  (cells[..1] + cells[2..]).join(",")
}
