// Follows a member's whole visit, from the paste on, beside a plain model of both methods in floats
// that's written from README.md and shares no code with the page.
import json
import ./carryover { Fate }
import ./changes
import ./choices { Assumed, Exclusion, LossRatio, Tail }
import ./drivers
import ./layout { Layout }
import ./session { Saved, Session }
import ./sources { Source }
import ./statement
import ./rounding

const year_count = 4
const factor_count = 3

// With so few years, ages and amounts, factors often run out of data and get it back.
type Year = Int where 0 <= it < year_count
type Age = Int where 0 <= it < factor_count
type Paid = Int where 0 <= it <= 9
type Earlier = List<Paid?> where it.size <= factor_count
data Row { earlier: Earlier, latest: Paid }

type Move =
  | switch(Year, Age)
  | choose(Age, is_high: Bool)
  | choose_again(Age)
  | estimate(Year, LossRatio?)
  | set_tail(Tail?)
  | go_to(u8)
  | reload

type Moves = List<Move> where it.size <= 16

data Model {
  paid: List<List<Int?>>,
  names: List<Int> = [2021, 2022, 2023, 2024],
  ages: List<Int> = [1, 2, 3, 4],
  left_out: List<(Int, Int)> = [],
  chosen: List<F64?> = [none, none, none],
  premiums: List<Int?> = [none, none, none, none],
  loss_ratios: List<LossRatio?> = [none, none, none, none],
  tail: Tail? = none,
}

// What a year had paid at a factor's two ages, or nothing at either if it has no say.
fn Model.pair(self, year: Int, age: Int) -> (F64, F64) {
  if @left_out.has((year, age)) or @paid[year].size < age + 2 { return (0.0, 0.0) }
  [some(earlier), some(later), ..] = @paid[year][age..] else return (0.0, 0.0)
  (F64(earlier), F64(later))
}

fn Model.base(self, age: Int) -> F64 {
  List.filled_by(year_count, year => @pair(year, age).0).sum()
}

fn Model.factor(self, age: Int) -> F64? {
  if @base(age) == 0.0 { return @chosen[age] }
  List.filled_by(year_count, year => @pair(year, age).1).sum() / @base(age)
}

fn Model.expected_cost(self, year: Int) -> F64? {
  F64(try @premiums[year]) * F64((try @loss_ratios[year]).units) / 1000.0
}

fn Model.later_growth(self) -> F64 { F64(@tail?.units else 0) / 1000.0 }

fn Model.share_paid(self, age: Int) -> F64 {
  var product = 1.0 + @later_growth()
  for later in age..factor_count { product *= @factor(later) else 1.0 }
  1.0 / product
}

// A year's figures from its latest record on, or none if it has a factor of 0 and a loss ratio.
fn Model.cells(self, year: Int) -> List<F64>? {
  first = @paid[year].size - 1
  var cells: List<F64> = [F64(@paid[year][first] else panic("a row ends with an amount"))]
  for age in first..factor_count {
    if @expected_cost(year) is some(cost) {
      if @factor(age) == 0.0 { return none }
      cells.push(cells[0] + cost * (@share_paid(age + 1) - @share_paid(first)))
    } else {
      cells.push(cells[cells.size - 1] * (@factor(age) else 1.0))
    }
  }

  cells
}

// Floats can leave a figure of exactly 0 just below that.
fn Model.stopped_year(self) -> Int? {
  List
    .filled_by(year_count, year => @cells(year))
    .find_where(row => row?.any(cell => cell < -0.0000005) else true)
}

// The last of the shares is the chosen factors' and the tail's.
data Answer { reserves: List<F64>, shares: List<F64> }

// A factor that has neither data nor a choice gives no growth.
fn Model.answer(self) -> Answer {
  var reserves = List<F64>(), shares = List.filled(year_count + 1, 0.0)
  for at, row in @paid {
    latest = F64(row[row.size - 1] else panic("a row ends with an amount"))
    expected = @expected_cost(at)
    var cost = expected.map(it => it * @share_paid(row.size - 1)) else latest
    for age in row.size - 1..factor_count {
      factor = @factor(age) else 1.0
      if @base(age) == 0.0 {
        shares[year_count] += cost * (factor - 1.0)
      } else {
        for year in 0..year_count {
          (earlier, later) = @pair(year, age)
          shares[year] += cost * (later - earlier) / @base(age)
        }
      }

      cost *= factor
    }

    shares[year_count] += cost * @later_growth()
    cost += cost * @later_growth()
    reserves.push(expected.map(it => it * (1.0 - @share_paid(row.size - 1))) else (cost - latest))
  }

  Answer { reserves, shares }
}

// The reserve at the start, after each value for a factor that the records lack, after the tail,
// after each exclusion, and then after each estimate from premium.
fn Model.running_totals(self) -> List<F64> {
  var so_far = Model { paid: @paid, premiums: @premiums }
  var totals: List<F64> = [so_far.answer().reserves.sum()]
  for age in 0..factor_count {
    so_far.chosen[age] = @chosen[age]
    if so_far.base(age) == 0.0 { totals.push(so_far.answer().reserves.sum()) }
  }

  so_far.tail = @tail
  if @tail is not none { totals.push(so_far.answer().reserves.sum()) }

  for exclusion in @left_out {
    so_far.left_out.push(exclusion)
    totals.push(so_far.answer().reserves.sum())
  }

  for year, ratio in @loss_ratios {
    so_far.loss_ratios[year] = ratio
    if ratio is not none { totals.push(so_far.answer().reserves.sum()) }
  }

  totals
}

fn Model.source(self) -> Source {
  var text = "Year,Premium,{@ages.map(age => "{age}").join(",")}"
  for year, row in @paid {
    cells = ([@premiums[year]] + row).map(cell => cell.map(amount => "{amount}") else "")
    text.add("\n{@names[year]},{cells.join(",")}")
  }

  how = Layout { has_header: true, has_years: true, has_decimal_comma: false }
  Source { title: "Model", text, layout: how }
}

fn pasted(model: Model) -> Session {
  Saved(model.source()).resume() else panic("it's a valid triangle")
}

fn make(move: Move, edit work: Session, edit model: Model) {
  match move {
    :switch(year, age) => {
      row = model.paid[year]
      if row.size < age + 2 or row[age] is none or row[age + 1] is none { return }
      was_out = model.left_out.find((year, age))
      work.walk.set_included(Exclusion { year, age }, was_out is not none)
      if was_out is some(at) { model.left_out.remove(at) } else { model.left_out.push((year, age)) }
      if model.base(age) > 0.0 { model.chosen[age] = none }
    }
    :choose(age, is_high) => {
      value: Assumed = if is_high { 1.2345 } else { 0.9 }
      work.walk.assume(age, value)
      if model.base(age) == 0.0 {
        model.chosen[age] = if is_high { 1.2345 } else { 0.9 }
      }
    }
    :choose_again(age) => {
      work.walk.assume(age, none)
      model.chosen[age] = none
    }
    :estimate(year, ratio) => {
      is_offered = (model.premiums[year] else 0) > 0 and model.paid[year].size <= factor_count
      expect choices.can_estimate(work.walk.analysis.triangle, year) == is_offered
      if not is_offered { return }
      work.walk.estimate(year, ratio)
      model.loss_ratios[year] = ratio
    }
    :set_tail(tail) => {
      work.walk.set_tail(tail)
      model.tail = tail
    }
    :go_to(position) => work.walk.go_to(position)
    :reload => {
      work = json.try_decode<Saved>(json.encode(work.saved()))?.resume() else panic("it reopens")
    }
  }
}

// Rounding together moves a figure by less than 1, and rounding alone by at most a half.
fn is_near(shown: Int, exact: F64, rounding: F64) -> Bool {
  (F64(shown) - exact).abs() < rounding + 0.01
}

type Premiums = (Paid?, Paid?, Paid?)

// The newest year always has one.
fn premiums_of(older: Premiums) -> List<Int?> {
  [older.0, older.1, older.2, some(7)].map(premium => premium.map(it => 1013 * it))
}

fn undo_stopped_estimates(edit work: Session, edit model: Model) {
  while model.stopped_year() is some(year) {
    expect work.walk.analysis.outcome is :cannot_estimate(named, _) and named == year
    make(:estimate(year, none), edit work, edit model)
  }
}

test "a visit ends as it does in the plain model" (
  older: (Row, Row, Row),
  full: (Paid, Paid, Paid, Paid),
  newest: Paid,
  premiums: Premiums,
  first_tail: Tail?,
  moves: Moves,
) {
  // A busy visit begins with a decision at every factor, so that later moves have some to disturb.
  is_busy = each(false, true)
  oldest = if is_busy { Row { earlier: [full.0, full.1, full.2], latest: full.3 } } else { older.0 }
  rows = [oldest, older.1, older.2, Row { earlier: [], latest: newest }]
  var model = Model {
    paid: rows.map(
      row => (row.earlier + [some(row.latest)]).map(cell => cell.map(it => 1009 * it))
    ),
    premiums: premiums_of(premiums),
  }

  var work = pasted(model)

  var opening = List<Move>()
  if is_busy {
    for age in 0..factor_count { opening += [:switch(0, age), :choose(age, false)] }
    opening += [:estimate(3, 80), :estimate(2, 112.5)]
  }

  opening.push(:set_tail(first_tail))

  for move in opening + moves {
    make(move, edit work, edit model)
    waiting = List.filled_by(factor_count, age => model.factor(age)).find_where(it => it is none)
    match waiting {
      some(age) => { expect work.walk.analysis.outcome == :needs_factor(age) }
      none => {
        expect (work.walk.analysis.outcome is :complete(_)) == (model.stopped_year() is none)
      }
    }
  }

  for age in 0..factor_count {
    if model.factor(age) is none { make(:choose(age, true), edit work, edit model) }
  }

  undo_stopped_estimates(edit work, edit model)
  (analysis, expected) = (work.walk.analysis, model.answer())
  start = Model { paid: model.paid }.answer()
  lines = statement.lines_of(analysis, 1) else panic("every factor has a value")
  for year, line in lines[..year_count] {
    change = line.change else panic("the starting reserve is small")
    expect is_near(line.reserve, expected.reserves[year], 1.0)
    expect is_near(line.reserve - change.amount(), start.reserves[year], 1.0)
    figures = analysis.outlooks()[year].figures.map(figure => rounding.nearest(figure))
    cells = model.cells(year) else []
    expect figures.size == cells.size + if model.tail is none { 0 } else { 1 }
    for at, cell in cells { expect is_near(figures[at], cell, 0.5) }
  }

  totals = changes.breakdown_of(analysis, 1)?.running_totals() else []
  expect totals.size == model.running_totals().size
  for at, total in model.running_totals() { expect is_near(totals[at], total, 0.5) }

  var shares = List.filled(year_count + 1, 0)
  for driver in drivers.of_reserve(analysis, 1) {
    shares[if driver.origin is :past_year(year) { year } else { year_count }] = driver.amount
  }

  expect shares.sum() == lines[year_count].reserve
  for at, share in shares { expect is_near(share, expected.shares[at], 1.0) }
}

// A correction may drop or add an age at either end or in the middle, or change their order.
const corrected_ages: List<List<Int>> = [
  [1, 2, 3, 4],
  [0, 1, 2, 3],
  [2, 3, 4, 5],
  [1, 3, 4, 5],
  [3, 4, 1, 2],
  [2, 1, 3, 4],
]

const corrected_names: List<List<Int>> = [
  [2021, 2022, 2023, 2024],
  [2020, 2021, 2022, 2023],
  [2022, 2023, 2024, 2025],
  [2023, 2022, 2021, 2024],
]

fn paid_in(rows: [Row]) -> List<List<Int?>> {
  rows.map(row => (row.earlier + [some(row.latest)]).map(cell => cell.map(it => 1009 * it)))
}

fn Model.factor_named(self, first: Int, second: Int) -> Int? {
  age = try @ages.find(first)
  if @ages.get(age + 1) == second { age } else { none }
}

test "a correction keeps the decisions that the plain model does, as if they were made afresh" (
  older: (Row, Row),
  changed: (Row?, Row?, Row?),
  picks: (u8, u8),
  premiums: Premiums,
  first_tail: Tail?,
  moves: Moves,
) {
  full = Row { earlier: [1, 2, 4], latest: 5 }
  newest = Row { earlier: [], latest: 3 }
  var model = Model {
    paid: paid_in([full, older.0, older.1, newest]),
    premiums: premiums_of((4, 5, 6)),
  }

  var work = pasted(model)
  var opening = List<Move>()
  if each(false, true) {
    for age in [2, 0, 1] {
      opening += [:switch(1, age), :switch(0, age), :choose(age, age == 1)]
    }

    opening += [:estimate(3, 80), :estimate(1, 45.5), :estimate(2, 112.5)]
  }

  opening.push(:set_tail(first_tail))
  for move in opening + moves { make(move, edit work, edit model) }

  var after = Model {
    paid: paid_in([changed.0 else full, changed.1 else full, changed.2 else older.1, newest]),
    names: corrected_names[picks.0 % corrected_names.size],
    ages: corrected_ages[picks.1 % corrected_ages.size],
    premiums: premiums_of(premiums),
  }

  // Each decision is tried afresh under its old names, and is kept if the model takes it.
  var afresh = pasted(after)
  var fates = List<Fate>()
  for (year, age) in model.left_out {
    count = after.left_out.size
    if after.names.find(model.names[year]) is some(row)
        and after.factor_named(model.ages[age], model.ages[age + 1]) is some(column) {
      make(:switch(row, column), edit afresh, edit after)
    }

    fates.push(Fate {
      decision: :left_out(Exclusion { year, age }),
      is_kept: after.left_out.size > count,
    })
  }

  for age, chosen in model.chosen {
    value = chosen else continue
    column = after.factor_named(model.ages[age], model.ages[age + 1])
    if column is some(it) { make(:choose(it, value > 1.0), edit afresh, edit after) }
    fates.push(Fate {
      decision: :chose(age),
      is_kept: column is some(it) and after.chosen[it] is not none,
    })
  }

  for year, ratio in model.loss_ratios {
    if ratio is none { continue }
    row = after.names.find(model.names[year])
    if row is some(it) { make(:estimate(it, ratio), edit afresh, edit after) }
    fates.push(Fate {
      decision: :estimated(year),
      is_kept: row is some(it) and after.loss_ratios[it] is not none,
    })
  }

  if model.tail is some(tail) {
    if after.ages.last() == model.ages.last() { make(:set_tail(tail), edit afresh, edit after) }
    fates.push(Fate { decision: :added_tail(tail), is_kept: after.tail is not none })
  }

  var kept = work.corrected(after.source()) else panic("it's a valid triangle")
  expect kept == afresh
  listed = carryover.fates(work.walk, kept.walk.analysis.triangle)
  expect listed.size == fates.size and fates.all(fate => listed.has(fate))

  for age in 0..factor_count {
    if after.factor(age) is none {
      make(:choose(age, true), edit afresh, edit after)
      kept.walk.assume(age, 1.2345)
    }
  }

  while after.stopped_year() is some(year) {
    make(:estimate(year, none), edit afresh, edit after)
    kept.walk.estimate(year, none)
  }

  breakdown = changes.breakdown_of(kept.walk.analysis, 1) else panic("every factor has a value")
  expect changes.breakdown_of(afresh.walk.analysis, 1) == breakdown
  expect breakdown.running_totals().size == after.running_totals().size
  for at, total in after.running_totals() {
    expect is_near(breakdown.running_totals()[at], total, 0.5)
  }
}
