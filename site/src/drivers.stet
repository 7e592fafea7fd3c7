// Works out which past years a projected figure comes from.
//
// A factor, less 1, is the sum of each usable year's increase divided by their earlier total. So
// the growth that it projects splits exactly among those years, in proportion to their increases. A
// year that's estimated from premium grows in the same way, as if it had paid just its share so
// far.
import ./analysis { Analysis }
import ./factors { Pair, is_usable }
import ./projection { Outlook, precision }
import ./reserve
import ./rounding { Unit }

// The member's choice is every chosen factor and any tail, taken together.
pub type Origin = past_year(Int) | your_choice

pub data Driver { origin: Origin, amount: Int }

// The drivers of a year's growth, from its latest record up to `age`.
pub fn of_cell(analysis: Analysis, outlook: Outlook, age: Int) -> List<Driver> {
  require outlook.latest_age <= age < outlook.latest_age + outlook.figures.size
  spec growth = outlook.at(age) - outlook.paid()
  claim -precision < 2 * (result.sum(driver => driver.amount) * precision - growth) <= precision

  // A year is never named as a driver unless it's in one of the factors that led to this cell.
  claim every driver in result {
    if driver.origin is :past_year(year) {
      any from in outlook.latest_age..age {
        is_usable(analysis.triangle, analysis.choices, year, from)
      }
    }
  }

  var shares = no_shares(analysis)
  for from in outlook.latest_age..age {
    invariant shares.sum() == outlook.at(from) - outlook.paid()
    invariant every year in 0..shares.size - 1 {
      shares[year] == 0 or any done in outlook.latest_age..from {
        is_usable(analysis.triangle, analysis.choices, year, done)
      }
    }

    (before, after) = (outlook.base_at(from), outlook.base_at(from + 1))
    add_shares(edit shares, evidence_for(analysis, from), before, after)
  }

  rounded_drivers(shares, 1)
}

// The drivers of every projected cell and any tail together.
pub fn of_reserve(analysis: Analysis, unit: Unit) -> List<Driver> {
  // However the methods are mixed, they add up to the total that's shown.
  claim if reserve.reserve_of(analysis, unit) is some(shown) {
    result.sum(driver => driver.amount) == shown.total
  }

  spec outlooks = analysis.outlooks()
  var shares = no_shares(analysis)
  for age in 0..analysis.ratios().size {
    invariant shares.sum() == outlooks.sum(outlook => growth_by(outlook, age))

    proof one_more_age(outlooks, age)
    growing = analysis.outlooks().filter(outlook => outlook.latest_age <= age)
    before = growing.sum(outlook => outlook.base_at(age))
    after = growing.sum(outlook => outlook.base_at(age + 1))
    add_shares(edit shares, evidence_for(analysis, age), before, after)
  }

  prove every outlook in outlooks {
    growth_by(outlook, analysis.ratios().size) == outlook.reserve()
  }

  prove shares.sum() == outlooks.sum(outlook => outlook.reserve())
  drivers = rounded_drivers(shares, unit)
  proof if reserve.reserve_of(analysis, unit) is some(shown) {
    rounds_one_way(shares.sum(), unit, shown.total, drivers.sum(driver => driver.amount))
  }

  drivers
}

spec fn growth_by(outlook: Outlook, age: Int) -> Int {
  (outlook.figures.get(age - outlook.latest_age) else outlook.figures[0]) - outlook.figures[0]
}

proof fn one_more_age(outlooks: [Outlook], age: Int) {
  require 0 <= age and every it in outlooks { age + 1 < it.latest_age + it.figures.size }

  spec growing = outlooks.filter(outlook => outlook.latest_age <= age)
  claim outlooks.sum(outlook => growth_by(outlook, age + 1))
    == outlooks.sum(outlook => growth_by(outlook, age))
      + growing.sum(outlook => outlook.base_at(age + 1))
      - growing.sum(outlook => outlook.base_at(age))

  if outlooks.last() is some(last) {
    one_more_age(outlooks[..outlooks.size - 1], age)
    prove if last.latest_age <= age {
      growth_by(last, age + 1) - growth_by(last, age) == last.base_at(age + 1) - last.base_at(age)
    } else {
      growth_by(last, age + 1) == growth_by(last, age)
    }
  }
}

proof fn rounds_one_way(figure: Int, unit: Unit, a: Int, b: Int) {
  spec step = unit * precision

  require a.floor_mod(unit) == 0 and -step < 2 * (a * precision - figure) <= step
  require b.floor_mod(unit) == 0 and -step < 2 * (b * precision - figure) <= step

  claim a == b
}

// There's a share for each claim year, and a last one for the chosen factors and the tail.
fn no_shares(analysis: Analysis) -> List<i128> {
  List.filled(analysis.triangle.years.size + 1, i128(0))
}

fn evidence_for(analysis: Analysis, age: Int) -> List<Pair> {
  if analysis.factors.get(age) is not some(:measured(_)) { return [] }
  factors.usable_pairs(analysis.triangle, analysis.choices, age)
}

fn add_shares(edit shares: List<i128>, evidence: [Pair], before: i128, after: i128) {
  claim shares.sum() == (old shares).sum() + after - before
  claim shares.size == (old shares).size and every year in 0..shares.size - 1 {
    shares[year] == (old shares)[year] or evidence.any(pair => pair.year == year)
  }

  earlier_total = evidence.sum(pair => pair.earlier)
  var unexplained = after - before
  for pair in evidence {
    invariant shares.sum() + unexplained == (old shares).sum() + after - before

    share = before.mul_div(pair.later - pair.earlier, earlier_total, :half_up)
      else panic("a share is no larger than the figures on either side of it")
    shares[pair.year] += share
    unexplained -= share
  }

  // With evidence, all that's left is a few millionths from rounding. Without any, it's everything.
  last = evidence.last()?.year else (shares.size - 1)
  shares[last] += unexplained
}

fn rounded_drivers(shares: [i128], unit: Unit) -> List<Driver> {
  spec step = unit * precision
  claim -step < 2 * (result.sum(driver => driver.amount) * precision - shares.sum()) <= step
  claim result.sum(driver => driver.amount).floor_mod(unit) == 0
  claim every driver in result {
    if driver.origin is :past_year(year) { 0 <= year < shares.size - 1 and shares[year] != 0 }
  }

  var drivers = List<Driver>()
  amounts = rounding.round_together(shares, unit: unit)
  for i, amount in amounts {
    origin: Origin = if i == shares.size - 1 { :your_choice } else { :past_year(i) }
    if amount != 0 { drivers.push(Driver { origin, amount }) }
  }

  drivers
}
