// Estimates a claim year from its premium, by the Bornhuetter-Ferguson method. The factors only
// say what share of its expected cost is still to come, so what it has paid doesn't move that.
import big { Integer }
import ./choices { LossRatio }
import ./factors { Ratio }
import ./projection { Cost, Outlook, Precise, earliers, laters, precision }
import ./triangle { Amount, ClaimYear, max_amount }

pub type Obstacle = zero_factor | negative_cell | too_large

pub type Estimate = made(Outlook) | stopped(Obstacle)

pub fn expected_cost(premium: Amount, ratio: LossRatio) -> Cost {
  claim result * 1000 == premium * ratio.units * precision

  i128(premium) * ratio.units * (precision / 1000)
}

// The cost times the share paid by an age, which is 1 over the product of the factors from there
// on. It's to the nearest unit, and a half goes up.
spec fn due(cost: Int, ratios: [Ratio], age: Int) -> Int {
  (above, below) = (laters(ratios, age, ratios.size), earliers(ratios, age, ratios.size))
  if above == 0 { 0 } else { (2 * cost * below + above).floor_div(2 * above) }
}

// What the method gives for a year at an age, with no limit on its size or sign.
spec fn estimated(year: ClaimYear, ratios: [Ratio], cost: Int, age: Int) -> Int {
  year.latest * precision + due(cost, ratios, age) - due(cost, ratios, year.earlier.size)
}

spec fn has_zero_factor(year: ClaimYear, ratios: [Ratio]) -> Bool {
  any age in year.earlier.size..ratios.size { ratios[age].later == 0 }
}

spec fn has_negative_cell(year: ClaimYear, ratios: [Ratio], cost: Int) -> Bool {
  any age in year.earlier.size..=ratios.size { estimated(year, ratios, cost, age) < 0 }
}

spec fn has_huge_cell(year: ClaimYear, ratios: [Ratio], cost: Int) -> Bool {
  any age in year.earlier.size..=ratios.size {
    estimated(year, ratios, cost, age) > max_amount * precision
  }
}

pub spec fn obstacle_to(year: ClaimYear, ratios: [Ratio], cost: Int) -> Obstacle? {
  if has_zero_factor(year, ratios) { return :zero_factor }
  if has_negative_cell(year, ratios, cost) { return :negative_cell }
  if has_huge_cell(year, ratios, cost) { :too_large } else { none }
}

// The outlook has the method's figure at each age, from the year's latest record on.
pub spec fn follows(outlook: Outlook, year: ClaimYear, ratios: [Ratio], cost: Cost) -> Bool {
  outlook.latest_age == year.earlier.size
    and outlook.expected_cost == cost
    and outlook.figures[0] == year.latest * precision
    and outlook.latest_age + outlook.figures.size == ratios.size + 1
    and every i, figure in outlook.figures {
      figure == estimated(year, ratios, cost, outlook.latest_age + i)
    }
}

// `ratios` has a factor for each age but the last, and then any tail.
pub fn from_premium(year: ClaimYear, ratios: [Ratio], cost: Cost) -> Estimate {
  require year.latest_age() <= ratios.size
  claim match result {
    :made(outlook) =>
      follows(outlook, year, ratios, cost) and obstacle_to(year, ratios, cost) is none
    :stopped(obstacle) => obstacle_to(year, ratios, cost) == obstacle
  }

  first = year.latest_age()
  if ratios[first..].any(ratio => ratio.later == 0) { return :stopped(:zero_factor) }

  dues = dues_from(first, ratios, cost)
  ahead = Integer.from_i128(i128(year.latest) * precision).sub(dues[0])
  cells = dues.map(it => it.add(ahead))
  prove every i, cell in cells { cell.value() == estimated(year, ratios, cost, first + i) }
  if cells.any(cell => cell.compare(Integer.from_int(0)) < 0) { return :stopped(:negative_cell) }

  var figures = List<Precise>()
  for cell in cells { figures.push(precise(cell) else return :stopped(:too_large)) }

  :made(Outlook { latest_age: first, figures, expected_cost: cost })
}

fn precise(figure: Integer) -> Precise? { Precise.of(try figure.to_i128()) }

// What's due by each age from `first` on. The factors are multiplied exactly, since a rounding
// would be magnified by any that's below 1.
fn dues_from(first: Size, ratios: [Ratio], cost: Cost) -> List<Integer> {
  require first <= ratios.size
  require ratios[first..].all(ratio => ratio.later > 0)
  claim result.size == ratios.size - first + 1
  claim every i, amount in result { amount.value() == due(cost, ratios, first + i) }

  var above = Integer.from_i128(cost), below = Integer.from_int(1)
  var dues: List<Integer> = [above]
  for age in reverse first..ratios.size {
    invariant above.value() == cost * earliers(ratios, age, ratios.size)
    invariant below.value() == laters(ratios, age, ratios.size) and below.value() > 0
    invariant dues.size == ratios.size - age + 1
    invariant every i, amount in dues { amount.value() == due(cost, ratios, ratios.size - i) }

    above = above.mul_int(ratios[age].earlier)
    below = below.mul_int(ratios[age].later)
    dues.push(nearest(above, below))
  }

  dues.reversed()
}

fn nearest(above: Integer, below: Integer) -> Integer {
  proved require above.value() >= 0 and below.value() > 0
  claim result.value() == (2 * above.value() + below.value()).floor_div(2 * below.value())

  above.div_rounded(below, :half_up) else panic("the divisor is above 0")
}

// The reserve is the expected cost times the share unpaid, to the nearest unit. Nothing that the
// year has paid comes into it.
pub proof fn reserve_is_cost_times_share_unpaid(
  outlook: Outlook,
  year: ClaimYear,
  ratios: [Ratio],
  cost: Cost,
) {
  spec above = laters(ratios, year.earlier.size, ratios.size)
  spec below = earliers(ratios, year.earlier.size, ratios.size)

  require follows(outlook, year, ratios, cost) and obstacle_to(year, ratios, cost) is none

  claim above > 0 and -above <= 2 * (outlook.reserve() * above - cost * (above - below)) <= above

  no_zero_product(ratios, year.earlier.size)
  prove due(cost, ratios, ratios.size) == cost
  prove outlook.reserve() == cost - due(cost, ratios, year.earlier.size)
}

proof fn no_zero_product(ratios: [Ratio], from: Int) {
  require 0 <= from <= ratios.size and every age in from..ratios.size { ratios[age].later > 0 }
  claim laters(ratios, from, ratios.size) > 0
  decreases ratios.size - from

  if from < ratios.size { no_zero_product(ratios, from + 1) }
}

// `more` is `few` and then one more factor, such as a tail, which is at least 1.
pub proof fn more_growth_leaves_more_unpaid(
  before: Outlook,
  after: Outlook,
  year: ClaimYear,
  few: [Ratio],
  more: [Ratio],
  cost: Cost,
) {
  require few.is_prefix_of(more) and more.size == few.size + 1
  require more[few.size].later >= more[few.size].earlier
  require follows(before, year, few, cost) and obstacle_to(year, few, cost) is none
  require follows(after, year, more, cost)
  claim after.reserve() >= before.reserve()

  first = year.earlier.size
  no_zero_product(few, first)
  one_more_factor(few, more, first)
  share_shrinks(cost, laters(few, first, few.size), earliers(few, first, few.size), more[few.size])
  prove before.reserve() == cost - due(cost, few, first)
  prove after.reserve() == cost - due(cost, more, first)
}

proof fn one_more_factor(few: [Ratio], more: [Ratio], from: Int) {
  require few.is_prefix_of(more) and more.size == few.size + 1 and 0 <= from <= few.size
  claim laters(more, from, more.size) == laters(few, from, few.size) * more[few.size].later
  claim earliers(more, from, more.size) == earliers(few, from, few.size) * more[few.size].earlier
  decreases few.size - from

  if from < few.size { one_more_factor(few, more, from + 1) }
}

proof fn share_shrinks(cost: Int, above: Int, below: Int, last: Ratio) {
  require cost >= 0 and above > 0 and below > 0 and last.later >= last.earlier
  claim (2 * cost * (below * last.earlier) + above * last.later).floor_div(2 * (above * last.later))
    <= (2 * cost * below + above).floor_div(2 * above)
}
