// Carries a claim year's latest payment forward through the factors, one age at a time.
import ./factors { Ratio }
import ./triangle { ClaimYear, max_amount, max_span }

// Projections keep six more decimal places than the records, so that rounding doesn't build up.
pub const precision = 1_000_000

// An Amount, times `precision`.
pub type Precise = i128 where 0 <= it <= i128(max_amount) * precision

// A premium times a loss ratio of up to 500%, times `precision`.
pub type Cost = i128 where 0 <= it <= 5 * i128(max_amount) * precision

// A claim year from its latest record to the last age. The first figure is that record. With a
// tail there's one more, which is the year's final cost and has no cell in the triangle.
// It has an expected cost only if it was estimated from premium.
pub data Outlook { latest_age: Size, figures: List<Precise>, expected_cost: Cost? = none }
  where figures.size >= 1

pub fn Outlook.at(self, age: Int) -> Precise { @figures[age - @latest_age] }

pub fn Outlook.paid(self) -> Precise { @figures[0] }

pub fn Outlook.final_cost(self) -> Precise { @figures[@figures.size - 1] }

// It's negative if the factors expect money to be recovered.
pub fn Outlook.reserve(self) -> i128 {
  claim result == @figures[@figures.size - 1] - @figures[0]

  @final_cost() - @paid()
}

// The figure that the factor from `age` grows. For a year that's estimated from premium, that's
// what it would have paid by then if it had paid just its share.
pub fn Outlook.base_at(self, age: Int) -> i128 {
  cost = @expected_cost else return @at(age)
  cost - (@final_cost() - @at(age))
}

// Whether `after` is `before` times the ratio, to the nearest unit.
pub spec fn is_grown(before: Precise, ratio: Ratio, after: Precise) -> Bool {
  -ratio.earlier <= 2 * (after * ratio.earlier - before * ratio.later) <= ratio.earlier
}

// A figure times a ratio, to the nearest unit, however large that is. A half goes up.
spec fn times(figure: Int, ratio: Ratio) -> Int {
  (2 * figure * ratio.later + ratio.earlier).floor_div(2 * ratio.earlier)
}

// What the method gives for a year at an age, with no limit on its size.
spec fn projected(year: ClaimYear, ratios: [Ratio], age: Int) -> Int {
  if not (year.earlier.size < age <= ratios.size) { return year.latest * precision }
  times(projected(year, ratios, age - 1), ratios[age - 1])
}

pub spec fn fits_15_digits(year: ClaimYear, ratios: [Ratio]) -> Bool {
  every age in 0..=ratios.size {
    projected(year, ratios, age) <= 999_999_999_999_999 * precision
  }
}

// Returns none if the answer is more than an Amount can hold.
fn grow(figure: Precise, ratio: Ratio) -> Precise? {
  claim if result is some(grown) { is_grown(figure, ratio, grown) }
  claim if result is none {
    figure * ratio.later > max_amount * precision * ratio.earlier
  }

  claim match result {
    some(grown) => grown == times(figure, ratio)
    none => times(figure, ratio) > max_amount * precision
  }

  Precise.of(try figure.mul_div(ratio.later, ratio.earlier, :half_up))
}

// `ratios` has a factor for each age but the last, and then any tail. Returns none if a figure
// grows too large.
pub fn project(year: ClaimYear, ratios: [Ratio]) -> Outlook? {
  require year.latest_age() <= ratios.size
  claim if result is some(outlook) { follows(outlook, year, ratios) }
  claim (result is not none) == fits_15_digits(year, ratios)

  var figures: List<Precise> = [i128(year.latest) * precision]
  for age in year.latest_age()..ratios.size {
    invariant figures.size == age - year.earlier.size + 1
    invariant every i, figure in figures {
      figure == projected(year, ratios, year.earlier.size + i)
    }

    figures.push(try grow(figures[figures.size - 1], ratios[age]))
  }

  Outlook { latest_age: year.latest_age(), figures }
}

// The outlook starts from the year's latest record as it stands, uses every ratio, and gets
// each figure from the one before by the factor between their two ages.
pub spec fn follows(outlook: Outlook, year: ClaimYear, ratios: [Ratio]) -> Bool {
  outlook.latest_age == year.earlier.size
    and outlook.expected_cost is none
    and outlook.figures[0] == year.latest * precision
    and outlook.latest_age + outlook.figures.size == ratios.size + 1
    and every i in 1..outlook.figures.size {
      is_grown(outlook.figures[i - 1], ratios[outlook.latest_age + i - 1], outlook.figures[i])
    }
    and every i, figure in outlook.figures {
      figure == projected(year, ratios, outlook.latest_age + i)
    }
}

// `more` is `few` and then one more factor, such as a tail.
pub proof fn one_more_figure(
  before: Outlook,
  after: Outlook,
  year: ClaimYear,
  few: [Ratio],
  more: [Ratio],
) {
  require few.is_prefix_of(more) and more.size == few.size + 1
  require follows(before, year, few) and follows(after, year, more)
  claim after.figures.size == before.figures.size + 1
  claim every i, figure in before.figures { after.figures[i] == figure }
  claim is_grown(before.final_cost(), more[few.size], after.final_cost())
}

// While payments have only ever grown, no projection can shrink and so free up money.
pub proof fn growth_never_shrinks(before: Precise, ratio: Ratio, after: Precise) {
  require is_grown(before, ratio, after) and ratio.later >= ratio.earlier
  claim after >= before
}

// No run of factors multiplies to more than this in a real triangle. Harbor's all come to 19.
const most_growth = 10_000

// The factors from one age to another, multiplied exactly, are the first of these over the second.
pub spec fn laters(ratios: [Ratio], from: Int, to: Int) -> Int {
  claim result >= 0
  decreases to - from

  if 0 <= from < to <= ratios.size { ratios[from].later * laters(ratios, from + 1, to) } else { 1 }
}

pub spec fn earliers(ratios: [Ratio], from: Int, to: Int) -> Int {
  claim result > 0
  decreases to - from

  if 0 <= from < to <= ratios.size {
    ratios[from].earlier * earliers(ratios, from + 1, to)
  } else {
    1
  }
}

// Its latest record has at most 11 digits, which is a billion with cents, and growth isn't absurd.
pub spec fn is_ordinary(year: ClaimYear, ratios: [Ratio]) -> Bool {
  year.latest <= 99_999_999_999 and every to in 0..=ratios.size {
    every from in 0..=to {
      laters(ratios, from, to) <= most_growth * earliers(ratios, from, to)
    }
  }
}

pub proof fn ordinary_year_fits(year: ClaimYear, ratios: [Ratio]) {
  require is_ordinary(year, ratios) and ratios.size <= max_span
  claim fits_15_digits(year, ratios)

  prove every age in year.earlier.size..=ratios.size {
    projected(year, ratios, age) <= (year.latest * precision + age) * most_growth
  } by {
    rounding_adds_little(year, ratios, age, age)
  }
}

// Carried on exactly to the age `to`, each rounding so far adds at most `most_growth`.
proof fn rounding_adds_little(year: ClaimYear, ratios: [Ratio], age: Int, to: Int) {
  require is_ordinary(year, ratios) and year.earlier.size <= age <= to <= ratios.size
  claim projected(year, ratios, age) * laters(ratios, age, to)
    <= (year.latest * precision + age) * most_growth * earliers(ratios, age, to)
  decreases age

  (above, below) = (laters(ratios, age, to), earliers(ratios, age, to))
  start = year.latest * precision
  if age > year.earlier.size {
    rounding_adds_little(year, ratios, age - 1, to)
    one_rounding(projected(year, ratios, age - 1), ratios[age - 1], above, below, start + age - 1)
  }
}

proof fn one_rounding(figure: Int, ratio: Ratio, above: Int, below: Int, bound: Int) {
  require 0 <= above <= most_growth * below
  require figure * ratio.later * above <= bound * most_growth * ratio.earlier * below
  claim times(figure, ratio) * above <= (bound + 1) * most_growth * below

  mul_monotonic((times(figure, ratio) - 1) * ratio.earlier, figure * ratio.later, above)
}
