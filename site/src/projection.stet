// Carries a claim year's latest payment forward through the factors, one age at a time.
import ./factors { Ratio }
import ./triangle { ClaimYear, max_amount }

// Projections keep six more decimal places than the records, so that rounding doesn't build up.
pub const precision = 1_000_000

// An Amount, times `precision`.
pub type Precise = i128 where 0 <= it <= i128(max_amount) * precision

// A claim year from its latest record to the last age. The first figure is that record.
pub data Outlook { latest_age: Size, figures: List<Precise> } where figures.size >= 1

pub fn Outlook.at(self, age: Int) -> Precise { @figures[age - @latest_age] }

pub fn Outlook.paid(self) -> Precise { @figures[0] }

pub fn Outlook.final_cost(self) -> Precise { @figures[@figures.size - 1] }

// It's negative if the factors expect money to be recovered.
pub fn Outlook.reserve(self) -> i128 { @final_cost() - @paid() }

// Whether `after` is `before` times the ratio, to the nearest unit.
pub spec fn is_grown(before: Precise, ratio: Ratio, after: Precise) -> Bool {
  -ratio.earlier <= 2 * (after * ratio.earlier - before * ratio.later) <= ratio.earlier
}

// Returns none if the answer is more than an Amount can hold.
fn grow(figure: Precise, ratio: Ratio) -> Precise? {
  claim if result is some(grown) { is_grown(figure, ratio, grown) }
  claim if result is none {
    figure * ratio.later > max_amount * precision * ratio.earlier
  }

  Precise.of(try figure.mul_div(ratio.later, ratio.earlier, :half_up))
}

// `ratios` has a factor for each age but the last. Returns none if a figure grows too large.
pub fn project(year: ClaimYear, ratios: [Ratio]) -> Outlook? {
  require year.latest_age() <= ratios.size
  claim if result is some(outlook) { follows(outlook, year, ratios) }

  var figures: List<Precise> = [i128(year.latest) * precision]
  for age in year.latest_age()..ratios.size {
    figures.push(try grow(figures[figures.size - 1], ratios[age]))
  }

  Outlook { latest_age: year.latest_age(), figures }
}

// The outlook starts from the year's latest record as it stands, reaches the last age, and gets
// each figure from the one before by the factor between their two ages.
pub spec fn follows(outlook: Outlook, year: ClaimYear, ratios: [Ratio]) -> Bool {
  outlook.latest_age == year.earlier.size
    and outlook.figures[0] == year.latest * precision
    and outlook.latest_age + outlook.figures.size == ratios.size + 1
    and every i in 1..outlook.figures.size {
      is_grown(outlook.figures[i - 1], ratios[outlook.latest_age + i - 1], outlook.figures[i])
    }
}

// While payments have only ever grown, no projection can shrink and so free up money.
pub proof fn growth_never_shrinks(before: Precise, ratio: Ratio, after: Precise) {
  require is_grown(before, ratio, after) and ratio.later >= ratio.earlier
  claim after >= before
}
