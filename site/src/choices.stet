// What the board has decided. These are kept apart from the records, and never written into them.
import ./triangle { Triangle }

// One claim year, left out of the factor from `age` to the next age.
pub data Exclusion { year: Int, age: Int }

// Whether the year was observed at both of the factor's ages.
pub fn Exclusion.fits(self, triangle: Triangle) -> Bool {
  0 <= @age < triangle.factor_count()
    and triangle.years.get(@year) is some(row)
    and row.paid_by(@age) is not none
    and row.paid_by(@age + 1) is not none
}

pub type FourPlaces = Decimal(4)

// A factor that someone chose. The limit is far above any real one, and catches a pasted amount.
pub type Assumed = FourPlaces where 0 < it <= 10_000

pub type OnePlace = Decimal(1)

// What a year's claims are expected to cost, as a percentage of its premium.
pub type LossRatio = OnePlace where 10 <= it <= 500

// How much payments still grow after the last age, as a percentage.
pub type Tail = OnePlace where 0.1 <= it <= 100

// The exclusions are in the order that they were made, and `assumed` is by age. `loss_ratios` is by
// year, and has one for each that's estimated from premium.
pub data Choices {
  exclusions: List<Exclusion> = [],
  assumed: Map<Int, Assumed> = Map(),
  loss_ratios: Map<Int, LossRatio> = Map(),
  tail: Tail? = none,
}

// Whether the year has a premium above 0, and a cell to project.
pub fn can_estimate(triangle: Triangle, year: Int) -> Bool {
  triangle.years.get(year) is some(row)
    and row.premium is some(premium)
    and premium > 0
    and row.latest_age() < triangle.factor_count()
}

pub fn Choices.excludes(self, year: Int, age: Int) -> Bool {
  @exclusions.has(Exclusion { year, age })
}

// The years that are estimated from premium, in the triangle's order.
pub fn Choices.estimated_years(self) -> List<Int> {
  claim every year: Int { result.has(year) == @loss_ratios.has(year) }
  claim result.size == @loss_ratios.size
    and every i in 1..result.size { result[i - 1] <= result[i] }

  @loss_ratios.keys().sorted()
}

// A comma is refused, since 1,050 is either 5% growth or a thousandfold.
pub fn read_assumed(typed: Str) -> Assumed? { Assumed.of(try FourPlaces.read(typed.trim())) }

pub fn read_loss_ratio(typed: Str) -> LossRatio? { LossRatio.of(try read_percentage(typed)) }

pub fn read_tail(typed: Str) -> Tail? { Tail.of(try read_percentage(typed)) }

fn read_percentage(typed: Str) -> OnePlace? {
  number = (typed.trim().strip_suffix("%") else typed).trim()
  (whole, tenths) = number.cut('.')
  if "0{whole}".parse_digits(10) is none or (tenths else "").size > 1 { return none }
  OnePlace.read(number)
}
