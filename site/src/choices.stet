// What the board has decided. These are kept apart from the records, and never written into them.

// One claim year, left out of the factor from `age` to the next age.
pub data Exclusion { year: Int, age: Int }

pub type FourPlaces = Decimal(4)

// A factor that someone chose. The limit is far above any real one, and catches a pasted amount.
pub type Assumed = FourPlaces where 0 < it <= 10_000

// The exclusions are in the order that they were made, and `assumed` is by age.
pub data Choices { exclusions: List<Exclusion> = [], assumed: Map<Int, Assumed> = Map() }

pub fn Choices.excludes(self, year: Int, age: Int) -> Bool {
  @exclusions.has(Exclusion { year, age })
}

// A comma is refused, since 1,050 is either 5% growth or a thousandfold.
pub fn read_assumed(typed: Str) -> Assumed? { Assumed.of(try FourPlaces.read(typed.trim())) }
