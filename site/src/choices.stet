// What the board has decided. These are kept apart from the records, and never written into them.

// One claim year, left out of the factor from `age` to the next age.
pub data Exclusion { year: Int, age: Int }

// A factor that someone chose. The limit is far above any real one, and catches a pasted amount.
pub type Assumed = Decimal(4) where 0 < it <= 10_000

// The exclusions are in the order that they were made, and `assumed` is by age.
pub data Choices { exclusions: List<Exclusion> = [], assumed: Map<Int, Assumed> = Map() }

pub fn Choices.excludes(self, year: Int, age: Int) -> Bool {
  @exclusions.has(Exclusion { year, age })
}
