// The recorded payments and premiums. A triangle can be made and read, and nothing can change one.
//
// Throughout the page, a `year` is a row's position and an `age` is a column's, both from 0.

// A spreadsheet keeps 15 digits, so no pasted amount needs more.
pub const max_amount = 999_999_999_999_999

// The most claim years, and the most ages. Even birth injury claims settle sooner than this.
pub const max_span = 60

// Money, counted in the last decimal place that was pasted. That's cents if any amount had them.
pub type Amount = Int where 0 <= it <= max_amount

// One claim year's cumulative payments. An earlier age is none if its record is missing.
pub data ClaimYear { name: Text, earlier: List<Amount?>, latest: Amount, premium: Amount? = none }

pub fn ClaimYear.latest_age(self) -> Size { @earlier.size }

pub fn ClaimYear.paid_by(self, age: Int) -> Amount? {
  claim if 0 <= age < @earlier.size { result == @earlier[age] }
  claim if age == @earlier.size { result == @latest }
  claim if age > @earlier.size { result is none }

  if age == @latest_age() { return @latest }
  try @earlier.get(age)
}

pub type Triangle { pub readonly ages: List<Text>, pub readonly years: List<ClaimYear> }
  claim 2 <= @ages.size <= max_span and 1 <= @years.size <= max_span
  claim every year in @years { year.latest_age() < @ages.size }

pub fn Triangle.new(take ages: List<Text>, take years: List<ClaimYear>) -> Triangle {
  require 2 <= ages.size <= max_span and 1 <= years.size <= max_span
  require years.all(year => year.latest_age() < ages.size)
  claim result.ages == ages and result.years == years

  Triangle { ages, years }
}

// There's a growth factor from each age to the next.
pub fn Triangle.factor_count(self) -> Size { @ages.size - 1 }

pub fn Triangle.has_premiums(self) -> Bool { @years.any(year => year.premium is not none) }
