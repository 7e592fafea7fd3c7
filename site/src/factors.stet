// Growth factors. Each is weighted by volume: what the usable years had paid by the later age,
// divided by what those same years had paid by the earlier one.
import ./choices { Assumed, Choices, Exclusion, Tail }
import ./triangle { Amount, Triangle, max_amount }

// A factor is kept as an exact fraction, and is only rounded to be shown.
pub data Ratio { later: Int, earlier: Int } where later >= 0 and earlier > 0

pub type Factor = measured(Ratio) | chosen(Assumed) | missing

// A claim year that was observed at both of a factor's ages.
pub data Pair { year: Int, earlier: Amount, later: Amount }

pub fn Factor.ratio(self) -> Ratio? {
  claim (result is none) == (self is :missing)
  claim if self is :measured(ratio) { result == ratio }
  claim if self is :chosen(assumed) and result is some(ratio) {
    ratio.later * 10_000 == assumed.units * ratio.earlier
  }

  match self {
    :measured(ratio) => ratio
    :chosen(assumed) => Ratio { later: assumed.units, earlier: 10_000 }
    :missing => none
  }
}

pub fn tail_ratio(tail: Tail) -> Ratio {
  // A tail of 5% takes 220 to 231. Its units are tenths of a percent.
  claim (result.later - result.earlier) * 1000 == tail.units * result.earlier

  Ratio { later: 1000 + tail.units, earlier: 1000 }
}

pub fn pair_at(triangle: Triangle, year: Int, age: Int) -> Pair? {
  row = triangle.years[year]
  Pair { year, earlier: try row.paid_by(age), later: try row.paid_by(age + 1) }
}

pub spec fn is_usable(triangle: Triangle, choices: Choices, year: Int, age: Int) -> Bool {
  0 <= year < triangle.years.size
    and 0 <= age < triangle.ages.size
    and triangle.years[year].paid_by(age) is not none
    and triangle.years[year].paid_by(age + 1) is not none
    and not choices.exclusions.has(Exclusion { year, age })
}

// What one year adds to the total at the age `at`, in the factor that starts at `age`.
spec fn usable_amount(triangle: Triangle, choices: Choices, year: Int, age: Int, at: Int) -> Int {
  if is_usable(triangle, choices, year, age) and age <= at <= age + 1 {
    triangle.years[year].paid_by(at) else 0
  } else {
    0
  }
}

pub spec fn usable_total(triangle: Triangle, choices: Choices, age: Int, at: Int) -> Int {
  range_list(0, triangle.years.size).sum(year => usable_amount(triangle, choices, year, age, at))
}

pub fn usable_pairs(triangle: Triangle, choices: Choices, age: Int) -> List<Pair> {
  require 0 <= age < triangle.factor_count()
  claim every pair in result { is_usable(triangle, choices, pair.year, age) }
  claim result.sum(pair => pair.earlier) == usable_total(triangle, choices, age, age)
  claim result.sum(pair => pair.later) == usable_total(triangle, choices, age, age + 1)

  var pairs = List<Pair>()
  for year in 0..triangle.years.size {
    if choices.excludes(year, age) { continue }
    if pair_at(triangle, year, age) is some(pair) { pairs.push(pair) }
  }

  pairs
}

pub fn observed_pairs(triangle: Triangle, age: Int) -> List<Pair> {
  usable_pairs(triangle, Choices {}, age)
}

// The factor from `age` to the next age.
pub fn derive(triangle: Triangle, choices: Choices, age: Int) -> Factor {
  require 0 <= age < triangle.factor_count()
  spec above = usable_total(triangle, choices, age, age + 1)
  spec below = usable_total(triangle, choices, age, age)
  claim (result is :measured(_)) == (below > 0)
  claim if result is :measured(ratio) { ratio.later == above and ratio.earlier == below }
  claim (result is :missing) == (below <= 0 and not choices.assumed.has(age))

  // The page never makes a factor up.
  claim if result is :chosen(value) { choices.assumed.get(age) == value }

  pairs = usable_pairs(triangle, choices, age)
  earlier = pairs.sum(pair => pair.earlier)
  if earlier > 0 {
    return :measured(Ratio { later: pairs.sum(pair => pair.later), earlier })
  }

  if choices.assumed.get(age) is some(assumed) { :chosen(assumed) } else { :missing }
}

// However wild a year's figures are, they can't move a factor that it has been left out of.
pub proof fn excluded_year_has_no_say(a: Triangle, b: Triangle, choices: Choices, age: Int) {
  require a.ages.size == b.ages.size
    and a.years.size == b.years.size
    and 0 <= age < a.factor_count()
  require every year in 0..a.years.size {
    choices.excludes(year, age) or identical(a.years[year], b.years[year])
  }

  claim derive(a, choices, age) == derive(b, choices, age)
}

// A factor isn't moved by what's decided about any other.
pub proof fn other_ages_have_no_say(triangle: Triangle, a: Choices, b: Choices, age: Int) {
  require 0 <= age < triangle.factor_count()
  require every year in 0..triangle.years.size { a.excludes(year, age) == b.excludes(year, age) }
  claim usable_total(triangle, a, age, age) == usable_total(triangle, b, age, age)
  claim usable_total(triangle, a, age, age + 1) == usable_total(triangle, b, age, age + 1)
  claim if a.assumed.get(age) == b.assumed.get(age) {
    derive(triangle, a, age) == derive(triangle, b, age)
  }
}
