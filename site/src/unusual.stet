// Points out a year whose growth is far from the others'. It's only a hint, and excludes nothing.
import ./factors { Pair }
import ./triangle { Triangle }

// With fewer years than this, there's no telling which is the odd one.
const fewest_years = 4

// A year stands out if it's this many times further from the median than is typical, and also
// differs from the median by this share of it.
const spread_multiple = 5.0
const least_share = 0.1

// It's none for a year that had paid nothing by the earlier age.
pub fn growth_of(pair: Pair) -> F64? {
  if pair.earlier == 0 { none } else { F64(pair.later) / F64(pair.earlier) }
}

pub fn years_at(triangle: Triangle, age: Int) -> List<Int> {
  pairs = factors.observed_pairs(triangle, age)
  growths = pairs.filter_map(pair => growth_of(pair))
  if growths.size < fewest_years { return [] }

  middle = median(growths)
  spread = median(growths.map(growth => (growth - middle).abs()))
  limit = max(spread_multiple * spread, least_share * middle)
  outliers =
    pairs.filter(pair => growth_of(pair) is some(growth) and (growth - middle).abs() > limit)
  outliers.map(pair => pair.year)
}

fn median(values: [F64]) -> F64 {
  sorted = values.sorted()
  (sorted[(sorted.size - 1) / 2] + sorted[sorted.size / 2]) / 2.0
}
