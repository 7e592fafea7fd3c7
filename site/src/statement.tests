import ./helpers { excluding, triangle_of }

fn changes_in(analysis: Analysis, unit: Unit) -> List<Difference> {
  (lines_of(analysis, unit) else []).filter_map(line => line.change)
}

test "the total has no change when the years' changes cancel out" {
  // Without 2021, the factors 2 and 2 become 3 and 1.5.
  triangle = triangle_of([[25, 30, 75], [10, 30, 45], [10, 30], [30]])
  analysis = Analysis(triangle, excluding([(0, 0), (0, 1)]))
  expect changes_in(analysis, 1)
    == [:unchanged, :unchanged, :changed(-15), :changed(15), :unchanged]
  expect changes_in(analysis, 1000) == [:unchanged, :unchanged, :too_small, :too_small, :unchanged]
}

type Paid = Int where 100 <= it <= 9999
type Payments = List<Paid> where 1 <= it.size <= 4
type Years = List<Payments> where it.size <= 8

test "an exclusion is never shown as changing a year that has passed its factor" (others: Years) {
  (age, unit) = (each(0..3), each(1, 100, 1000))
  rows: List<List<Int>> = [[700, 1100, 1300, 1700], [300, 900, 1000, 1100]]
    + others.map(row => row.map(paid => Int(paid)))
  shown = changes_in(Analysis(triangle_of(rows), excluding([(0, age)])), unit)
  for year, row in rows {
    if row.size > age + 1 { expect shown[year] is :unchanged | :rounding_only(_) }
  }
}
