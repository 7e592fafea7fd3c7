import ./helpers { excluding, triangle_of }

fn changes_in(analysis: Analysis, unit: Unit) -> List<Difference> {
  (lines_of(analysis, unit) else []).filter_map(line => line.change)
}

test "the total has no change when the years' changes cancel out" {
  // Without 2021, the factors 2 and 2 become 3 and 1.5.
  triangle = triangle_of([[25, 30, 75], [10, 30, 45], [10, 30], [30]])
  analysis = Analysis(triangle, excluding([(0, 0), (0, 1)]))
  expect changes_in(analysis, 1)
    == [:unchanged, :unchanged, :changed(-15), :changed(15), :unchanged]
  expect changes_in(analysis, 1000) == [:unchanged, :unchanged, :too_small, :too_small, :unchanged]
}
