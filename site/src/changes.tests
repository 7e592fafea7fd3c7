import ./helpers { excluding, small_triangle, triangle_of }

fn start_and_effects(analysis: Analysis) -> List<Int> {
  breakdown = breakdown_of(analysis, 1) else return []
  [breakdown.start.total] + breakdown.changes.map(change => change.effect.amount())
}

test "each exclusion is measured on top of the earlier ones" {
  expect start_and_effects(Analysis(small_triangle(), excluding([]))) == [390]

  // The first factor falls from 2.5 to 2, and the second rises from 1.25 to 1.5.
  expect start_and_effects(Analysis(small_triangle(), excluding([(2, 0), (1, 1)])))
    == [390, -55, 154]
  expect start_and_effects(Analysis(small_triangle(), excluding([(1, 1), (2, 0)])))
    == [390, 165, -66]
}

test "an exclusion that empties a factor has no effect to show until a value is chosen" {
  var choices = excluding([(0, 2)])
  expect breakdown_of(Analysis(small_triangle(), choices), 1) is none
  choices.assumed[2] = 1.2
  expect start_and_effects(Analysis(small_triangle(), choices)) == [390, 120]
}

test "a factor that the records never gave is compared with no growth" {
  var choices = Choices {}
  choices.assumed[0] = 3
  expect start_and_effects(Analysis(triangle_of([[0, 10, 20], [5]]), choices)) == [5, 20]
}
