import ./helpers { excluding, gap, small_triangle, triangle_of }

fn measured(later: Int, earlier: Int) -> Factor { :measured(Ratio { later, earlier }) }

test "a factor leaves out the year that hasn't reached the later age" {
  expect derive(small_triangle(), Choices {}, 0) == measured(1000, 400)
  expect derive(small_triangle(), Choices {}, 1) == measured(750, 600)
  expect derive(small_triangle(), Choices {}, 2) == measured(330, 300)
}

test "an exclusion touches one factor alone" {
  expect derive(small_triangle(), excluding([(1, 0)]), 0) == measured(600, 200)
  expect derive(small_triangle(), excluding([(1, 0)]), 1) == measured(750, 600)
}

test "a missing record keeps its year out of the factors on both sides of it" {
  patchy = triangle_of([[100, gap, 900], [10, 20, 30]])
  expect derive(patchy, Choices {}, 0) == measured(20, 10)
  expect derive(patchy, Choices {}, 1) == measured(30, 20)
}

test "a zero is an observation, but zeros alone give no factor" {
  expect derive(triangle_of([[0, 50], [10, 20]]), Choices {}, 0) == measured(70, 10)
  expect derive(triangle_of([[0, 50], [0, 20], [5]]), Choices {}, 0) == :missing
}

test "a chosen factor is used only where there's no usable data" {
  var choices = excluding([(0, 2)])
  expect derive(small_triangle(), choices, 2) == :missing
  choices.assumed[1] = 9
  choices.assumed[2] = 1.05
  expect derive(small_triangle(), choices, 1) == measured(750, 600)
  expect derive(small_triangle(), choices, 2).ratio() == Ratio { later: 10_500, earlier: 10_000 }
}
