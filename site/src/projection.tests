import ./helpers { ratios_of, small_triangle }

test "a year grows through each factor that it hasn't yet passed" {
  ratios = ratios_of([(5, 2), (5, 4), (11, 10)])
  outlooks = small_triangle().years.filter_map(year => project(year, ratios))
  expect outlooks[3].figures.map(figure => Int(figure / precision)) == [80, 200, 250, 275]
  expect outlooks[2].at(2) == 500 * precision
  expect outlooks.map(outlook => Int(outlook.reserve() / precision)) == [0, 45, 150, 195]
}

test "a figure isn't rounded to a whole amount before it's used again" {
  year = ClaimYear { name: "2024", earlier: [], latest: 1 }
  expect project(year, ratios_of([(7, 5), (10, 1)]))?.final_cost() == 14 * precision
}

test "a figure that's too large is refused" {
  year = ClaimYear { name: "2024", earlier: [], latest: max_amount }
  expect project(year, ratios_of([(max_amount, max_amount)])) is not none
  expect project(year, ratios_of([(2, 1)])) is none
  expect project(year, ratios_of([(60 * max_amount, 1)])) is none
}
