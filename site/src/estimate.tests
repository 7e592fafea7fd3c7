import ./helpers { ratios_of }

fn newest(paid: Amount) -> ClaimYear { ClaimYear { name: "2026", earlier: [], latest: paid } }

fn cells_of(estimate: Estimate) -> List<Int> {
  :made(outlook) = estimate else return []
  outlook.figures.map(figure => Int(figure / precision))
}

test "each cell is the latest record, plus the expected cost times the rise in the share paid" {
  ratios = ratios_of([(5, 2), (11, 10)])
  cost = expected_cost(550, 80)
  expect cost == 440 * precision
  expect cells_of(from_premium(newest(120), ratios, cost)) == [120, 360, 400]
  expect cells_of(from_premium(newest(0), ratios, cost)) == [0, 240, 280]
}

test "a factor of 0 stops a year only if it's still ahead of it" {
  ratios = ratios_of([(0, 2), (11, 10)])
  cost = expected_cost(550, 80)
  expect from_premium(newest(120), ratios, cost) == :stopped(:zero_factor)
  older = ClaimYear { name: "2025", earlier: [5], latest: 7 }
  expect cells_of(from_premium(older, ratios, cost)) == [7, 47]
}

test "a cell may fall to 0, but not below it, even on the way" {
  ratios = ratios_of([(1, 3), (7, 1)])
  cost = expected_cost(700, 100)
  expect cells_of(from_premium(newest(200), ratios, cost)) == [200, 0, 600]
  expect from_premium(newest(199), ratios, cost) == :stopped(:negative_cell)
}

test "extreme factors lose nothing, and a cell past 15 digits stops the year" {
  there_and_back = ratios_of([(1, max_amount), (1, max_amount), (max_amount, 1), (max_amount, 1)])
  cost = expected_cost(10, 100)
  expect cells_of(from_premium(newest(10), there_and_back, cost)) == [10, 0, 0, 0, 10]
  rising = ratios_of([(2, 1)])
  expect from_premium(newest(max_amount - 5), rising, cost) is :made(_)
  expect from_premium(newest(max_amount - 4), rising, cost) == :stopped(:too_large)
  expect from_premium(newest(5), there_and_back.reversed(), cost) == :stopped(:too_large)
}
