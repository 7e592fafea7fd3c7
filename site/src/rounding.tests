fn tenths(counts: List<Int>) -> List<i128> { counts.map(count => i128(count) * (precision / 10)) }

test "figures that would all round down still add up" {
  expect round_together(tenths([13, 14, 0, 13])) == [1, 2, 0, 1]
}

test "figures that would all round up still add up, and a tie favors the earlier" {
  expect round_together(tenths([16, 16, 16])) == [2, 2, 1]
}

test "recoveries, larger units and an empty column" {
  expect round_together(tenths([-16, -16, 30])) == [-1, -2, 3]
  expect round_together(tenths([14_000, 14_500, 3_000]), unit: 1000) == [1000, 2000, 0]
  expect round_together(tenths([])).is_empty()
}

test "the total is the true total, rounded once" (counts: List<i32>) {
  unit: Unit = each(1, 1000)
  figures = tenths(counts.map(count => Int(count)))
  rounded = round_together(figures, unit: unit)
  expect rounded.sum() == nearest(figures.sum(), unit: unit)
  expect rounded.all(amount => amount % unit == 0)
}

test "the figures that are rounded up are those with the largest remainders" (counts: List<i16>) {
  unit: Unit = each(1, 1000)
  rounded = round_together(tenths(counts.map(count => Int(count))), unit: unit)
  var raised = List<Int>(), others = List<Int>()
  for i, count in counts {
    remainder = Int(count).floor_mod(10 * unit)
    if 10 * rounded[i] > count { raised.push(remainder) } else { others.push(remainder) }
  }

  expect raised.all(remainder => remainder >= (others.max() else 0))
}
