import ./helpers { triangle_of }

fn unusual_among(later: List<Int>) -> List<Int> {
  years_at(triangle_of(later.map(paid => [100, paid].list())), 0)
}

test "a year far above or below the rest stands out" {
  expect unusual_among([150, 152, 240, 148, 101, 151]) == [2, 4]
}

test "nothing stands out among few years, scattered years or nearly equal ones" {
  expect unusual_among([150, 152, 240]).is_empty()
  expect unusual_among([110, 150, 190, 240]).is_empty()
  expect unusual_among([100, 100, 100, 102]).is_empty()
}
