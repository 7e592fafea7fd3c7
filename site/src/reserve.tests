import ./choices { Choices }
import ./helpers { excluding, gap, small_triangle, triangle_of }
import ./triangle { max_amount }

test "the reserve is what each year has yet to pay" {
  reserve = reserve_of(Analysis(small_triangle(), Choices {}), 1)
  expect reserve == Reserve {
    by_year: [0, 45, 150, 195],
    total: 390,
    unrounded: [0, 45_000_000, 150_000_000, 195_000_000],
  }
}

test "thirds that each round down still add up to the total" {
  thirds = triangle_of([[3, 4], [1], [1], [1]])
  expect reserve_of(Analysis(thirds, Choices {}), 1)
    == Reserve { by_year: [0, 1, 0, 0], total: 1, unrounded: [0, 333_333, 333_333, 333_333] }
}

test "there's no reserve while a factor is missing, or a figure is too large" {
  waiting = Analysis(small_triangle(), excluding([(0, 2), (0, 1), (1, 1)]))
  expect waiting.outcome == :needs_factor(1) and reserve_of(waiting, 1) is none
  runaway = Analysis(triangle_of([[1, max_amount], [2]]), Choices {})
  expect runaway.outcome == :too_large and reserve_of(runaway, 1) is none
}

test "a tail grows every year's last figure, even one that has no cell to project" {
  reserve = reserve_of(Analysis(small_triangle(), Choices { tail: 20 }), 1)
  expect reserve?.by_year == [66, 144, 260, 250]
}

test "a tail is blamed for a figure that's too large only if the year's cells fit" {
  near = triangle_of([[1, 1], [900_000_000_000_000]])
  expect reserve_of(Analysis(near, Choices { tail: 11.1 }), 1)?.total == 99_900_000_000_000
  expect Analysis(near, Choices { tail: 11.2 }).outcome == :tail_too_large(1)
  runaway = triangle_of([[1, 2], [max_amount]])
  expect Analysis(runaway, Choices { tail: 0.1 }).outcome == :too_large
}

type Paid = Int where 0 <= it <= 200
data Cell { paid: Paid?, is_excluded: Bool }
type Cells = List<Cell> where it.size <= 3
data Row { earlier: Cells, latest: Paid }
type Rows = List<Row> where 1 <= it.size <= 8

test "it agrees with a plain chain ladder in floats" (rows: Rows) {
  grid = rows.map(row => row.earlier.map(cell => Int(cell.paid else gap)) + [Int(row.latest)])
  triangle = triangle_of(grid)
  var left_out = List<(Int, Int)>()
  var costs = rows.map(row => F64(row.latest))
  for age in 0..triangle.factor_count() {
    var above = 0, below = 0
    for year, paid in grid {
      if paid.size < age + 2 or paid[age] == gap or paid[age + 1] == gap { continue }
      if rows[year].earlier[age].is_excluded {
        left_out.push((year, age))
      } else {
        above += paid[age + 1]
        below += paid[age]
      }
    }

    factor = if below == 0 { 1.5 } else { F64(above) / F64(below) }
    for year, paid in grid {
      if paid.size <= age + 1 { costs[year] *= factor }
    }
  }

  var choices = excluding(left_out)
  for age in 0..triangle.factor_count() { choices.assumed[age] = 1.5 }
  reserve = reserve_of(Analysis(triangle, choices), 1) else panic("no factor is missing")
  for year, row in rows {
    expect (F64(reserve.by_year[year] + row.latest) - costs[year]).abs() < 1.05
  }
}
