import ./helpers { small_triangle }

const only_year_of_last_factor = Exclusion { year: 0, age: 2 }

fn finished_walk() -> Walk {
  var walk = Walk(small_triangle())
  walk.go_to(99)
  walk
}

test "the factors come first, and then each year's cells in turn" {
  expect steps_of(small_triangle()) == [
    :records, :factor(0), :factor(1), :factor(2),
    :cell(1, 3), :cell(2, 2), :cell(2, 3), :cell(3, 1), :cell(3, 2), :cell(3, 3), :reserve,
  ]
}

test "looking back keeps later figures, and going back empties them" {
  var walk = finished_walk()
  walk.look_at(2)
  expect (walk.position, walk.reached) == (2, 10)
  walk.go_to(1)
  expect (walk.position, walk.reached) == (1, 1)
}

test "emptying a factor pulls the walk back to it until a value is chosen" {
  var walk = finished_walk()
  walk.exclude(only_year_of_last_factor)
  walk.look_at(99)
  expect walk.step() == :factor(2)
  walk.assume(2, 1.05)
  walk.go_to(99)
  expect walk.step() == :reserve
  walk.assume(2, none)
  expect walk.step() == :factor(2)
}

test "a factor that's emptied a second time asks a second time" {
  var walk = finished_walk()
  walk.exclude(only_year_of_last_factor)
  walk.assume(2, 1.05)
  walk.include(only_year_of_last_factor)
  walk.assume(2, 1.5)
  walk.exclude(only_year_of_last_factor)
  expect walk.analysis.outcome == :needs_factor(2)
}
