import ./helpers { small_triangle }

// The first year is left out of the last factor, and 1.5 is chosen for that.
fn decided(ages: List<Text>) -> Walk {
  var walk = Walk(Triangle(ages, small_triangle().years))
  walk.set_included(Exclusion { year: 0, age: 2 }, false)
  walk.assume(2, 1.5)
  walk
}

fn headed(ages: Str) -> List<Text> { ages.words().list().map(age => "{age}") }

test "a pair of headings that comes twice is followed only if the headings are as they were" {
  (before, after, is_kept) = each(
    ("1 2 1 2", "1 2 1 2", true),
    ("1 2 1 2", "1 2 1 2 3", false),
    ("1 2 1 2", "3 4 1 2", false),
    ("3 4 1 2", "1 2 1 2", false),
    ("1 1 1 2", "0 1 1 2", true),
  )
  walk = decided(headed(before))
  to = Triangle(headed(after), small_triangle().years)
  expect kept(walk, to) == if is_kept { walk.analysis.choices } else { Choices {} }
  expect fates(walk, to).map(fate => fate.is_kept) == [is_kept, is_kept]
}

test "a tail follows the last age's heading, wherever that is" {
  (after, is_kept) =
    each(("1 2 3 4", true), ("0 1 2 3 4", true), ("1 2 3 4 5", false), ("1 2 3 4+", false))
  var walk = Walk(small_triangle())
  walk.set_tail(5)
  to = Triangle(headed(after), small_triangle().years)
  expect kept(walk, to) == if is_kept { Choices { tail: 5 } } else { Choices {} }
  expect fates(walk, to) == [Fate { decision: :added_tail(5), is_kept }]
}
