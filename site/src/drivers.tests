import ./choices { Choices }
import ./helpers { excluding, small_triangle, triangle_of }

fn past(year: Int, amount: Int) -> Driver { Driver { origin: :past_year(year), amount } }

test "growth is shared by each year's increase, through every factor on the way" {
  analysis = Analysis(small_triangle(), Choices {})
  youngest = analysis.outlooks()[3]

  // From 80 to 200, on increases of 100, 200 and 300 out of 400.
  expect of_cell(analysis, youngest, 1) == [past(0, 20), past(1, 40), past(2, 60)]

  // And then to 250, on increases of 100 and 50 out of 600.
  expect of_cell(analysis, youngest, 2) == [past(0, 53), past(1, 57), past(2, 60)]
  expect of_reserve(analysis, 1) == [past(0, 240), past(1, 90), past(2, 60)]
}

test "a year that's left out drives nothing, and a chosen factor answers for itself" {
  var choices = excluding([(0, 1), (0, 2)])
  choices.assumed[2] = 1.2
  analysis = Analysis(small_triangle(), choices)
  expect of_cell(analysis, analysis.outlooks()[2], 3)
    == [past(1, 50), Driver { origin: :your_choice, amount: 90 }]
}

test "a recovery pulls the other way" {
  analysis = Analysis(triangle_of([[100, 150], [100, 50], [40]]), Choices {})
  expect of_reserve(analysis, 1) == [past(0, 10), past(1, -10)]
}

test "a tail is the member's own choice, and drives no cell" {
  analysis = Analysis(small_triangle(), Choices { tail: 20 })
  expect of_reserve(analysis, 1)
    == [past(0, 240), past(1, 90), past(2, 60), Driver { origin: :your_choice, amount: 330 }]
  expect of_cell(analysis, analysis.outlooks()[3], 3) == [past(0, 78), past(1, 57), past(2, 60)]
}
