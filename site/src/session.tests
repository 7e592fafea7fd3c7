import ./helpers { excluding }

test "a saved position can't get past a missing factor, and stray choices are dropped" {
  var choices = excluding([(0, 6), (0, 6), (7, 0), (99, 1), (1, -1)])
  choices.assumed[0] = 2
  choices.assumed[99] = 2
  for year in [0, 8, -1] { choices.loss_ratios[year] = 80 }
  resumed = Saved { ..Saved(sources.examples[0]), choices, position: 30, reached: 36 }.resume()
  expect resumed?.saved()
    == Saved { ..Saved(sources.examples[0]), choices: excluding([(0, 6)]), position: 7, reached: 7 }
}
