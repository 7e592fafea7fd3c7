import ./helpers { excluding, premium_rows, three_rows, triangle_of }
import ./reserve

test "a saved position can't get past a missing factor, and stray choices are dropped" {
  var choices = excluding([(0, 6), (0, 6), (7, 0), (99, 1), (1, -1)])
  choices.assumed[0] = 2
  choices.assumed[99] = 2
  for year in [0, 8, -1] { choices.loss_ratios[year] = 80 }
  resumed = Saved { ..Saved(sources.examples[0]), choices, position: 30, reached: 36 }.resume()
  expect resumed?.saved()
    == Saved { ..Saved(sources.examples[0]), choices: excluding([(0, 6)]), position: 7, reached: 7 }
}

test "an older save keeps its years and its exclusions, with or without a title" {
  (top, row_left_out, left_out, reserves) = each(
    ("Claim year,12,24,36", 0, "2024", "0 30 276"),
    ("Paid claims", 0, "2024", "0 30 276"),
    ("Paid claims\nClaim year,12,24,36", 1, "2024", "0 30 276"),
    ("Paid claims\nClaim year,12,24,36", 0, "", "0 30 210"),
    ("Paid claims\nClaim year,10,30", 1, "2024", "3 0 30 276"),
  )
  source = Source { ..sources.examples[0], text: "{top}\n2024,100,200,220\n2025,100,300\n2026,120" }
  var saved = Saved { source, choices: excluding([(row_left_out, 0)]), knows_titles: false }

  // Saving it and opening it again moves nothing further.
  for _ in 0..2 {
    resumed = saved.resume() else panic("it opens")
    analysis = resumed.walk.analysis
    names = analysis.choices.exclusions.map(it => analysis.triangle.years[it.year].name)
    expect names.join(" ") == left_out
    rounded = reserve.reserve_of(analysis, 1) else panic("no factor is missing")
    expect rounded.by_year.map(amount => "{amount}").join(" ") == reserves
    saved = resumed.saved()
  }
}

test "a save whose commas were once taken for decimal marks still opens, with the same records" {
  source = Source {
    title: "Typed",
    text: "2021, 3000, 4500\n2022, 3200",
    layout: layout.Layout { has_header: false, has_years: true, has_decimal_comma: true },
  }

  expect Saved(source).resume()?.walk.analysis.triangle == triangle_of([[3000, 4500], [3200]])
}

type Place = Int where 0 <= it <= 4
type Switches = List<(Place, Place)> where it.size <= 8

test "an older save with premiums keeps the decisions that a correction would" (
  column: Place,
  switches: Switches,
) {
  var text = ""
  for line in [
    "Year,1,2,3,4,?", "2023,10,20,30,40,90", "2024,0,25,35,,80", "2025,12,,,,70", "2026,9,,,,",
  ] {
    var cells = line.split(',').list()
    cells.insert(1 + column, cells.remove(5))
    text.add("{cells.join(",")}\n")
  }

  // Under another heading, the column is read as an age, as older versions read premiums.
  source = Source { ..sources.examples[0], text: text.replace("?", "Premium") }
  var before =
    Saved(Source { ..source, text: text.replace("?", "Other") }).resume() else panic("it opens")
  for (year, age) in switches {
    exclusion = Exclusion { year, age }
    if exclusion.fits(before.walk.analysis.triangle) { before.walk.set_included(exclusion, false) }
  }

  for age in 0..4 { before.walk.assume(age, choices.read_assumed("1.{age + 1}")) }

  opened = Saved { ..before.saved(), source, knows_premiums: false }.resume() else panic("it opens")
  expect before.corrected(source) == opened and opened.saved().resume() == opened
}

fn older_save(text: Str, choices: Choices) -> Saved {
  source = Source { ..sources.examples[0], text: text.replace("\t", ",") }
  Saved { ..Saved(source), choices, knows_headings: false }
}

// What its decisions come to, which saving it and opening it again mustn't move any further.
fn decisions_of(saved: Saved) -> Choices {
  opened = saved.resume() else panic("it opens")
  expect opened.saved().resume() == opened
  opened.walk.analysis.choices
}

test "an older save's exclusion stays with its payments, unless one of them was a premium" {
  (text, before, after) = each(
    ("Year,Premium,12,24,36\n{premium_rows}", 1, 1),
    ("Age 1,Age 2,Age 3,Age 4\n{three_rows}", 1, 1),
    ("£000,12 months,24 months,36 months\n{three_rows}", 0, 0),
    ("Premium,12,24,36,48\n{premium_rows}", 2, 1),
    ("Premium,12,24,36,48\n{premium_rows}", 0, -1),
    (",\"Earned\npremium\",12,24,36,48\n{premium_rows}", 2, 1),
    ("\"Accident\nYear\",12,24,36\n{three_rows}", 1, 1),
    ("$000,Premium,12,24,36\n{premium_rows}", 1, 1),
    ("$000,Premium,12,24,36\n{premium_rows}", 0, -1),
  )
  var made = excluding([(0, before)]), kept = excluding([(0, after)])
  made.assumed[before] = 3
  kept.assumed[after] = 3
  if before == 0 { made.exclusions.push(Exclusion { year: 1, age: 0 }) }
  if after == 0 { kept.exclusions.push(Exclusion { year: 1, age: 0 }) }
  expect decisions_of(older_save(text, made)) == if after < 0 { Choices {} } else { kept }
}

test "an older save's value past the last payment stays with its headings" {
  (text, before, after) = each(
    ("Year,12,24,36,48,60\n{three_rows}", 3, 3),
    ("Age 1,Age 2,Age 3,Age 4,Age 5\n{three_rows}", 2, 3),
    ("£000,12 months,24 months,36 months,48 months\n{three_rows}", 3, 2),
    ("Premium,12,24,36,48,60\n{premium_rows}", 3, 3),
    ("$000,Premium,12,24,36,48\n{premium_rows}", 3, 2),
  )
  var made = Choices { tail: 5 }, kept = Choices { tail: 5 }
  made.assumed[before] = 3
  kept.assumed[after] = 3
  expect decisions_of(older_save(text, made)) == kept
}

test "an older save keeps its estimate from premium, and gets the right premium" {
  var made = Choices {}
  made.loss_ratios[2] = 80
  opened = older_save("$000,Premium,12,24,36\n{premium_rows}", made).resume() else panic("it opens")
  expect reserve.reserve_of(opened.walk.analysis, 1)?.by_year == [0, 30, 280]
}

test "an older save's first row stays a claim year unless it's ages that were missed, and fit" {
  (first_row, years) = each(
    ("£000,12,24,36", 3),
    ("\"Accident\nYear\",6,12,24", 3),
    ("£000,12,24", 4),
    ("£000,6,12,24", 4),
    ("2023/24,5,12,19", 4),
  )
  var saved = older_save("{first_row}\n{three_rows}", excluding([(2, 0)]))
  saved.source.layout.has_header = false
  expect saved.resume()?.walk.analysis.triangle.years.size == years
  expect decisions_of(saved) == excluding([(years - 2, 0)])
}

test "a save from before titles, which counted half a heading as one, keeps its exclusion's year" {
  saved = older_save("\"Accident\nYear\",12,24,36\n{three_rows}", excluding([(2, 0)]))
  expect decisions_of(Saved { ..saved, knows_titles: false }) == excluding([(1, 0)])
}
