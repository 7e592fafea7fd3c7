import test_tabs { BrowserTab, css }
import ./helpers {
  excluding, padded_rows, premium_rows, shown, tab_with_save, three_rows, triangle_of,
}

table Version     | marks: Str {
  before_titles   | ""
  before_premiums | `,"knows_titles":true`
  before_headings | `,"knows_titles":true,"knows_premiums":true`
}

// What an older version left in the browser. `choices` is the JSON of that record's fields.
data Stored {
  version: Version,
  title: Text = "Your triangle",
  note: Text = "",
  text: Text,
  has_header: Bool = true,
  choices: Text,
  step: Int,
}

// The JSON is written out, so that it has none of the fields that came later.
fn tab_with_older(save: Stored) -> BrowserTab {
  (title, note, text) = (json.encode(save.title), json.encode(save.note), json.encode(save.text))
  parts = [
    "\{\"source\":\{\"title\":{title},\"note\":{note},\"text\":{text},",
    "\"layout\":\{\"has_header\":{save.has_header},\"has_years\":true,\"has_decimal_comma\":false}},",
    "\"choices\":\{{save.choices}},",
    "\"position\":{save.step},\"reached\":{save.step},\"unit\":1{save.version.marks}}",
  ]
  tab_with_save(parts.join(""))
}

fn one_exclusion(year: Int, age: Int) -> Text {
  "\"exclusions\":[\{\"year\":{year},\"age\":{age}}],\"assumed\":[]"
}

// It has commas for its tabs.
fn saved_before_headings(text: Str, choices: Choices) -> Saved {
  source = Source { ..sources.examples[0], text: text.replace("\t", ",") }
  Saved { ..Saved(source), choices, knows_headings: false }
}

// What its decisions come to, which saving it and opening it again mustn't move any further.
fn decisions_of(saved: Saved) -> Choices {
  opened = saved.resume() else panic("it opens")
  expect opened.saved().resume() == opened
  opened.walk.analysis.choices
}

// Saves from before titles

test "an older save keeps its years and its exclusions, with or without a title" {
  (top, row_left_out, left_out, reserves) = each(
    ("Claim year,12,24,36", 0, "2024", "0 30 276"),
    ("Paid claims", 0, "2024", "0 30 276"),
    ("Paid claims\nClaim year,12,24,36", 1, "2024", "0 30 276"),
    ("Paid claims\nClaim year,12,24,36", 0, "", "0 30 210"),
    ("Paid claims\nClaim year,10,30", 1, "2024", "3 0 30 276"),
  )
  source = Source { ..sources.examples[0], text: "{top}\n2024,100,200,220\n2025,100,300\n2026,120" }
  var saved = Saved { source, choices: excluding([(row_left_out, 0)]), knows_titles: false }

  // Saving it and opening it again moves nothing further.
  for _ in 0..2 {
    resumed = saved.resume() else panic("it opens")
    analysis = resumed.walk.analysis
    names = analysis.choices.exclusions.map(it => analysis.triangle.years[it.year].name)
    expect names.join(" ") == left_out
    rounded = reserve.reserve_of(analysis, 1) else panic("no factor is missing")
    expect rounded.by_year.map(amount => "{amount}").join(" ") == reserves
    saved = resumed.saved()
  }
}

test "an older save that counted its ages as a claim year opens mended" with test_tabs {
  tab = tab_with_older(Stored {
    version: :before_titles,
    text: "Paid claims ($000)\t\t\t\nClaim year\t12\t24\t36\n{padded_rows}",
    choices: one_exclusion(1, 0),
    step: 6,
  })

  expect tab.texts(css(".reserve")) == ["0", "30", "276", "306"]
  expect tab.texts(css(".decision b")) == ["Left 2024 out of age 12 to 24"]
}

test "a save that took its title for the ages, and £000 for a claim year, opens mended"
    with test_tabs {
  set_time_limit(120s)
  tab = tab_with_older(Stored {
    version: :before_titles,
    text: "Paid claims\n£000\t12\t24\t36\n{three_rows}",
    choices: one_exclusion(2, 0),
    step: 6,
  })

  for _ in 0..2 {
    expect shown(tab, "#triangle thead th") == "Age 12 24 36 Still to pay"
    expect shown(tab, "#triangle tbody th") == "Growth 2024 2025 2026"
    expect tab.texts(css(".decision b")) == ["Left 2025 out of age 12 to 24"]
    expect shown(tab, ".reserve") == "0 30 144 174"
    tab.reload()
  }
}

test "a save from before titles, which counted half a heading as one, keeps its exclusion's year" {
  saved = saved_before_headings("\"Accident\nYear\",12,24,36\n{three_rows}", excluding([(2, 0)]))
  expect decisions_of(Saved { ..saved, knows_titles: false }) == excluding([(1, 0)])
}

// Saves from before premiums

type Place = Int where 0 <= it <= 4
type Switches = List<(Place, Place)> where it.size <= 8

test "an older save with premiums keeps the decisions that a correction would" (
  column: Place,
  switches: Switches,
) {
  var text = ""
  for line in [
    "Year,1,2,3,4,?", "2023,10,20,30,40,90", "2024,0,25,35,,80", "2025,12,,,,70", "2026,9,,,,",
  ] {
    var cells = line.split(',').list()
    cells.insert(1 + column, cells.remove(5))
    text.add("{cells.join(",")}\n")
  }

  // Under another heading, the column is read as an age, as older versions read premiums.
  source = Source { ..sources.examples[0], text: text.replace("?", "Premium") }
  var before =
    Saved(Source { ..source, text: text.replace("?", "Other") }).resume() else panic("it opens")
  for (year, age) in switches {
    exclusion = Exclusion { year, age }
    if exclusion.fits(before.walk.analysis.triangle) { before.walk.set_included(exclusion, false) }
  }

  for age in 0..4 { before.walk.assume(age, choices.read_assumed("1.{age + 1}")) }

  opened = Saved { ..before.saved(), source, knows_premiums: false }.resume() else panic("it opens")
  expect before.corrected(source) == opened and opened.saved().resume() == opened
}

test "an older save that counted its premiums as an age opens with the same exclusion"
    with test_tabs {
  set_time_limit(120s)
  tab = tab_with_older(Stored {
    version: :before_premiums,
    text: "Claim year\tPremium\t12\t24\t36\n{premium_rows}",
    choices: one_exclusion(1, 1),
    step: 7,
  })

  for _ in 0..2 {
    expect tab.texts(css("#triangle thead th")) == ["Age", "12", "24", "36", "Still to pay"]
    expect tab.texts(css(".decision b")) == ["Left 2025 out of age 12 to 24"]
    expect tab.texts(css(".reserve")) == ["0", "30", "144", "174"]
    tab.click("Growth from age 12 to 24")
    tab.reload()
  }
}

test "an older save of Harbor keeps its reserve, and is today's example" with test_tabs {
  set_time_limit(120s)
  tab = tab_with_older(Stored {
    version: :before_premiums,
    title: "Harbor Physicians Mutual",
    note: "An invented example. One birth injury claim from 2021 settled for $1.5 million at age 4.",
    text: """
      Claim year,1,2,3,4,5,6,7,8
      2019,$212400,$781900,$1624300,$2451800,$3049200,$3427600,$3622900,$3717100
      2020,$238100,$842600,$1803500,$2660200,$3351900,$3730700,$3969500
      2021,$225700,$869300,$1790800,$4186400,$5052500,$5602500
      2022,$271900,$951200,$2054600,$3123000,$3856900
      2023,$264300,$1012800,$2076200,$3072800
      2024,$302600,$1074200,$2298800
      2025,$318500,$1191200
      2026,$341800
      """,
    choices: one_exclusion(2, 2),
    step: 36,
  })

  expect tab.texts(css("#tally")) == ["$15,751,077"]
  tab.click("Back")
  saved = json.decode<Saved>(tab.stored(:local, "claims-triangle") else "")
  expect saved.source == sources.examples[0]
}

// Saves from before the rules for headings

test "an older save's exclusion stays with its payments, unless one of them was a premium" {
  (text, before, after) = each(
    ("Year,Premium,12,24,36\n{premium_rows}", 1, 1),
    ("Age 1,Age 2,Age 3,Age 4\n{three_rows}", 1, 1),
    ("£000,12 months,24 months,36 months\n{three_rows}", 0, 0),
    ("Premium,12,24,36,48\n{premium_rows}", 2, 1),
    ("Premium,12,24,36,48\n{premium_rows}", 0, -1),
    (",\"Earned\npremium\",12,24,36,48\n{premium_rows}", 2, 1),
    ("\"Accident\nYear\",12,24,36\n{three_rows}", 1, 1),
    ("$000,Premium,12,24,36\n{premium_rows}", 1, 1),
    ("$000,Premium,12,24,36\n{premium_rows}", 0, -1),
  )
  var made = excluding([(0, before)]), kept = excluding([(0, after)])
  made.assumed[before] = 3
  kept.assumed[after] = 3
  if before == 0 { made.exclusions.push(Exclusion { year: 1, age: 0 }) }
  if after == 0 { kept.exclusions.push(Exclusion { year: 1, age: 0 }) }
  expect decisions_of(saved_before_headings(text, made))
    == if after < 0 { Choices {} } else { kept }
}

test "an older save's value past the last payment stays with its headings" {
  (text, before, after) = each(
    ("Year,12,24,36,48,60\n{three_rows}", 3, 3),
    ("Age 1,Age 2,Age 3,Age 4,Age 5\n{three_rows}", 2, 3),
    ("£000,12 months,24 months,36 months,48 months\n{three_rows}", 3, 2),
    ("Premium,12,24,36,48,60\n{premium_rows}", 3, 3),
    ("$000,Premium,12,24,36,48\n{premium_rows}", 3, 2),
  )
  var made = Choices { tail: 5 }, kept = Choices { tail: 5 }
  made.assumed[before] = 3
  kept.assumed[after] = 3
  expect decisions_of(saved_before_headings(text, made)) == kept
}

test "an older save keeps its estimate from premium, and gets the right premium" {
  var made = Choices {}
  made.loss_ratios[2] = 80
  opened = saved_before_headings("$000,Premium,12,24,36\n{premium_rows}", made).resume()
    else panic("it opens")
  expect reserve.reserve_of(opened.walk.analysis, 1)?.by_year == [0, 30, 280]
}

test "an older save's first row stays a claim year unless it's ages that were missed, and fit" {
  (first_row, years) = each(
    ("£000,12,24,36", 3),
    ("\"Accident\nYear\",6,12,24", 3),
    ("£000,12,24", 4),
    ("£000,6,12,24", 4),
    ("2023/24,5,12,19", 4),
  )
  var saved = saved_before_headings("{first_row}\n{three_rows}", excluding([(2, 0)]))
  saved.source.layout.has_header = false
  expect saved.resume()?.walk.analysis.triangle.years.size == years
  expect decisions_of(saved) == excluding([(years - 2, 0)])
}

test "an older save that took £000 for an age opens with no stop and no chosen value"
    with test_tabs {
  set_time_limit(120s)
  tab = tab_with_older(Stored {
    version: :before_headings,
    text: "£000\t12 months\t24 months\t36 months\n{three_rows}",
    choices: `"assumed":[[2,1.05]]`,
    step: 10,
  })

  expect tab.texts(css("#triangle thead th"))[1..4] == ["12 months", "24 months", "36 months"]
  expect tab.texts(css("td.recorded")) == ["100", "200", "220", "100", "300", "120"]
  expect tab.texts(css(".reserve")) == ["0", "30", "210", "240"]
    and tab.count(css(".decision")) == 0
}

test "an older save whose headings were misread leaves the same payments out" with test_tabs {
  set_time_limit(120s)
  (text, has_header, choices, tally) = each(
    ("£000\t12\t24\t36\n{three_rows}", false, one_exclusion(2, 0), "174"),
    ("Premium\t12\t24\t36\t48\n{premium_rows}", true, one_exclusion(1, 1), "On hold"),
  )
  tab = tab_with_older(Stored { version: :before_headings, text, has_header, choices, step: 10 })
  for _ in 0..2 {
    tab.click("Growth from age 12 to 24")
    expect tab.is_checked("Include 2024") and not tab.is_checked("Include 2025")
    expect tab.texts(css("#tally")) == [tally]
    tab.reload()
  }
}

test "work that was saved before there were tails opens with none, and the same reserve"
    with test_tabs {
  set_time_limit(120s)
  tab = tab_with_older(Stored {
    version: :before_headings,
    text: "Claim year\tPremium\t12\t24\t36\n{premium_rows}".replace("\t", ","),
    choices: one_exclusion(1, 0) + `,"loss_ratios":[[2,80.0]]`,
    step: 6,
  })

  expect tab.texts(css(".reserve")) == ["0", "30", "240", "270"]
  expect tab.texts(css(".bridge .amount")) == ["240", "−66", "+96", "270"]
}

// Saves whose text today's rules read differently, or refuse

test "a save whose commas were once taken for decimal marks still opens, with the same records" {
  source = Source {
    title: "Typed",
    text: "2021, 3000, 4500\n2022, 3200",
    layout: layout.Layout { has_header: false, has_years: true, has_decimal_comma: true },
  }

  expect Saved(source).resume()?.walk.analysis.triangle == triangle_of([[3000, 4500], [3200]])
}

test "a save that today's rules refuse isn't erased by the next click" with test_tabs {
  set_time_limit(120s)
  tab = tab_with_older(Stored {
    version: :before_premiums,
    title: "Valley Surgeons",
    text: "AY21, 3,000, 4,500\nAY22, 3,200",
    has_header: false,
    choices: `"exclusions":[],"assumed":[]`,
    step: 0,
  })

  tab.click("Next")
  tab.reload()
  expect tab.has_text(css(".alert"), "“Valley Surgeons” can no longer be read")
  tab.click("Correct “Valley Surgeons”")
  expect tab.value(css("#payments")) == "AY21, 3,000, 4,500\nAY22, 3,200"
  expect tab.value("Name") == "Valley Surgeons"
  tab.click("Cancel")
  tab.click("Discard “Valley Surgeons”")
  tab.reload()
  expect tab.count(css(".alert")) == 0
}

test "whatever text was saved, the member can still get at it after going on" with test_tabs {
  set_time_limit(120s)
  text = "Paid\nYear\t1\t2\n2025\t{each("100\t300", "", "1\t2\t3")}\n2026\t120"
  saved = Saved {
    source: Source { ..sources.examples[0], title: "Mine", text },
    knows_titles: each(false, true),
  }

  tab = tab_with_save(json.encode(saved))
  tab.click("Next")
  tab.reload()
  tab.click(if tab.is_visible("Correct “Mine”") { "Correct “Mine”" } else { "Paste your triangle" })
  expect tab.value(css("#payments")) == text
}

test "a saved table on its side is kept to be corrected, whichever version saved it"
    with test_tabs {
  set_time_limit(120s)
  text = "Paid\nYear\t2024\t2025\t2026\n1\t100\t100\t120\n2\t200\t300\n3\t220"
  saved = Saved {
    source: Source { ..sources.examples[0], title: "Mine", text },
    knows_titles: each(false, true),
  }

  tab = tab_with_save(json.encode(saved))
  tab.click("Correct “Mine”")
  expect tab.value(css("#payments")) == text and tab.is_disabled("Use this triangle")
  expect tab.has_text(css(".paste .alert"), "The columns must be ages")
}
