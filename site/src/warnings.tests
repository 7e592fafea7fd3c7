import ./helpers { gap, triangle_of }
import ./reading { Cents, PastedYear, Reading, Style, Thousands, paste, premiums_in, read }
import ./sources
import ./triangle { Amount }

// Rows that may not be claim years

test "each row that isn't a four-digit year is warned of, if most rows are" {
  (names, odd) = each(
    ("2024 2025 2026", ""),
    ("Prior 2025 2026", "Prior"),
    ("AY20 2021 202 2023 2024 2025 20266 +202 2028", "AY20 202 20266 +202"),
    ("AY23 AY24 2025 2026", ""),
    ("24 25 26", ""),
  )
  years = names.words().list()
  reading = paste(List.filled_by(years.size, at => years[at] + "\t100".repeat(at + 1)).join("\n"))
  expect reading.warnings
    == odd.words().list().map(name => "“{name}” is being counted as a claim year.")
}

test "a row of ages among years such as 2024/25 is warned of" {
  reading = paste("Origin\t6\t12\t24\n2023/24\t100\t200\t220\n2024/25\t100\t300\n2025/26\t120")
  expect reading.warnings == ["“Origin” is being counted as a claim year."]
}

test "however the years are numbered, a row that's named by words alone is warned of" {
  (before, after) =
    each(("", ""), ("20", ""), ("AY", ""), ("Year ", ""), ("20", " Q1"), ("", "/26"))
  stray = each("Origin", "Underwriting year", "Average")
  var rows: List<Text> = [
    "{before}23{after}\t100\t200\t220",
    "{before}24{after}\t100\t300",
    "{before}25{after}\t120",
  ]
  how = Layout { has_header: false, has_years: true, has_decimal_comma: false }
  expect read(rows.join("\n"), how).warnings.is_empty()
  rows.insert(each(0..4), "{stray}\t6\t12\t24")
  expect read(rows.join("\n"), how).warnings == ["“{stray}” is being counted as a claim year."]
}

// Columns that may not be ages

const bare_headings: List<Text> = ["0", "12", "24", "1.5", "1,200"]

const other_headings: List<Text> = [
  "Incurred $000", "Incurred", "Tail", "12 months", "120+", "$000",
]

data Heading { is_bare: Bool, pick: u8, paid: u8? }
type Headings = List<Heading> where it.size <= 6

fn Heading.words(self) -> Text {
  choices = if @is_bare { bare_headings } else { other_headings }
  choices[@pick % choices.size]
}

test "among bare numbers, each other heading with an amount under it is warned of" (
  drawn: Headings,
) {
  columns = [Heading { is_bare: true, pick: 0, paid: 1 }]
    + drawn
    + [Heading { is_bare: each(true, false), pick: 2, paid: each(some(u8(9)), none) }]
  cells = columns.map(column => column.paid.map(paid => "{paid}") else "")
  text = "Year\t{columns.map(it => it.words()).join("\t")}\n2025\t1\n2026\t{cells.join("\t")}"

  is_numbered = 2 * columns.count(column => column.is_bare) > columns.size
  reading = paste(text) catch unreadable {
    // A heading with no digit is still refused, unless the warning is for it.
    expect unreadable.reason.contains("isn't an age")
      and columns.any(
        it => it.words() is "Incurred" | "Tail" and (not is_numbered or it.paid is none)
      )
    return
  }

  odd = columns.filter(column => is_numbered and not column.is_bare and column.paid is not none)
  expect reading.warnings.filter(warning => not warning.starts_with("The total paid goes down"))
    == odd.map(column => "“{column.words()}” is being counted as an age.")
}

test "among bare numbers, a heading with no digit is warned of too" {
  text = each(
    "Year,Incurred,1,2\n2021,900,100,150\n2022,900,120",
    "Year,1,2,Incurred\n2021,100,150,900\n2022,120",
  )
  expect paste(text).warnings[0] == "“Incurred” is being counted as an age."
}

// Short rows

// The years that the warnings with these words name, among those from 2021 to 2029.
fn years_named(reading: Reading, words: Str) -> List<List<Int>> {
  warnings = reading.warnings.filter(warning => warning.contains(words))
  warnings.map(warning => List.filled_by(9, i => 2021 + i).filter(it => warning.contains("{it}")))
}

type PremiumCell = in_its_column | after_last_payment | dash | blank

test "a premium is shown as one, or one warning names its year" (
  cells: (PremiumCell, PremiumCell, PremiumCell),
) {
  (column, separator) = (each(0..=4), each("\t", ";", ","))
  var header: List<Text> = ["12", "24", "36", "48"]
  header.insert(column, "Premium")
  var text = "Year\t{header.join("\t")}", lacking = List<Int>(), premiums = List<Amount?>()
  for year, written in [cells.0, cells.1, cells.2] {
    var row = List.filled_by(3 - year, age => "{100 + age}")
    is_short = written == :after_last_payment and row.size < column
    while row.size < column and not is_short { row.push("") }
    row.insert(min(column, row.size), match written {
      :dash => "-"
      :blank => ""
      else => "500"
    })

    text.add("\n{2021 + year}\t{row.join("\t")}")
    premiums.push(if is_short or written is :dash | :blank { none } else { 500 })
    if is_short or (written == :blank and column > 0) { lacking.push(2021 + year) }
  }

  reading = paste(text.replace("\t", separator))
  expect premiums_in(reading) == premiums
  expect years_named(reading, "read as payments") == if lacking.is_empty() { [] } else { [lacking] }
}

test "no example is warned of, until a year that isn't its oldest loses a latest record" {
  example = sources.examples[each(0..sources.examples.size)]
  whole = read(example.text, example.layout)
  expect whole.warnings.is_empty()
  years = whole.triangle.years
  for at in 1..years.size - 1 {
    var lines = example.text.lines().map(line => "{line}")
    lines[at + 1] = "{lines[at + 1].cut_last(',').0},#N/A"
    warnings = read(lines.join("\n"), example.layout).warnings
    expect warnings.size == 1 and warnings[0].starts_with("{years[at].name} and ")
  }
}

type LatestAge = Int where 0 <= it <= 3
type LatestAges = List<LatestAge> where 2 <= it.size <= 9

test "years that end at the same age are named with it, just if another goes further" (
  latest: LatestAges,
) {
  (future, form) = each(("", "#"), ("\t#N/A", "#"), ("\t-", "# months"))
  ages = ["12", "24", "36", "48", "60"].map(age => form.replace("#", age))
  var text = "Year\t{ages.join("\t")}"
  for year, age in latest {
    text.add("\n{2021 + year}{"\t100".repeat(age + 1)}{future.repeat(4 - age)}")
  }

  reading = paste(text)
  var count = 0
  for age in 0..4 {
    years = List.filled_by(latest.size, i => 2021 + i).filter(year => latest[year - 2021] == age)
    is_odd = years.size >= 2 and latest.any(other => other > age)
    expect years_named(reading, " {ages[age]},") == if is_odd { [years] } else { [] }
    if is_odd { count += 1 }
  }

  expect reading.warnings.size == count
}

// Decimal marks

test "thousands aren't taken for decimals without a warning" {
  (text, warning) = each(
    (
      "2021\t212,400\t781,900\n2022\t238,10",
      "“212,400” is being read as 212.4. If it means 212,400, untick “Written as 1.234,56”, or correct it.",
    ),
    (
      "2021\t212,400\t781,900\n2022\t238.100",
      "“238.100” is being read as 238.1. If it means 238,100, tick “Written as 1.234,56”, or correct it.",
    ),
    (
      "2021\t€1.500\t€2.000\n2022\t€1.600",
      "“€1.500” is being read as 1.5. If it means 1,500, tick “Written as 1.234,56”, or correct it.",
    ),
  )
  expect paste(text).warnings == [warning]
}

test "whole amounts, even with one slip, are read exactly, warned of or refused" (
  paid: (Thousands, Thousands),
) {
  (mark, other_mark) = each((",", "."), (".", ","))
  (low, high) = (min(paid.0, paid.1), max(paid.0, paid.1))
  [first, second] = [low, high].map(it => it.with_commas().replace(",", mark)) else return
  slipped = each(first, first.replace(mark, other_mark), first[..first.size - 1])
  reading = paste("2021\t{first}\t{second}\n2022\t{slipped}") catch _ {
    expect slipped != first
    return
  }

  is_exact =
    reading.money.places == 0 and reading.triangle == triangle_of([[Int(low), high], [low]])
  expect is_exact or reading.warnings.any(warning => warning.contains("is being read as"))

  // The commonest way to write amounts is never questioned.
  if mark == "," and slipped == first { expect is_exact and reading.warnings.is_empty() }
}

// Falls, dashes and spaces

test "a falling total and a dash are accepted with a warning" {
  reading = paste("2021,-,150,160\n2022,120,0,0\n2023,90")
  expect reading.triangle == triangle_of([[gap, 150, 160], [120, 0, 0], [90]])
  expect reading.warnings[0].starts_with("The total paid goes down in 2022.")
  expect reading.warnings[1].starts_with("A dash is read as a missing record.")
}

test "a blank in a report's columns doesn't move a record to another age without a warning" {
  report = [
    "Year    1    2    3    4",
    "2021  100  200  300  330",
    "2022       200  290",
    "2023  100  210",
    "2024  120",
  ]
  expect paste(report.join("\n")).warnings == [
    "2022 and 2023 have their latest record at age 2, though another year goes further. A latest record may be missing, or an amount misplaced.",
    "Spaces separate these cells, so an empty one can't be seen. If a year's earlier record is missing, put a dash there, or its later ones will be read at the wrong ages.",
  ]
}

test "in any style, records after a blank keep their ages, or there's a warning" (
  year: PastedYear,
) {
  style = Style.all[each(0..Style.all.size)]
  rows: List<List<Int>> = [
    [100_001, 123_456, 200_000, 300_000, 400_000],
    year.earlier.map(paid => Int(paid else gap)) + [Int(year.latest)],
  ]
  var text = ""
  for at, row in rows {
    cells = row.map(paid => if paid == gap { "" } else { style.write(Cents.of(paid)) })
    text.add("{2021 + at}{style.separator}{cells.join(style.separator)}\n")
  }

  reading = paste(text)
  is_warned = reading.warnings.any(warning => warning.contains("wrong ages"))
  expect reading.triangle == triangle_of(rows) or is_warned
  expect style == :report or not is_warned
}
