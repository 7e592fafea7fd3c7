import ./helpers { gap, premium_rows, premium_table, small_triangle, three_rows, triangle_of }

// The tests of separators, quotes and warnings use whatever is pub here too.

pub fn paste(text: Str) -> Reading { read(text, layout.guess(splitting.split_cells(text).rows)) }

pub fn refusal(text: Str) -> Text {
  _ = paste(text) catch unreadable { return unreadable.reason }
  "It was read."
}

pub fn premiums_in(reading: Reading) -> List<Amount?> {
  reading.triangle.years.map(it => it.premium)
}

pub type Thousands = Int where 1000 <= it <= 9_999_999

pub type Cents = Int where 0 <= it <= 99_999_999_999
pub type EarlierCents = List<Cents?> where it.size <= 3
pub data PastedYear { earlier: EarlierCents, latest: Cents }
type PastedYears = List<PastedYear> where 1 <= it.size <= 4

pub table Style | separator: Str | blank: Str | before: Str | group: Str | point: Str | after: Str {
  spreadsheet   | "\t"           | ""         | "$"         | ","        | "."        | ""
  french        | "\t"           | ""         | ""          | "\u{202f}" | ","        | " €"
  german        | ";"            | ""         | ""          | "."        | ","        | ""
  swiss         | "; "           | "n/a"      | ""          | "'"        | "."        | ""
  plain_csv     | ","            | ""         | ""          | ""         | "."        | ""
  quoted_csv    | ","            | ""         | "\"£"       | ","        | "."        | "\""
  typed         | ", "           | ""         | ""          | ""         | "."        | ""
  report        | "  "           | "-"        | ""          | ","        | "."        | ""
}

pub fn Style.write(self, paid: Cents?) -> Text {
  cents = paid else return @blank
  whole = (cents / 100).with_commas().replace(",", @group)
  "{@before}{whole}{@point}{(cents % 100).zero_pad(2)}{@after}"
}

// Each # is the age, each + the one after it, and each % half of it.
const age_forms: List<Text> = [
  "#", "Age #", "# months", "#m", "Year #", "Année #", "% years", "#-+", "Age # ($000)",
]

pub type Gap = Int where 1 <= it <= 12
pub data Ages { form: u8, first: u8, gap: Gap, has_spare: Bool }

// There's one for each column of the three rows, and perhaps one more.
pub fn Ages.headings(self) -> List<Text> {
  List.filled_by(if @has_spare { 4 } else { 3 }, at => {
    age = Int(@first % 25) + at * @gap
    form = age_forms[@form % age_forms.size]
    form.replace("#", "{age}").replace("+", "{age + @gap}").replace("%", "{F64(age) / 2.0}")
  })
}

// The headings that follow the years' own, and the rows. Any premiums come first.
fn Ages.table(self, premium_heading: Str) -> Text {
  ages = @headings().join("\t")
  if premium_heading.is_empty() { return "{ages}\n{three_rows}" }
  "{premium_heading}\t{ages}\n{premium_rows}"
}

// Payments

test "a triangle is read with or without its headings" {
  header = each("", "Year,1,2,3,4\n", "1,2,3,4\n")
  reading = paste("{header}2021,100,200,300,330\n2022,200,400,450,\n2023,100,400,-,NA\n2024,80")
  expect reading
    == Reading { triangle: small_triangle(), money: Money {}, titles: [], warnings: [] }
}

test "every amount is counted in the finest place that any of them has" {
  reading = paste("2021\t£1,000.25\t£2,000\n2022\t3.5")
  expect reading.money == Money { symbol: "£", places: 2 }
  expect reading.triangle == triangle_of([[100_025, 200_000], [350]])
}

type Earlier = List<Amount?> where 1 <= it.size < max_span

test "payments arrive exactly as they were pasted" (
  earlier: Earlier,
  latest: Amount,
  last: Amount,
) {
  cells = earlier.map(paid => paid?.with_commas() else "")
  expected = triangle_of([earlier.map(paid => Int(paid else gap)) + [Int(latest)], [last]])
  expect paste("2021\t{cells.join("\t")}\t{latest}\n2022\t{last}").triangle == expected
}

test "payments arrive exactly, however their cells and digits are separated" (years: PastedYears) {
  style = Style.all[each(0..Style.all.size)]
  rows: List<List<Int>> = [[gap, 123_456, 200_000, 300_000, 400_000]]
    + years.map(year => year.earlier.map(paid => Int(paid else gap)) + [Int(year.latest)])
  var text = each("", ["Year", "1", "2", "3", "4", "5"].join(style.separator))
  for year, row in rows {
    text.add("\r\n{2021 + year}")
    for paid in row { text.add("{style.separator}{style.write(Cents.of(paid))}") }
  }

  reading = paste(text)
  expect reading.triangle == triangle_of(rows) and reading.money.places == 2
}

// Titles

// Some of these hold numbers, a currency, a separator or a word that the reader looks for.
const title_texts: List<Text> = [
  "Harbor Mutual",
  "Paid claims ($000)",
  "Paid at 31 December 2026 in €",
  "Total paid, gross",
  "Claim year",
  "(000)",
]

type Indent = Int where 0 <= it <= 2
data Title { pick: u8, indent: Indent, padding: Indent, lines_after: Indent }
type Titles = List<Title> where it.size <= 4
data Column { age: u16, paid: Amount }
type Columns = List<Column> where 2 <= it.size <= 6

test "whatever the titles and the ages, the triangle has the payments and nothing else" (
  titles: Titles,
  margin: Indent,
  columns: Columns,
) {
  separator = each("\t", ";", ",")
  corner = each("year", "Claim year", "ACCIDENT YEAR", "Report Year", "pOLICY yEAR")
  var text = ""
  for title in titles {
    words = title_texts[title.pick % title_texts.size]
    text.add(separator.repeat(title.indent))
    text.add(if words.contains(separator) { "\"{words}\"" } else { words })
    text.add(separator.repeat(title.padding) + "\n".repeat(1 + title.lines_after))
  }

  ages = columns.map(column => "{column.age}")
  payments = List.filled_by(columns.size, year => columns[year..].map(column => Int(column.paid)))
  text.add("{separator.repeat(margin)}{corner}{separator}{ages.join(separator)}")
  for year, row in payments {
    text.add("\n{separator.repeat(margin)}{2021 + year}")
    for paid in row { text.add("{separator}{paid}") }
  }

  if columns.count(column => 1900 <= column.age <= 2199) >= 2 {
    expect refusal(text).contains("The columns must be ages")
    return
  }

  reading = paste(text)
  expect reading.triangle == Triangle(ages, triangle_of(payments).years)
  expect reading.money == Money {}
  expect reading.titles == titles.map(title => title_texts[title.pick % title_texts.size])
}

// Claim years

test "years without names are numbered, and a heading may go past the data" {
  expect paste("100,150\n120").triangle.years.map(year => year.name) == ["Year 1", "Year 2"]
  expect paste("Year,12,24,Tail\n2021,100,150\n2022,120").triangle.ages == ["12", "24", "Tail"]
}

test "two-digit years under the heading “Claim year” are claim years" {
  reading = paste("Claim year\t12\t24\t36\n26\t120\n25\t100\t300\n24\t100\t200\t220")
  expect reading.triangle.years.map(year => year.name) == ["26", "25", "24"]
}

test "whatever numbers name the years, a heading that says so keeps them out of the payments" (
  first: u16,
  second: u16,
) {
  if first == second { return }
  corner = each("Year", "CLAIM YEAR", "accident year", "Report year", "Policy year")
  ages = each("12\t24", "First\tSecond")
  reading = paste("{corner}\t{ages}\n{first}\t100\t200\n{second}\t120")
  expect reading.triangle.years == [
    ClaimYear { name: "{first}", earlier: [100], latest: 200 },
    ClaimYear { name: "{second}", earlier: [], latest: 120 },
  ]
}

// Headings

test "each column has its own heading, whatever is above the years, or if nothing is" (ages: Ages) {
  premium = each("", "Premium", "Earned PREMIUM ($000)")
  corner = each("", "\t", "Year\t", "Table 2\t", "Origin\t", "Premium YEAR\t", "2024-26\t")
  reading = paste("{corner}{ages.table(premium)}".replace("\t", each("\t", ";")))
  expect reading.triangle.ages == ages.headings()
  expect reading.triangle.years.map(year => year.paid_by(0)) == [100, 100, 120]
  expect premiums_in(reading) == if premium == "" { [none, none, none] } else { [400, 450, 550] }
}

fn outcome(text: Str) -> Text {
  found = paste(text) catch unreadable { return unreadable.reason }
  years = found.triangle.years.map(year => {
    paid = (year.earlier + [year.latest, year.premium]).map(it => "{it else gap}")
    "{year.name}: {paid.join(" ")}"
  })

  (found.titles + found.triangle.ages + years + found.warnings + [found.money.symbol]).join("|")
}

test "any currency's 000 above the years is read as 000s is" (ages: Ages, picks: (u8, u8)) {
  unit = ["$000", "£000", "€000", "¥000", "₹000", "£ 000"][picks.0 % 6]
  separator = ["\t", ";", ",", ", "][picks.1 % 4]
  table = ages.table(each("", "Premium"))
  below = each("\t{table}", "\nYear\t{table}", "\n{three_rows}", "\t6\t12\t24\n{three_rows}")
  text = "{unit}{below}".replace("\t", separator)
  expect outcome(text) == outcome(text.replace(unit, "{unit}s")).replace("{unit}s", unit)
}

test "among the payments, £000 is still nothing paid" {
  expect paste("2021\t£000\t£200\n2022\t£000").triangle == triangle_of([[0, 200], [0]])
  expect paste("£000\t£200\n£120").triangle.years[0].paid_by(0) == 0
  expect paste("£000\n£100\t£300\n£100\t£200\t£220").triangle.years[0].latest == 0
}

// Premiums

test "a column of premiums is no age, and gets no warning" {
  reading = paste(premium_table)
  expect reading.triangle.ages == ["12", "24", "36"] and reading.warnings.is_empty()
  expect reading.triangle.years == [
    ClaimYear { name: "2024", earlier: [100, 200], latest: 220, premium: 400 },
    ClaimYear { name: "2025", earlier: [100], latest: 300, premium: 450 },
    ClaimYear { name: "2026", earlier: [], latest: 120, premium: 550 },
  ]

  rows = "2024\t400\t100\t200\t220\n2025\t450\t100\t300\n2026\t550\t120"
  same = each(
    "Claim year\tEarned PREMIUM $000\t12\t24\t36\n{rows}",
    "\tPremiums\t12\t24\t36\n{rows}",
    premium_table.replace("Claim year\t", ""),
    premium_table.replace("\tP", "\t\tP").replace("\t4", "\t\t4").replace("\t5", "\t\t5"),
  )
  expect paste(same) == reading
}

test "wherever the premiums are, each reaches its year and the payments are as without them" (
  premiums: (Cents?, Cents?, Cents?),
  picks: (u8, u8),
) {
  style = Style.all[picks.0 % Style.all.size]
  column = if style == :report { 1 } else { Int(picks.1 % 5) }
  wanted = [premiums.0, premiums.1, premiums.2]
  payments: List<List<Int>> = [[gap, 20_001, 22_000], [10_000, 30_000], [12_000]]
  var header: List<Text> = ["Claim year", "1", "2", "3"]
  header.insert(column, each("Premium", "Earned PREMIUM $000"))
  var text = header.join(style.separator)
  for year, row in payments {
    var cells = ["{2021 + year}"] + row.map(paid => style.write(Cents.of(paid)))
    while cells.size < column { cells.push("") }
    cells.insert(column, style.write(wanted[year]))
    text.add("\n{cells.join(style.separator)}")
  }

  reading = paste(text)
  years = reading.triangle.years.map(year => ClaimYear { ..year, premium: none })
  expect Triangle(reading.triangle.ages, years) == triangle_of(payments)
  expect premiums_in(reading) == wanted.map(premium => Amount.of(try premium))
}

test "premiums are written like payments, and a blank or a dash is none" {
  reading = paste("Origin\tPremium\t6\t18\n2024\t-\t1\t2\n2025\t£4.5\t1\n2026\t\t1\n2027\t0\t1")
  expect premiums_in(reading) == [none, 45, none, 0]
  expect reading.warnings == [
    "2025, 2026 and 2027 have their latest record at age 6, though another year goes further. A latest record may be missing, or an amount misplaced.",
  ]
  expect reading.money == Money { symbol: "£", places: 1 }
  expect paste(premium_table.replace("400", "4.000")).warnings[0].starts_with("“4.000” is being")
  expect paste(premium_table.replace("\t\t", "\t-\t")).warnings.is_empty()
}

test "with spaces, premiums are found before the ages, whatever is above the years" {
  corner = each("Claim year", "Year", "Underwriting year", "AY", "")
  heading = each("Premium", "Earned premium", "Premium earned ($000)")
  reading = paste("{corner} {heading} 6 12 24\n2024 400 100 200 220\n2025 - 100 300\n2026 550 120")
  expect reading.triangle.ages == ["6", "12", "24"] and premiums_in(reading) == [400, none, 550]
  expect reading.triangle.years.map(year => year.latest) == [220, 300, 120]
}

test "a first column holds premiums unless it's the claim years" {
  separator = each("\t", " ")
  expect premiums_in(paste("Premium|1|2\n400|10|20\n450|12".replace("|", separator))) == [400, 450]
  named = paste("Premium year|1|2\n2021|10|20\n2022|12".replace("|", separator))
  expect named.triangle == triangle_of([[10, 20], [12]])
}

// Refusals

test "each mistake is explained" {
  (text, reason) = each(
    ("", "at least two claim years"),
    ("Harbor\nPaid\nGross", "at least two claim years"),
    ("2021,100,15o\n2022,120", "“15o” in the row for 2021 isn't an amount"),
    ("2021,100,\"150\n2022,120", "“\"150” in the row for 2021 isn't an amount"),
    ("2021,100,150\n2022,(20)", "“(20)” in the row for 2022 is negative"),
    ("2021,100,150\n2022,,", "2022 has no payments"),
    ("2021,100,150\n2022,90\n,80", "Row 3 of the payments has no claim year"),
    ("2021,100,150\n2021,120", "2021 has more than one row"),
    ("2021,100,150\n2022,120\nTotal,220,150", "“Total” isn't a claim year"),
    ("Year,Incurred,Age 1,Age 2\n2021,900,100,150\n2022,900,120", "“Incurred” isn't an age"),
    ("Year,1,Incurred\n2021,100,900\n2022,120", "“Incurred” isn't an age"),
    ("Year,1,2,Incurred\n2021,100,150,900\n2022,120,,900", "“Incurred” isn't an age"),
    ("Year,1,2\n2021,1,100,1,500\n2022,120", "has no heading"),
    ("2021,$100,$150\n2022,€120", "more than one currency"),
    ("2021,100,150\n2022,,120", "nothing to project"),
    ("2021,100,1000000000000000\n2022,120", "more than 15 digits"),
    ("2021,0.0000000001,1\n2022,1", "up to 9 decimal places"),
    ("100,200\n".repeat(61), "up to 60 claim years"),
    ("2021{",5".repeat(61)}\n2022,5", "up to 60 ages"),
  )
  expect refusal(text).contains(reason)
}

test "each mistake about premiums is explained" {
  (text, reason) = each(
    (premium_table.replace("Premium", "Premium\tNet premium"), "more than one column of premiums"),
    ("Year Gross premium Net premium 1 2\n2025 9 8 1 2\n2026 9 8 1", "more than one column"),
    (
      premium_table.replace("400", "(400)"),
      "“(400)” in the row for 2024 is negative, and a premium",
    ),
    (premium_table.replace("400", "4oo"), "“4oo” in the row for 2024 isn't an amount"),
    (premium_table.replace("400", "$400").replace("120", "€120"), "more than one currency"),
    (premium_table.replace("400", "1000000000000000"), "more than 15 digits"),
    (premium_table.replace("120", ""), "2026 has no payments"),
    (premium_table.replace("\t", " "), "premiums must be before the ages"),
    ("Year 1 Premium 2\n2025 1 9 2\n2026 1 9", "premiums must be before the ages"),
    ("Year\tPremium\n2025\t9\t1\t2\n2026\t9\t1", "but no ages"),
  )
  expect refusal(text).contains(reason)
}

const on_its_side = "Year\t2024\t2025\t2026\n1\t100\t100\t120\n2\t200\t300\n3\t220"

test "a table on its side is refused, and so is one whose columns are calendar years" {
  text = each(
    on_its_side,
    "Year\t2024\t2025\t2026\tTail\n2024\t100\t200\t220\n2025\t\t100\t300\n2026\t\t\t120",
  )
  expect refusal(text).contains("The columns must be ages, with the claim years down the side.")
}

// Each heading, and whether it's a year.
const numbered_headings: List<(Text, Bool)> = [
  ("12", false),
  ("1899", false),
  ("1900", true),
  ("2024", true),
  ("2,025", true),
  ("2026.0", true),
  ("2199", true),
  ("2200", false),
]

test "a paste is refused just if two or more of its ages' headings are years" (
  picks: (u8, u8, u8, u8),
) {
  chosen = [picks.0, picks.1, picks.2, picks.3].map(it => numbered_headings[it % 8])
  corner = each("Year\t", "")
  text = "{corner}{chosen.map(it => it.0).join("\t")}\n2024\t100\t200\t220\n2025\t100"
  how = Layout { has_header: true, has_years: true, has_decimal_comma: false }
  reason = read(text, how).warnings.join(" ") catch unreadable { unreadable.reason }
  if chosen.count(it => it.1) >= 2 {
    expect reason.contains("The columns must be ages")
  } else {
    expect reason == ""
  }
}

test "no text makes the reader panic" (picks: List<u8>, how: Layout) {
  pieces = [
    "2021", "7", "0", ",", ".", "\t", "\n", "\n", " ", "-", "\"", ";", "€", "x", "Premium", "Year",
  ]
  text = picks.map(pick => pieces[pick % pieces.size]).join("")
  _ = refusal(text)
  _ = read(text, how) catch _ { return }
}
