import ./helpers { triangle_of }
import ./money { Money }
import ./reading { Reading, Thousands, paste, refusal }
import ./refusals { Unreadable }
import ./triangle { ClaimYear }

// Each # is the year, and each + the one after it.
const name_forms: List<Text> = [
  "20#",
  "AY#",
  "20# Q1",
  "20# - 20+",
  "20# - +",
  "20# to 20+ (gross)",
  "31 December 20#",
  "1 July 20# – 30 June 20+",
]

// Three years, written as they would be with no doubt about their cells.
fn tabbed(name_form: Str, paid: [u16]) -> Text {
  rows = List.filled_by(3, year => {
    name = name_form.replace("#", "{23 + year}").replace("+", "{24 + year}")
    "{name}\t{paid[year..].map(it => "{it}").join("\t")}"
  })

  rows.join("\n")
}

// The spaces around commas

test "a space after each comma doesn't turn the years into payments" {
  expect paste("2021, 3000, 4500\n2022, 3200").triangle == triangle_of([[3000, 4500], [3200]])

  // Here 4,500 mustn't become two payments, or four and a half.
  doubtful = each(
    "2021, 3,000, 4,500\n2022, 3,200",
    "2021, 900, 4,500\n2022, 800",
    "AY21, 3,000, 4,500\nAY22, 3,200",
  )
  expect refusal(doubtful).contains("isn't an amount")
}

test "one stray space among bare commas doesn't make the cells after it look like thousands" {
  expect paste("2021,100, 200,220\n2022,120").triangle == triangle_of([[100, 200, 220], [120]])
}

test "a space that's missing or misplaced in a typed list doesn't make a decimal" {
  doubtful = each(
    "2021, 3000, 4500, 5000\n2022, 3200,4700\n2023, 3300",
    "2021,  900, 9000,12000\n2022,  800, 8000\n2023,  700",
    "2021 ,300 ,450\n2022 ,320",
    "Year, 1, 2\n2021, 3000,4500\n2022, 3200",
  )
  expect refusal(doubtful).contains("Check the commas")
}

type Spaces = Int where 0 <= it <= 2
data TypedCell { before: Spaces, after: Spaces, paid: u16 }
type TypedCells = List<TypedCell> where 2 <= it.size <= 4

test "however each comma is spaced, a list is read exactly or refused" (cells: TypedCells) {
  var text: Text = each("", "Year, 1, 2, 3, 4"[..4 + 3 * cells.size])
  for year in 0..cells.size {
    text.add("\n{2021 + year}")
    for cell in cells[year..] {
      text.add("{" ".repeat(cell.before)},{" ".repeat(cell.after)}{cell.paid}")
    }
  }

  reading = paste(text) catch _ {
    expect cells.any(cell => cell.before > 0 or cell.after != cells[0].after)
    return
  }

  payments = List.filled_by(cells.size, year => cells[year..].map(cell => Int(cell.paid)))
  expect reading.triangle == triangle_of(payments) and reading.money == Money {}
}

test "a list with no comma after any year is refused" {
  expect paste("Year, 1, 2, 3\n2024 100, 200, 220\n2025 100, 300") fails Unreadable { .. }
}

// Commas inside amounts

test "1,200 isn't split in two in a typed list whose years are named as AY26" {
  expect refusal("AY24, 100, 200, 220\nAY25, 100, 300\nAY26, 1,200").contains("Check the commas")
}

test "whatever names its years, a typed list with a comma inside an amount is refused" (
  paid: Thousands,
  form: u8,
  row: u8,
) {
  var rows = tabbed(name_forms[form % name_forms.size], [100, 200, 220]).lines().map(it => "{it}")
  edit slipped = rows[row % 3]
  slipped = slipped.replace("\t220", "\t{each("", "$")}{paid.with_commas()}")
  if each(false, true) { rows.reverse() }
  top = each("", "Paid at 31 December 2026\nYear\t12\t24\t36\n")
  expect paste((top + rows.join("\n")).replace("\t", ", ")) fails Unreadable { .. }
}

// Titles above a list

const typed_list = "Year, 12, 24, 36\n2024, 100, 200, 220\n2025, 100, 300\n2026, 120"

test "a typed list is read under a title with a date, unless an amount has a comma" {
  text = "Paid claims at 31 December 2026\n{typed_list}"
  expect paste(text) == Reading { ..paste(typed_list), titles: ["Paid claims at 31 December 2026"] }
  expect refusal(text.replace("2026, 120", "2026, 1,200")).contains("Check the commas")
}

const title_words: List<Text> = ["Paid", "at", "31", "December", "2026", "$000", "-", "gross;"]

type Picks = List<u8> where it.size <= 6

test "whatever a title says, the list under it is read as it would be alone" (picks: Picks) {
  title = (["Claims"] + picks.map(pick => title_words[pick % title_words.size])).join(" ")
  var rows = typed_list.replace(", ", each(", ", ",")).lines().map(line => "{line}")
  if each(false, true) { rows[1..].reverse() }
  list = rows.join("\n")
  expect paste("{title}\n{list}") == Reading { ..paste(list), titles: [title] }
}

test "a list with no ages is read under a title too, but a year with no commas isn't a title" {
  list = each("2025, 100, 300\n2026, 120", "2026, 120\n2025, 100, 300", "2026,120\n2025,100,300")
  title = each("Paid at 31 December 2026", "Paid 2024 - 2026", "Paid; gross")
  expect paste("{title}\n{list}") == Reading { ..paste(list), titles: [title] }
  expect paste("{each("2024", "AY24")} 100 200 220\n{list}") fails Unreadable { .. }
}

// Names with several numbers

test "a list's years may be named as 2023 - 2024" {
  reading = paste("Year,12,24,36\n2023 - 2024,100,200,220\n2024 - 2025,100,300\n2025 - 2026,120")
  expect reading.triangle.years == [
    ClaimYear { name: "2023 - 2024", earlier: [100, 200], latest: 220 },
    ClaimYear { name: "2024 - 2025", earlier: [100], latest: 300 },
    ClaimYear { name: "2025 - 2026", earlier: [], latest: 120 },
  ]
}

test "however its years and ages are named, a list is read as it would be with tabs" (
  paid: (u16, u16, u16),
  form: u8,
) {
  top = each("Year\t12\t24\t36", "Paid at 31 December 2026\nClaim year\t0 - 12\t12 - 24\t24 - 36")
  text = "{top}\n{tabbed(name_forms[form % name_forms.size], [paid.0, paid.1, paid.2])}"
  expect paste(text.replace("\t", each(",", ", "))) == paste(text)
}

test "whatever follows a long name, the separator is the same as after a plain year" (
  picks: Picks,
) {
  pieces = [",", ", ", " ", "100", "1,200", "$", "x"]
  rest = each("", " ", "$ ") + picks.map(pick => pieces[pick % pieces.size]).join("")
  list = "Year, 12, 24\n2024, 100, 200\n2025,{rest}"
  expect separator_of(list.replace("2025", "2025 - 2026")) == separator_of(list)
}

test "a long name doesn't hide a missing comma, or one inside an amount" {
  name_form = each("20# - 20+", "20# - +", "31 December 20#", "20# est")
  list = "Year, 12, 24, 36\n{tabbed(name_form, [100, 200, 220]).replace("\t", ", ")}"
  slipped = each(
    list.replace(", 200, 220\n", " 200, 220\n"),
    list.replace(", 100", " 100"),
    list.replace(", 100", " - 100"),
    list[..list.size - 3] + "1,200",
  )
  expect paste(slipped) fails Unreadable { .. }
}

test "a name that ends in a year needn't be like the others" {
  reading = paste("Pre 2020, 90, 100, 110\n2020 - 2024, 100, 200\n2025, 120")
  expect reading.triangle.years.map(year => year.name) == ["Pre 2020", "2020 - 2024", "2025"]
}

test "among plain years, a payment that looks like a year isn't taken into a name" {
  slipped = each("2025 est 2000", "2025 est 2026", "2025 (est) 2199", "2025 - 2000")
  var rows: List<Text> = ["2024, 100, 200, 220", "2026, 120"]
  rows.insert(each(0..3), "{slipped}, 200")
  expect refusal(each("", "Year, 12, 24, 36\n") + rows.join("\n")).contains("Check the commas")
}

test "among plain years, a span or a date is still a name" {
  name = each("2020 - 2024", "2020 to 2024", "2023 and 2024", "31 December 2024")
  expect paste("{name}, 100, 200, 220\n2025, 100, 300\n2026, 120").triangle.years[0].name == name
}

test "a list that could be a dash and one amount to a row needs its ages, or quotes" {
  expect paste("2024 - 25,100,300\n2025 - 26,120") fails Unreadable { .. }
  expect paste("Year,0 - 1,1 - 2\n2024 - 25,100,300\n2025 - 26,120").triangle.years.size == 2
  expect paste("\"2024 - 25\",100,300\n\"2025 - 26\",120").triangle.years[1].name == "2025 - 26"
}
