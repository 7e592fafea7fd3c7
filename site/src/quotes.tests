import ./helpers { premium_rows, premium_table, three_rows }
import ./reading { Ages, Reading, paste }
import ./triangle { Amount }

// Cells that take several lines

const quoted_titles: List<Text> = [
  "Paid claims at 31 December 2026",
  "Paid claims at December 31, 2026",
  "Harbor \"\"Mutual\"\" £000",
  "Claims over $1,000,000",
]

test "a line break in a quoted title or heading is read as a space would be" (
  ages: Ages,
  breaks: u16,
  picks: (u8, u8, u8),
) {
  separator = ["\t", ";", ","][picks.0 % 3]
  corner = ["Accident Year", "Underwriting period", ""][picks.1 % 3]
  (premium_at, rows) =
    each((-1, three_rows), (0, premium_rows), (3, premium_table.cut('\n').1 else ""))
  var header = ages.headings()
  if premium_at >= 0 { header.insert(premium_at, "Earned premium $000") }
  cells = ([corner] + header).map(cell => if cell.has(' ') { "\"{cell}\"" } else { cell })
  top = each("", "\"{quoted_titles[picks.2 % 4]}\"\n") + cells.join(separator)
  ending = each("\n", "\r\n")
  var broken = ""
  for at, part in top.split(' ').list() {
    if at > 0 {
      broken.add(if (breaks >> (at % 16)) & 1 == 1 { "\n" } else { " " })
    }

    broken.add(part)
  }

  body = rows.replace("\t", separator)
  expect paste("{broken}\n{body}".replace("\n", ending)) == paste("{top}\n{body}")
}

test "a title may end with a year or a unit on its own line, even if the rows have no names" {
  last = each("2026", "£000")
  rows = "100\t200\t220\n100\t300\n120"
  expect paste("\"Paid\n{last}\"\n{rows}") == Reading { ..paste(rows), titles: ["Paid {last}"] }
}

// Stray quotes

// Each year's payments, or none if the paste is refused.
fn payments_in(text: Str) -> List<List<Amount?>>? {
  found = paste(text) catch _ { return none }
  found.triangle.years.map(year => year.earlier + [year.latest])
}

fn expect_same_or_refused(text: Str, payments: List<List<Amount?>>) {
  expect (text, payments_in(text) else payments) == (text, payments)
}

test "wherever one or two quotes stray, no payment is lost and no years are joined" {
  set_time_limit(120s)
  separator = each("\t", ";", ",")
  top = each("", "Paid\n", "Year|12|24|36\n", "Paid\nYear|Age 1|Age 2|Age 3\n", "12m|24m|36m\n")
  rows = each(
    "2024|100|200|220\n2025|100|300\n2026|120",
    "AY26|120\nAY25|100|300\nAY24|100|200|220",
    "2024|12|24|36\n2025|10|20\n2026|12",
    "AY26|120\nAY25|10|20\nAY24|10|20|22\nAY23|15",
    "120\n100|300\n100|200|220",
  )
  text = "{top}{rows}".replace("|", separator)
  payments = payments_in(text) else return
  edges = List
    .filled_by(text.size + 1, at => at)
    .filter(
      at => at == 0
        or at == text.size
        or text[at - 1..at + 1].contains(separator)
        or text[at - 1..at + 1].has('\n')
    )
  for first in edges {
    expect_same_or_refused("{text[..first]}\"{text[first..]}", payments)
    for second in edges.filter(at => at >= first) {
      between = text[first..second]

      // On one line, these could be a name or an amount that's rightly quoted.
      if separator != "\t" and not between.has('\n') and between.contains(separator) { continue }

      // This is a rightly quoted heading too, with 12, 24 and 36 for the ages.
      if between.trim() == "Paid\n2024" and rows.starts_with("2024|12|") { continue }
      expect_same_or_refused("{text[..first]}\"{between}\"{text[second..]}", payments)
    }
  }
}

test "a year in quotes with its payments is refused, but a name or an amount in quotes is read" {
  expect payments_in("\"{each("2024,100,200,220", "AY24, 100, 200")}\"\n2025,100,300\n2026,120")
    is none
  expect payments_in("\"2024;100\";200;220\n2025;100;300\n2026;120") is none
  name = each("2020, 2021", "Q1, 24", "$1,000,000 limit")
  expect paste("\"{name}\",100,200\n2026,120").triangle.years[0].name == name
  expect payments_in("\"1,200,000\",\"1,300,000\"\n120") == [[1_200_000, 1_300_000], [120]]
}
