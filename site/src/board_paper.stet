// The whole working as a CSV file, for the minutes or for an actuary to check.
import csv
import decimal
import ./analysis { Analysis }
import ./changes
import ./factors
import ./money { Money }
import ./rounding { Unit }
import ./session { Session }
import ./statement { Line }
import ./wording

type Rows = List<List<Text>>

// The records and the projections get a table each, so that one is never taken for the other.
pub fn to_csv(work: Session, lines: [Line]) -> Text {
  analysis = work.walk.analysis
  style = work.money
  var writer = csv.Writer.for_people(',')
  for title in [work.source.title] + work.titles { writer.write_row([title]) }
  if not style.symbol.is_empty() { writer.write_row(["Currency", style.symbol]) }
  for part in [
    reserves(lines, style),
    tail(analysis),
    premium_bases(analysis, style),
    warnings(work),
    what_changed(analysis, style, work.unit),
    growth(analysis),
    records(analysis, style),
    projections(analysis, style),
  ] {
    if not part.is_empty() { writer.write_row([""]) }
    for row in part { writer.write_row(row) }
  }

  writer.take_text()
}

fn number(amount: Int?, style: Money) -> Text { decimal.text(amount else return "", style.places) }

fn reserves(lines: [Line], style: Money) -> Rows {
  var rows: Rows = [
    ["Claim year", "Paid so far", "Reserve", "Change from your decisions", "Note on the change"],
  ]
  for line in lines {
    rows.push([
      line.name,
      number(line.paid, style),
      number(line.reserve, style),
      number(line.change?.amount(), style),
      line.change?.words() else "",
    ])
  }

  rows
}

fn tail(analysis: Analysis) -> Rows { [[wording.tail_note(analysis) else return []]] }

fn premium_bases(analysis: Analysis, style: Money) -> Rows {
  bases = statement.bases_of(analysis)
  if bases.is_empty() { return [] }

  var rows: Rows = [["From premium", "Premium", "Expected loss ratio (%)", "Share unpaid (%)"]]
  for basis in bases {
    rows.push([
      basis.name,
      number(basis.premium, style),
      basis.ratio.text(),
      wording.percent_for_download(basis.reserve, basis.expected_cost),
    ])
  }

  rows
}

fn warnings(work: Session) -> Rows {
  var rows: Rows = work.warnings.map(warning => [warning])
  if wording.unpaid_warning(work.walk.analysis) is some(unpaid) { rows.push([unpaid]) }
  rows
}

fn what_changed(analysis: Analysis, style: Money, unit: Unit) -> Rows {
  breakdown = changes.breakdown_of(analysis, unit) else return []
  if breakdown.changes.is_empty() { return [] }

  proviso = wording.start_proviso(breakdown) else ""
  var rows: Rows = [
    ["What changed", "Amount", "Note on the amount", "Factor"],
    ["With every year included", number(breakdown.start.total, style), proviso, ""],
  ]
  for change in breakdown.changes {
    rows.push([
      wording.decision_title(analysis.triangle, change.decision),
      number(change.effect.amount(), style),
      change.effect.words(),
      wording.decision_detail(analysis.choices, change),
    ])
  }

  rows.push(["Your reserve", number(breakdown.running_totals().last(), style), "", ""])
  rows
}

fn growth(analysis: Analysis) -> Rows {
  var rows: Rows = [["Growth from", "Factor", "Basis", "Left out"]]
  for age, factor in analysis.factors {
    left_out = analysis.choices.exclusions.filter(exclusion => exclusion.age == age)
    rows.push([
      wording.factor_name(analysis.triangle, age),
      wording.factor_value(factor).replace("×", ""),
      if factor is :chosen(_) { "chosen" } else { "measured" },
      left_out.map(exclusion => analysis.triangle.years[exclusion.year].name).join("; "),
    ])
  }

  rows
}

fn records(analysis: Analysis, style: Money) -> Rows {
  grid(
    "Recorded",
    analysis,
    (year, age) => number(analysis.triangle.years[year].paid_by(age), style),
  )
}

fn projections(analysis: Analysis, style: Money) -> Rows {
  grid("Projected", analysis, (year, age) => {
    outlook = analysis.outlooks()[year]
    if age > outlook.latest_age { number(rounding.nearest(outlook.at(age)), style) } else { "" }
  })
}

fn grid(corner: Text, analysis: Analysis, cell: fn(Int, Int) -> Text) -> Rows {
  ages = analysis.triangle.ages
  var rows: Rows = [[corner] + ages]
  for year, row in analysis.triangle.years {
    rows.push([row.name] + List.filled_by(ages.size, age => cell(year, age)))
  }

  rows
}
