// The table that the board approves: a line for each claim year, and then their total.
import fields
import ./analysis { Analysis }
import ./changes
import ./reserve
import ./rounding { Unit }

// The change is none if the reserve before any decision was too large to work out.
// A nudged reserve was rounded to the further of its two neighbors, to make the column add up.
pub data Line {
  name: Text,
  paid: Int,
  reserve: Int,
  cost: Int,
  change: Int?,
  is_nudged: Bool = false,
  is_total: Bool = false,
}

pub Line is fields.Fields

pub fn lines_of(analysis: Analysis, unit: Unit) -> List<Line>? {
  spec years = analysis.triangle.years
  claim (result is not none) == (analysis.outcome is :complete(_))
  claim if result is some(lines) {
    lines.size == years.size + 1
      and lines[..years.size].sum(line => line.reserve) == lines[years.size].reserve
  }

  claim if result is some(lines) and reserve.reserve_of(analysis, unit) is some(rounded) {
    lines[years.size].reserve == rounded.total and every year in 0..years.size {
      lines[year].reserve == rounded.by_year[year] and lines[year].paid == years[year].latest
    }
  }

  now = try reserve.reserve_of(analysis, unit)
  start = changes.starting_reserve(analysis, unit)
  var lines = List<Line>()
  for year, amount in now.by_year {
    row = analysis.triangle.years[year]
    lines.push(Line {
      name: row.name,
      paid: row.latest,
      reserve: amount,
      cost: row.latest + amount,
      change: start.map(it => amount - it.by_year[year]),
      is_nudged: amount != rounding.nearest(analysis.outlooks()[year].reserve(), unit: unit),
    })
  }

  paid = lines.sum(line => line.paid)
  lines.push(Line {
    name: "Total",
    paid,
    reserve: now.total,
    cost: paid + now.total,
    change: start.map(it => now.total - it.total),
    is_total: true,
  })

  lines
}
