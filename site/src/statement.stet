// The table that the board approves: a line for each claim year, and then their total.
import fields
import ./analysis { Analysis }
import ./changes
import ./choices { LossRatio }
import ./difference { Difference, is_true_to }
import ./reserve
import ./rounding { Unit }

// The change is none if the reserve before any decision was too large to work out.
// A nudged reserve was rounded to the further of its two neighbors, to make the column add up.
pub data Line {
  name: Text,
  paid: Int,
  reserve: Int,
  cost: Int,
  change: Difference?,
  is_nudged: Bool = false,
  is_total: Bool = false,
}

pub Line is fields.Fields

// A year that's estimated from premium. Its share unpaid is `reserve` over `expected_cost`, which
// are both times `precision`.
pub data Basis { name: Text, premium: Int, ratio: LossRatio, expected_cost: i128, reserve: i128 }

pub Basis is fields.Fields

pub fn bases_of(analysis: Analysis) -> List<Basis> {
  analysis.choices.estimated_years().filter_map(year => {
    outlook = try analysis.outlooks().get(year)
    row = analysis.triangle.years[year]
    Basis {
      name: row.name,
      premium: try row.premium,
      ratio: analysis.choices.loss_ratios[year],
      expected_cost: try outlook.expected_cost,
      reserve: outlook.reserve(),
    }
  })
}

spec fn Line.tells(self, rounded: Int, unrounded: i128) -> Bool {
  @change is some(shown) and is_true_to(shown, rounded, unrounded)
}

pub fn lines_of(analysis: Analysis, unit: Unit) -> List<Line>? {
  spec years = analysis.triangle.years
  claim (result is not none) == (analysis.outcome is :complete(_))
  claim if result is some(lines) {
    lines.size == years.size + 1
      and lines[..years.size].sum(line => line.reserve) == lines[years.size].reserve
  }

  claim if result is some(lines) and reserve.reserve_of(analysis, unit) is some(rounded) {
    lines[years.size].reserve == rounded.total and every year in 0..years.size {
      lines[year].reserve == rounded.by_year[year] and lines[year].paid == years[year].latest
    }
  }

  // Each figure is beside its own year's name, and the table adds up across as well as down.
  claim if result is some(lines) {
    (every year in 0..years.size { lines[year].name == years[year].name })
      and (every line in lines { line.cost == line.paid + line.reserve })
      and lines[..years.size].sum(line => line.paid) == lines[years.size].paid
  }

  // No line hides what the decisions did to it, or passes rounding off as their effect.
  claim if result is some(lines)
      and reserve.reserve_of(analysis, unit) is some(after)
      and changes.starting_reserve(analysis, unit) is some(before) {
    lines[years.size].tells(
      after.total - before.total,
      after.unrounded.sum() - before.unrounded.sum(),
    )
      and every year in 0..years.size {
        lines[year].tells(
          after.by_year[year] - before.by_year[year],
          after.unrounded[year] - before.unrounded[year],
        )
      }
  }

  // The yearly changes add up exactly to the total change.
  claim if result is some(lines) and lines[years.size].change is some(total) {
    lines[..years.size].sum(line => line.change?.amount() else 0) == total.amount()
  }

  now = try reserve.reserve_of(analysis, unit)
  start = changes.starting_reserve(analysis, unit)
  var lines = List<Line>()
  for year, amount in now.by_year {
    invariant lines.size == year and lines.sum(line => line.reserve) == now.by_year[..year].sum()
    invariant every done in 0..year {
      lines[done].reserve == now.by_year[done] and lines[done].paid == years[done].latest
    }

    invariant if start is some(before) {
      lines.sum(line => line.change?.amount() else 0)
        == now.by_year[..year].sum() - before.by_year[..year].sum()
    }

    invariant if start is some(before) {
      every done in 0..year {
        lines[done].tells(
          now.by_year[done] - before.by_year[done],
          now.unrounded[done] - before.unrounded[done],
        )
      }
    }

    row = analysis.triangle.years[year]
    lines.push(Line {
      name: row.name,
      paid: row.latest,
      reserve: amount,
      cost: row.latest + amount,
      change: start.map(it => now.year_change_from(it, year)),
      is_nudged: amount != rounding.nearest(analysis.outlooks()[year].reserve(), unit: unit),
    })
  }

  paid = lines.sum(line => line.paid)
  lines.push(Line {
    name: "Total",
    paid,
    reserve: now.total,
    cost: paid + now.total,
    change: start.map(it => now.total_change_from(it)),
    is_total: true,
  })

  lines
}
