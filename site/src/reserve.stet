// The money to set aside, as it's shown to the board.
import ./analysis { Analysis }
import ./difference { Difference }
import ./projection { precision }
import ./rounding { Unit }

// `unrounded` has the figures that `by_year` was rounded from, each times `precision`.
pub type Reserve {
  pub readonly by_year: List<Int>,
  pub readonly total: Int,
  pub readonly unrounded: List<i128>,
}
  claim @by_year.sum() == @total
  claim @unrounded.size == @by_year.size

pub fn reserve_of(analysis: Analysis, unit: Unit) -> Reserve? {
  spec outlooks = analysis.outlooks()
  spec step = unit * precision
  claim (result is not none) == (analysis.outcome is :complete(_))

  // The board is never given a figure that rests on a missing factor.
  claim if analysis.factors.has(:missing) { result is none }

  // The total is the true one rounded once, so the years' rounding can't pile up in it.
  claim if result is some(reserve) {
    -step < 2 * (reserve.total * precision - outlooks.sum(outlook => outlook.reserve())) <= step
  }

  claim if result is some(reserve) {
    reserve.by_year.size == outlooks.size and every year in 0..outlooks.size {
      -step < outlooks[year].reserve() - reserve.by_year[year] * precision < step
    }
  }

  claim if result is some(reserve) {
    reserve.unrounded == outlooks.map(outlook => outlook.reserve())
  }

  claim if result is some(reserve) {
    reserve.total.floor_mod(unit) == 0
      and every amount in reserve.by_year { amount.floor_mod(unit) == 0 }
  }

  if analysis.outcome is not :complete(_) { return none }
  unrounded = analysis.outlooks().map(outlook => outlook.reserve())
  by_year = rounding.round_together(unrounded, unit: unit)
  total = by_year.sum()
  Reserve { by_year, total, unrounded }
}

pub fn Reserve.year_change_from(self, before: Reserve, year: Int) -> Difference {
  Difference(@by_year[year] - before.by_year[year], @unrounded[year] - before.unrounded[year])
}

pub fn Reserve.total_change_from(self, before: Reserve) -> Difference {
  Difference(@total - before.total, @unrounded.sum() - before.unrounded.sum())
}

pub proof fn factors_settle_the_reserve(a: Analysis, b: Analysis, unit: Unit) {
  require a.triangle == b.triangle and a.factors == b.factors
  require a.choices.loss_ratios == b.choices.loss_ratios and a.choices.tail == b.choices.tail
  claim reserve_of(a, unit) == reserve_of(b, unit)

  analysis.factors_settle_the_outcome(a, b)
}
