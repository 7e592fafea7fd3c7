// Everything that follows from a triangle and the choices made about it.
import ./choices { Choices, LossRatio, Tail }
import ./estimate { Obstacle }
import ./factors { Factor, Ratio }
import ./projection { Cost, Outlook }
import ./triangle { Amount, ClaimYear, Triangle }

pub type Outcome =
  | complete(List<Outlook>)
  | needs_factor(age: Size)
  | too_large
  | tail_too_large(year: Size)
  | cannot_estimate(year: Size, obstacle: Obstacle)

pub type Analysis {
  pub readonly triangle: Triangle,
  pub readonly choices: Choices,
  pub readonly factors: List<Factor>,
  pub readonly outcome: Outcome,
}
  claim @factors.size == @triangle.factor_count()
  claim every age in 0..@factors.size { @factors[age] == factors.derive(@triangle, @choices, age) }
  // Nothing is projected while a factor is missing, and it's the first such that's asked for.
  claim (@outcome is :needs_factor(_)) == @factors.has(:missing)
  claim if @outcome is :needs_factor(age) { @factors.find(:missing) == age }
  claim if @outcome is :complete(outlooks) {
    are_projected(outlooks, @triangle, @choices, ratios_of(@factors, @choices.tail))
  }
  // It's too large only if some projected figure really would pass 15 digits, even with no tail.
  claim if @outcome is :too_large {
    any year in 0..@triangle.years.size {
      overflows(year, @triangle, @choices, @factors)
        and not projection.fits_15_digits(@triangle.years[year], ratios_of(@factors, none))
    }
  }
  // The tail is blamed only if the year that's named would pass 15 digits with it, and not without.
  claim if @outcome is :tail_too_large(year) {
    @choices.tail is not none
      and overflows(year, @triangle, @choices, @factors)
      and projection.fits_15_digits(@triangle.years[year], ratios_of(@factors, none))
  }
  // An estimate stops the page only if it can't be made, and it's that year that's named.
  claim if @outcome is :cannot_estimate(year, obstacle) {
    ratios = ratios_of(@factors, @choices.tail)
    is_first_stop(year, @triangle, @choices, ratios)
      and expected_cost(@triangle, @choices, year) is some(cost)
      and estimate.obstacle_to(@triangle.years[year], ratios, cost) == obstacle
  }

// Both methods take a tail as one more factor, which leads past the last age.
fn ratios_of(derived: [Factor], tail: Tail?) -> List<Ratio> {
  spec between_ages = derived.filter_map(factor => factor.ratio())
  claim match tail {
    none => result == between_ages
    some(it) => result == between_ages + [factors.tail_ratio(it)]
  }

  var ratios = derived.filter_map(factor => factor.ratio())
  if tail is some(it) { ratios.push(factors.tail_ratio(it)) }
  ratios
}

// It's none for a year that's left to the chain ladder.
fn expected_cost(triangle: Triangle, choices: Choices, year: Int) -> Cost? {
  claim (result is not none)
    == (choices.loss_ratios.has(year)
      and triangle.years.get(year) is some(row)
      and row.premium is not none)

  premium = try (try triangle.years.get(year)).premium
  estimate.expected_cost(premium, try choices.loss_ratios.get(year))
}

spec fn can_be_filled(year: Int, triangle: Triangle, choices: Choices, ratios: [Ratio]) -> Bool {
  triangle.years.get(year) is some(row) and match expected_cost(triangle, choices, year) {
    some(cost) => estimate.obstacle_to(row, ratios, cost) is none
    none => projection.fits_15_digits(row, ratios)
  }
}

spec fn is_first_stop(year: Int, triangle: Triangle, choices: Choices, ratios: [Ratio]) -> Bool {
  0 <= year < triangle.years.size
    and not can_be_filled(year, triangle, choices, ratios)
    and every earlier in 0..year { can_be_filled(earlier, triangle, choices, ratios) }
}

// It's the first year that can't be filled, and it's one of the chain ladder's.
spec fn overflows(year: Int, triangle: Triangle, choices: Choices, derived: [Factor]) -> Bool {
  expected_cost(triangle, choices, year) is none
    and is_first_stop(year, triangle, choices, ratios_of(derived, choices.tail))
}

spec fn is_projected(outlook: Outlook, row: ClaimYear, cost: Cost?, ratios: [Ratio]) -> Bool {
  match cost {
    some(it) =>
      estimate.follows(outlook, row, ratios, it) and estimate.obstacle_to(row, ratios, it) is none
    none => projection.follows(outlook, row, ratios)
  }
}

spec fn are_projected(
  outlooks: [Outlook],
  triangle: Triangle,
  choices: Choices,
  ratios: [Ratio],
) -> Bool {
  outlooks.size == triangle.years.size and every year in 0..outlooks.size {
    is_projected(
      outlooks[year],
      triangle.years[year],
      expected_cost(triangle, choices, year),
      ratios,
    )
  }
}

pub fn Analysis.new(take triangle: Triangle, take choices: Choices) -> Analysis {
  claim identical(result.triangle, triangle) and identical(result.choices, choices)

  derived = List.filled_by(triangle.factor_count(), age => factors.derive(triangle, choices, age))
  outcome: Outcome = if derived.find(:missing) is some(age) {
    :needs_factor(age)
  } else {
    project_all(triangle, choices, derived)
  }

  Analysis { triangle, choices, factors: derived, outcome }
}

fn project_all(triangle: Triangle, choices: Choices, derived: [Factor]) -> Outcome {
  proved require derived.size == triangle.factor_count() and not derived.has(:missing)
  spec with_tail = ratios_of(derived, choices.tail)
  claim match result {
    :complete(outlooks) => are_projected(outlooks, triangle, choices, with_tail)
    :needs_factor(_) => false
    :too_large => any year in 0..triangle.years.size {
      overflows(year, triangle, choices, derived)
        and not projection.fits_15_digits(triangle.years[year], ratios_of(derived, none))
    }
    :tail_too_large(year) => choices.tail is not none
      and overflows(year, triangle, choices, derived)
      and projection.fits_15_digits(triangle.years[year], ratios_of(derived, none))
    :cannot_estimate(year, obstacle) => is_first_stop(year, triangle, choices, with_tail)
      and expected_cost(triangle, choices, year) is some(cost)
      and estimate.obstacle_to(triangle.years[year], with_tail, cost) == obstacle
  }

  ratios = ratios_of(derived, choices.tail)
  var outlooks = List<Outlook>()
  for year, row in triangle.years {
    outlooks.push(match expected_cost(triangle, choices, year) {
      none => projection.project(row, ratios) else {
        cells_fit = projection.project(row, ratios_of(derived, none)) is not none
        return if cells_fit { :tail_too_large(year) } else { :too_large }
      }
      some(cost) => match estimate.from_premium(row, ratios, cost) {
        :made(outlook) => outlook
        :stopped(obstacle) => return :cannot_estimate(year, obstacle)
      }
    })
  }

  :complete(outlooks)
}

// One for each claim year, or none at all if the projection couldn't be made.
pub fn Analysis.outlooks(self) -> [Outlook] {
  if @outcome is :complete(outlooks) { outlooks } else { [] }
}

// What carries each year on to its final cost, once every factor has a value.
pub fn Analysis.ratios(self) -> List<Ratio> { ratios_of(@factors, @choices.tail) }

// What the chain ladder gives a year with these factors and any tail, even if it's estimated from
// premium. Returns none if a factor is missing, or a figure grows too large.
pub fn Analysis.chain_ladder(self, year: Int) -> Outlook? {
  if @factors.has(:missing) { return none }
  projection.project(@triangle.years[year], @ratios())
}

// Nothing but the records, the factors, the tail and the loss ratios has any say in what's
// projected.
pub proof fn factors_settle_the_outcome(a: Analysis, b: Analysis) {
  require a.triangle == b.triangle and a.factors == b.factors
  require a.choices.loss_ratios == b.choices.loss_ratios and a.choices.tail == b.choices.tail
  claim a.outcome == b.outcome

  prove every year in 0..a.triangle.years.size {
    expected_cost(a.triangle, a.choices, year) == expected_cost(b.triangle, b.choices, year)
  }

  prove every year in 0..a.triangle.years.size {
    can_be_filled(year, a.triangle, a.choices, a.ratios())
      == can_be_filled(year, b.triangle, b.choices, b.ratios())
  }

  every_year_is_filled(a)
  every_year_is_filled(b)
}

proof fn every_year_is_filled(analysis: Analysis) {
  claim if analysis.outcome is :complete(_) {
    every year in 0..analysis.triangle.years.size {
      can_be_filled(year, analysis.triangle, analysis.choices, analysis.ratios())
    }
  }
}

// A board with an ordinary triangle gets the chain ladder's projection, once every factor has a
// value. A tail counts as one of the factors.
pub proof fn ordinary_triangle_is_completed(analysis: Analysis) {
  spec ratios = analysis.ratios()

  require not analysis.factors.has(:missing)
  require every year in analysis.triangle.years { projection.is_ordinary(year, ratios) }

  claim analysis.outcome is not :too_large | :tail_too_large(_)
  claim if analysis.choices.loss_ratios.is_empty() { analysis.outcome is :complete(_) }

  prove every year in analysis.triangle.years { projection.fits_15_digits(year, ratios) } by {
    projection.ordinary_year_fits(year, ratios)
  }
}

// The growth factors are the same whichever years are estimated from premium, and with any tail.
pub proof fn estimates_and_tails_move_no_factor(a: Analysis, b: Analysis) {
  require a.triangle == b.triangle
  require a.choices.exclusions == b.choices.exclusions and a.choices.assumed == b.choices.assumed
  claim a.factors == b.factors

  prove every age in 0..a.factors.size { a.factors[age] == b.factors[age] } by {
    factors.other_ages_have_no_say(a.triangle, a.choices, b.choices, age)
  }
}

// Whichever years are estimated from premium, every other year's figures are the same. So undoing
// an estimate brings back the chain ladder's figures exactly.
pub proof fn estimates_move_no_other_year(a: Analysis, b: Analysis, year: Int) {
  require a.triangle == b.triangle and 0 <= year < a.triangle.years.size
  require a.choices.exclusions == b.choices.exclusions and a.choices.assumed == b.choices.assumed
  claim if a.choices.loss_ratios.get(year) == b.choices.loss_ratios.get(year)
      and a.choices.tail == b.choices.tail
      and a.outcome is :complete(ours)
      and b.outcome is :complete(theirs) {
    ours[year] == theirs[year]
  }

  estimates_and_tails_move_no_factor(a, b)
}

// A year's reserve from premium is its premium, times its loss ratio, times its share unpaid, to
// the nearest unit. Nothing that it has paid comes into that.
pub proof fn reserve_from_premium(
  analysis: Analysis,
  year: Int,
  premium: Amount,
  ratio: LossRatio,
) {
  spec ratios = analysis.ratios()

  require analysis.outcome is :complete(_) and 0 <= year < analysis.triangle.years.size

  spec row = analysis.triangle.years[year]

  require row.premium == premium and analysis.choices.loss_ratios.get(year) == ratio

  // The remaining factors and any tail multiply to `above` over `below`.
  spec above = projection.laters(ratios, row.earlier.size, ratios.size)
  spec below = projection.earliers(ratios, row.earlier.size, ratios.size)
  spec cost = premium * ratio.units * (projection.precision / 1000)
  claim above > 0
    and -above
      <= 2 * (analysis.outlooks()[year].reserve() * above - cost * (above - below))
      <= above

  estimate.reserve_is_cost_times_share_unpaid(
    analysis.outlooks()[year],
    row,
    ratios,
    estimate.expected_cost(premium, ratio),
  )
}

// A tail moves no growth factor, and no cell of a year that's left to the chain ladder. It only
// grows that year's last figure by its percentage, to the nearest unit.
pub proof fn a_tail_only_adds_to_the_end(plain: Analysis, tailed: Analysis, tail: Tail, year: Int) {
  require plain.triangle == tailed.triangle and 0 <= year < plain.triangle.years.size
  require plain.choices.tail is none and tailed.choices == Choices { ..plain.choices, tail }
  claim plain.factors == tailed.factors
  claim if plain.outcome is :complete(before)
      and tailed.outcome is :complete(after)
      and before[year].expected_cost is none {
    (was, now) = (before[year], after[year])
    now.figures.size == was.figures.size + 1
      and (every i, figure in was.figures { now.figures[i] == figure })
      and -500 <= now.final_cost() * 1000 - was.final_cost() * (1000 + tail.units) <= 500
  }

  estimates_and_tails_move_no_factor(plain, tailed)
  if plain.outcome is :complete(before)
      and tailed.outcome is :complete(after)
      and expected_cost(plain.triangle, plain.choices, year) is none {
    row = plain.triangle.years[year]
    prove tailed.ratios()[plain.ratios().size] == factors.tail_ratio(tail)
    projection.one_more_figure(before[year], after[year], row, plain.ratios(), tailed.ratios())
  }
}

// Allowing for more payments never frees up money, by either method.
pub proof fn a_tail_lowers_no_reserve(plain: Analysis, tailed: Analysis, tail: Tail, year: Int) {
  require plain.triangle == tailed.triangle and 0 <= year < plain.triangle.years.size
  require plain.choices.tail is none and tailed.choices == Choices { ..plain.choices, tail }
  require plain.outcome is :complete(_) and tailed.outcome is :complete(_)
  claim tailed.outlooks()[year].reserve() >= plain.outlooks()[year].reserve()

  a_tail_only_adds_to_the_end(plain, tailed, tail, year)
  if expected_cost(plain.triangle, plain.choices, year) is some(cost) {
    estimate.more_growth_leaves_more_unpaid(
      plain.outlooks()[year],
      tailed.outlooks()[year],
      plain.triangle.years[year],
      plain.ratios(),
      tailed.ratios(),
      cost,
    )
  }
}
