// Everything that follows from a triangle and the choices made about it.
import ./choices { Choices }
import ./factors { Factor, Ratio }
import ./projection { Outlook }
import ./triangle { Triangle }

pub type Outcome = complete(List<Outlook>) | needs_factor(age: Size) | too_large

pub type Analysis {
  pub readonly triangle: Triangle,
  pub readonly choices: Choices,
  pub readonly factors: List<Factor>,
  pub readonly outcome: Outcome,
}
  claim @factors.size == @triangle.factor_count()
  claim every age in 0..@factors.size { @factors[age] == factors.derive(@triangle, @choices, age) }
  // Nothing is projected while a factor is missing, and it's the first such that's asked for.
  claim (@outcome is :needs_factor(_)) == @factors.has(:missing)
  claim if @outcome is :needs_factor(age) { @factors.find(:missing) == age }
  claim if @outcome is :complete(outlooks) {
    are_projected(outlooks, @triangle, @factors.filter_map(factor => factor.ratio()))
  }
  // It's too large only if some projected figure really would pass 15 digits.
  claim if @outcome is :too_large {
    any year in @triangle.years {
      not projection.fits_15_digits(year, @factors.filter_map(factor => factor.ratio()))
    }
  }

spec fn are_projected(outlooks: [Outlook], triangle: Triangle, ratios: [Ratio]) -> Bool {
  outlooks.size == triangle.years.size and every year in 0..outlooks.size {
    projection.follows(outlooks[year], triangle.years[year], ratios)
  }
}

pub fn Analysis.new(take triangle: Triangle, take choices: Choices) -> Analysis {
  claim identical(result.triangle, triangle) and identical(result.choices, choices)

  derived = List.filled_by(triangle.factor_count(), age => factors.derive(triangle, choices, age))
  outcome: Outcome = if derived.find(:missing) is some(age) {
    :needs_factor(age)
  } else {
    project_all(triangle, derived.filter_map(factor => factor.ratio()))
  }

  Analysis { triangle, choices, factors: derived, outcome }
}

fn project_all(triangle: Triangle, ratios: [Ratio]) -> Outcome {
  var outlooks = List<Outlook>()
  for year in triangle.years {
    outlooks.push(projection.project(year, ratios) else return :too_large)
  }

  :complete(outlooks)
}

// One for each claim year, or none at all if the projection couldn't be made.
pub fn Analysis.outlooks(self) -> [Outlook] {
  if @outcome is :complete(outlooks) { outlooks } else { [] }
}

// Nothing but the records and the factors has any say in what's projected.
pub proof fn factors_settle_the_outcome(a: Analysis, b: Analysis) {
  require a.triangle == b.triangle and a.factors == b.factors
  claim a.outcome == b.outcome
}

// A board with an ordinary triangle gets its projection, once every factor has a value.
pub proof fn ordinary_triangle_is_completed(analysis: Analysis) {
  spec ratios = analysis.factors.filter_map(factor => factor.ratio())

  require not analysis.factors.has(:missing)
  require every year in analysis.triangle.years { projection.is_ordinary(year, ratios) }

  claim analysis.outcome is :complete(_)

  prove every year in analysis.triangle.years { projection.fits_15_digits(year, ratios) } by {
    projection.ordinary_year_fits(year, ratios)
  }
}
