// A member's walk through the method: each factor, then each missing cell, and then the reserve.
import ./analysis { Analysis }
import ./choices { Assumed, Choices, Exclusion, LossRatio, Tail, can_estimate }
import ./factors
import ./triangle { Triangle }

pub type Step = records | factor(age: Int) | cell(year: Int, age: Int) | reserve

pub fn steps_of(triangle: Triangle) -> List<Step> {
  claim result.size >= triangle.factor_count() + 2 and result[0] == :records
  claim every i in 1..=triangle.factor_count() { result[i] == :factor(i - 1) }

  // The rest are the missing cells, each exactly once, and then the reserve.
  spec cells = result[triangle.factor_count() + 1..result.size - 1]
  claim are_the_missing_cells(cells, triangle)
  claim result[result.size - 1] == :reserve

  var steps: List<Step> = [:records]
  for age in 0..triangle.factor_count() { steps.push(:factor(age)) }
  steps + missing_cells(triangle) + [Step.reserve]
}

// Every missing cell is there and nothing else is. They're in strict order, so none comes twice.
spec fn are_the_missing_cells(cells: [Step], triangle: Triangle) -> Bool {
  (every year, row in triangle.years {
    every age in row.earlier.size + 1..triangle.ages.size { cells.has(:cell(year, age)) }
  })
    and (every cell in cells { is_missing(cell, triangle) })
    and are_in_order(cells)
}

spec fn is_missing(step: Step, triangle: Triangle) -> Bool {
  step is :cell(year, age)
    and 0 <= year < triangle.years.size
    and triangle.years[year].earlier.size < age < triangle.ages.size
}

spec fn are_in_order(cells: [Step]) -> Bool {
  every later in 0..cells.size {
    every earlier in 0..later {
      cells[later] is :cell(year, age) and is_before(cells[earlier], year, age)
    }
  }
}

spec fn is_before(step: Step, year: Int, age: Int) -> Bool {
  step is :cell(its_year, its_age) and (its_year < year or (its_year == year and its_age < age))
}

fn missing_cells(triangle: Triangle) -> List<Step> {
  claim are_the_missing_cells(result, triangle)

  var cells = List<Step>()
  for year, row in triangle.years {
    for age in row.latest_age() + 1..triangle.ages.size { cells.push(:cell(year, age)) }
  }

  cells
}

// `position` is the step that's being explained, and `reached` is the last that's filled in. They
// differ while the member looks again at an earlier figure.
pub type Walk {
  pub readonly analysis: Analysis,
  pub readonly steps: List<Step>,
  pub readonly position: Int,
  pub readonly reached: Int,
}
  claim @steps == steps_of(@analysis.triangle)
  claim 0 <= @position <= @reached < @steps.size
  // No button, key, click or timer gets past a factor that has no usable data.
  claim every age, factor in @analysis.factors {
    if factor is :missing { @reached <= age + 1 }
  }
  claim if @analysis.outcome is not :complete(_) { @reached <= @analysis.factors.size }
  claim could_be_made(@analysis.choices, @analysis.triangle)

// A year is left out once at most, and only of a factor that it was observed for. A value is kept
// only for a factor with no usable data, so none can lie hidden and come back unasked. A loss
// ratio is kept only for a year that can be estimated from premium.
pub spec fn could_be_made(choices: Choices, triangle: Triangle) -> Bool {
  (every at, exclusion in choices.exclusions {
    exclusion.fits(triangle) and every earlier in 0..at { choices.exclusions[earlier] != exclusion }
  })
    and every age, _ in choices.assumed {
      0 <= age < triangle.factor_count() and factors.usable_total(triangle, choices, age, age) <= 0
    }
    and every year, _ in choices.loss_ratios { can_estimate(triangle, year) }
}

pub fn Walk.new(take triangle: Triangle) -> Walk {
  claim identical(result.analysis.triangle, triangle)
  claim result.analysis.choices == Choices {} and result.reached == 0

  steps = steps_of(triangle)
  Walk { analysis: Analysis(triangle, Choices {}), steps, position: 0, reached: 0 }
}

pub fn Walk.step(self) -> Step { @steps[@position] }

// For each claim year, the last age that has a recorded or a projected figure so far.
pub fn Walk.filled_ages(self) -> List<Int> {
  claim result.size == @analysis.triangle.years.size

  // A missing cell has a figure just when its step has been reached.
  claim every at, step in @steps {
    if step is :cell(year, age) { (age <= result[year]) == (at <= @reached) }
  }

  // The reserve is never given for a triangle that still has a hole in it.
  claim if @step() == :reserve {
    every age in result { age == @analysis.triangle.ages.size - 1 }
  }

  var ages = @analysis.triangle.years.map(year => Int(year.latest_age()))
  for step in @steps[..@reached + 1] {
    invariant every year, row in @analysis.triangle.years {
      row.earlier.size <= ages[year] < @analysis.triangle.ages.size
    }

    if step is :cell(year, age) { ages[year] = age }
  }

  ages
}

// The furthest that the member can go without making a choice.
pub fn Walk.limit(self) -> Int {
  // Nothing else holds the member back from the reserve, or from the factor that they're asked for.
  claim if @analysis.outcome is :complete(_) { result == @steps.size - 1 }
  claim if @analysis.outcome is :needs_factor(age) { @steps[result] == :factor(age) }

  limit_of(@analysis, @steps.size)
}

fn limit_of(analysis: Analysis, step_count: Int) -> Int {
  match analysis.outcome {
    :complete(_) => step_count - 1
    :needs_factor(age) => age + 1
    :too_large | :tail_too_large(_) | :cannot_estimate(_, _) => analysis.factors.size
  }
}

// Moves to a step, and empties every figure after it.
pub fn Walk.go_to(edit self, position: Int) {
  claim identical(@analysis, old @analysis)
  claim if 0 <= position <= old @limit() { @position == position and @reached == position }

  target = position.clamp(0, @limit())
  (@position, @reached) = (target, target)
}

// Moves to a step, and leaves any later figures filled in.
pub fn Walk.look_at(edit self, position: Int) {
  claim identical(@analysis, old @analysis) and @reached >= old @reached
  claim if 0 <= position <= old @limit() { @position == position }
  claim @reached == max(old @reached, @position)

  @position = position.clamp(0, @limit())
  @reached = max(@reached, @position)
}

pub fn Walk.set_included(edit self, exclusion: Exclusion, is_included: Bool) {
  require exclusion.fits(@analysis.triangle)
  spec before = old @analysis.choices
  claim identical(@analysis.triangle, old @analysis.triangle)
  claim @analysis.choices.exclusions.has(exclusion) != is_included
  claim every other: Exclusion {
    other == exclusion or @analysis.choices.exclusions.has(other) == before.exclusions.has(other)
  }

  // The exclusions stay in the order that they were made.
  claim @analysis.choices.exclusions
    == if is_included {
      before.exclusions.filter(other => other != exclusion)
    } else if before.exclusions.has(exclusion) {
      before.exclusions
    } else {
      before.exclusions + [exclusion]
    }

  // The only chosen value that's lost is this factor's, and only when it has data again.
  claim every age: Int {
    is_forgotten = is_included and age == exclusion.age and @analysis.factors[age] is :measured(_)
    @analysis.choices.assumed.get(age) == if is_forgotten { none } else { before.assumed.get(age) }
  }

  claim identical(@analysis.choices.loss_ratios, before.loss_ratios)
  claim @analysis.choices.tail == before.tail
  claim @has_kept_place(old self)

  if is_included { @include(exclusion) } else { @exclude(exclusion) }
}

fn Walk.exclude(edit self, exclusion: Exclusion) {
  proved require exclusion.fits(@analysis.triangle)
  claim identical(@analysis.triangle, old @analysis.triangle)
  claim every other: Exclusion {
    @analysis.choices.exclusions.has(other)
      == (other == exclusion or old @analysis.choices.exclusions.has(other))
  }

  var choices = @analysis.choices
  if not choices.exclusions.has(exclusion) { choices.exclusions.push(exclusion) }
  @revise(choices)
}

fn Walk.include(edit self, exclusion: Exclusion) {
  claim identical(@analysis.triangle, old @analysis.triangle)
  claim every other: Exclusion {
    @analysis.choices.exclusions.has(other)
      == (other != exclusion and old @analysis.choices.exclusions.has(other))
  }

  var choices = @analysis.choices
  choices.exclusions.retain(other => other != exclusion)

  // A choice is forgotten once there's data again, so that it can't come back later unasked.
  if factors.derive(@analysis.triangle, choices, exclusion.age) is :measured(_) {
    choices.assumed.retain((age, _) => age != exclusion.age)
  }

  prove every age in 0..@analysis.factors.size {
    if age != exclusion.age and choices.assumed.has(age) {
      factors.usable_total(@analysis.triangle, choices, age, age) <= 0
    }
  } by {
    factors.other_ages_have_no_say(@analysis.triangle, @analysis.choices, choices, age)
  }

  @revise(choices)
}

// Chooses a value for a factor that has no usable data, or with none, takes that choice back.
pub fn Walk.assume(edit self, age: Int, value: Assumed?) {
  require 0 <= age < @analysis.factors.size
  spec before = old @analysis.choices
  claim identical(@analysis.triangle, old @analysis.triangle)
  claim @analysis.choices.exclusions == before.exclusions
  claim identical(@analysis.choices.loss_ratios, before.loss_ratios)
  claim @analysis.choices.tail == before.tail
  claim every other: Int {
    other == age or @analysis.choices.assumed.get(other) == before.assumed.get(other)
  }

  // A choice never overrides the records. Otherwise it's recorded as given, and is what's used.
  claim if old @analysis.factors[age] is :measured(_) {
    identical(self, old self)
  } else {
    @analysis.choices.assumed.get(age) == value
      and @analysis.factors[age] == if value is some(chosen) { :chosen(chosen) } else { :missing }
  }

  claim @has_kept_place(old self)

  if @analysis.factors[age] is :measured(_) { return }
  var choices = @analysis.choices
  choices.assumed.retain((other, _) => other != age)
  if value is some(assumed) { choices.assumed[age] = assumed }
  @revise(choices)
}

// Estimates a year from its premium at this loss ratio, or with none, by the chain ladder again.
pub fn Walk.estimate(edit self, year: Int, ratio: LossRatio?) {
  require can_estimate(@analysis.triangle, year)
  spec before = old @analysis.choices
  claim identical(@analysis.triangle, old @analysis.triangle)
  claim identical(@analysis.choices, Choices {
    ..before,
    loss_ratios: @analysis.choices.loss_ratios,
  })

  claim every other: Int {
    @analysis.choices.loss_ratios.get(other)
      == if other == year { ratio } else { before.loss_ratios.get(other) }
  }

  claim @has_kept_place(old self)

  var choices = @analysis.choices
  choices.loss_ratios.retain((other, _) => other != year)
  if ratio is some(chosen) { choices.loss_ratios[year] = chosen }
  @revise(choices)
}

// Adds or changes the tail, or with none, undoes it.
pub fn Walk.set_tail(edit self, tail: Tail?) {
  claim identical(@analysis.triangle, old @analysis.triangle)
  claim identical(@analysis.choices, Choices { ..old @analysis.choices, tail })
  claim @has_kept_place(old self)

  @revise(Choices { ..@analysis.choices, tail })
}

// A decision leaves the member where they were, unless that's now past the limit.
spec fn Walk.has_kept_place(self, before: Walk) -> Bool {
  @position == min(before.position, @limit()) and @reached == min(before.reached, @limit())
}

// If the new choices leave a factor without data, the walk falls back to that factor.
fn Walk.revise(edit self, take choices: Choices) {
  proved require could_be_made(choices, @analysis.triangle)

  analysis = Analysis(@analysis.triangle, choices)
  @reached = min(@reached, limit_of(analysis, @steps.size))
  @position = min(@position, @reached)
  @analysis = analysis
}
