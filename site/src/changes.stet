// What the member's decisions did to the reserve, one decision at a time.
//
// The starting point is the chain ladder with every year included, no tail, and no growth where the
// records give no factor. Each decision is then measured on top of those before it, so the effects
// add up to the whole change.
import ./analysis { Analysis }
import ./choices { Choices, Exclusion, Tail }
import ./difference { Difference, is_true_to }
import ./factors { Factor }
import ./reserve { Reserve, reserve_of }
import ./rounding { Unit }

pub type Decision = chose(age: Int) | added_tail(Tail) | left_out(Exclusion) | estimated(year: Int)

// `before` and `after` are the factor that the decision was about. A tail or an estimate has none.
pub data Change { decision: Decision, before: Factor?, after: Factor?, effect: Difference }

pub data Breakdown { start: Reserve, changes: List<Change> }

// The reserve at the start, and then after each decision.
pub fn Breakdown.running_totals(self) -> List<Int> {
  List.filled_by(
    @changes.size + 1,
    count => @start.total + @changes[..count].sum(it => it.effect.amount()),
  )
}

fn Decision.factor_in(self, analysis: Analysis) -> Factor? {
  match self {
    :chose(age) => analysis.factors.get(age)
    :left_out(exclusion) => analysis.factors.get(exclusion.age)
    :added_tail(_) | :estimated(_) => none
  }
}

spec fn Change.tells(self, before: Analysis, after: Analysis, unit: Unit) -> Bool {
  @decision.factor_in(before) == @before
    and @decision.factor_in(after) == @after
    and reserve_of(before, unit) is some(was)
    and reserve_of(after, unit) is some(now)
    and is_true_to(@effect, now.total - was.total, now.unrounded.sum() - was.unrounded.sum())
}

// Returns none if there's no reserve, or if one along the way is too large to work out.
pub fn breakdown_of(analysis: Analysis, unit: Unit) -> Breakdown? {
  claim if result is some(breakdown) {
    reserve_of(analysis, unit) is some(now)
      and breakdown.start.total + breakdown.changes.sum(change => change.effect.amount())
        == now.total
  }

  // It starts where the Change column does, and has a true line for each decision.
  spec made = decisions_in(analysis)
  claim if result is some(breakdown) {
    starting_reserve(analysis, unit) == breakdown.start
      and breakdown.changes.map(change => change.decision) == made
      and every i, change in breakdown.changes {
        change.tells(stage(analysis, made, i), stage(analysis, made, i + 1), unit)
      }
  }

  claim if result is none {
    any count in 0..=made.size { stage(analysis, made, count).outcome is not :complete(_) }
  }

  decisions = decisions_in(analysis)
  var before = stage(analysis, decisions, 0)
  start = try reserve_of(before, unit)
  var so_far = start
  var changes = List<Change>()
  for i, decision in decisions {
    invariant start.total + changes.sum(change => change.effect.amount()) == so_far.total
    invariant reserve_of(before, unit)?.total == so_far.total
    invariant i < decisions.size or identical(before, analysis)
    invariant identical(before, stage(analysis, decisions, i))
      and reserve_of(before, unit) == so_far
    invariant changes.size == i
      and every done, change in changes { change.decision == decisions[done] }
    invariant every done, change in changes {
      change.tells(stage(analysis, decisions, done), stage(analysis, decisions, done + 1), unit)
    }

    after = stage(analysis, decisions, i + 1)
    next = try reserve_of(after, unit)
    changes.push(Change {
      decision,
      before: decision.factor_in(before),
      after: decision.factor_in(after),
      effect: next.total_change_from(so_far),
    })

    so_far = next
    before = after
  }

  Breakdown { start, changes }
}

pub fn starting_reserve(analysis: Analysis, unit: Unit) -> Reserve? {
  claim if result is some(start) { start.by_year.size == analysis.triangle.years.size }
  claim result == reserve_of(starting_point(analysis), unit)

  reserve_of(starting_point(analysis), unit)
}

fn starting_point(analysis: Analysis) -> Analysis {
  claim identical(result.triangle, analysis.triangle) and result.choices.exclusions.is_empty()
  claim result.choices.loss_ratios.is_empty() and result.choices.tail is none
  claim every age, factor in result.factors {
    from_records = factors.derive(analysis.triangle, Choices {}, age)
    factor == if from_records is :missing { :chosen(1) } else { from_records }
  }

  stage(analysis, decisions_in(analysis), 0)
}

// No decision can hide its effect by moving the figure that it's measured from.
pub proof fn decisions_never_move_the_start(a: Analysis, b: Analysis, unit: Unit) {
  require a.triangle == b.triangle
  claim starting_reserve(a, unit) == starting_reserve(b, unit)

  reserve.factors_settle_the_reserve(starting_point(a), starting_point(b), unit)
}

// A factor that was chosen because its last usable year was left out is part of that exclusion.
fn decisions_in(analysis: Analysis) -> List<Decision> {
  claim every age: Int {
    result.has(:chose(age))
      == (0 <= age < analysis.factors.size
        and factors.derive(analysis.triangle, Choices {}, age) is :missing)
  }

  claim every exclusion: Exclusion {
    result.has(:left_out(exclusion)) == analysis.choices.exclusions.has(exclusion)
  }

  claim every year: Int {
    result.has(:estimated(year)) == analysis.choices.loss_ratios.has(year)
  }

  claim every tail: Tail {
    result.has(:added_tail(tail)) == (analysis.choices.tail == tail)
  }

  // It ends with the exclusions, in the order that they were made, and then the estimates.
  spec left_out = analysis.choices.exclusions
  spec estimated = analysis.choices.estimated_years()
  spec first = result.size - estimated.size - left_out.size
  claim first >= 0 and every i, exclusion in left_out { result[first + i] == :left_out(exclusion) }
  claim every i, year in estimated { result[first + left_out.size + i] == :estimated(year) }

  // The tail has one line, just before those and after the chosen values.
  claim if analysis.choices.tail is some(tail) {
    first >= 1
      and result[first - 1] == :added_tail(tail)
      and every i in 0..first - 1 { result[i] is :chose(_) }
  }

  var decisions = List<Decision>()
  for age in 0..analysis.factors.size {
    if factors.derive(analysis.triangle, Choices {}, age) is :missing {
      decisions.push(:chose(age))
    }
  }

  if analysis.choices.tail is some(tail) { decisions.push(:added_tail(tail)) }
  exclusions = analysis.choices.exclusions.map(exclusion => Decision.left_out(exclusion))
  estimates = analysis.choices.estimated_years().map(year => Decision.estimated(year))
  prove every it in decisions { it is :chose(_) | :added_tail(_) }
  prove every it in estimates { it is :estimated(_) }
  prove every it: Exclusion { exclusions.has(:left_out(it)) == left_out.has(it) }
  decisions + exclusions + estimates
}

// Whether `choices` is `all` with these decisions undone, and no others.
spec fn is_without(choices: Choices, all: Choices, undone: [Decision]) -> Bool {
  (every it: Exclusion {
    choices.exclusions.has(it) == (all.exclusions.has(it) and not undone.has(:left_out(it)))
  })
    and every age: Int {
      if undone.has(:chose(age)) {
        choices.assumed.get(age) == 1
      } else {
        choices.assumed.get(age) == all.assumed.get(age)
      }
    }
    and every year: Int {
      choices.loss_ratios.get(year)
        == if undone.has(:estimated(year)) { none } else { all.loss_ratios.get(year) }
    }
    and choices.tail == if undone.any(it => it is :added_tail(_)) { none } else { all.tail }
}

// The analysis as it would be with only the first `count` decisions made.
fn stage(analysis: Analysis, decisions: [Decision], count: Int) -> Analysis {
  require 0 <= count <= decisions.size
  claim if count == decisions.size { identical(result, analysis) }
  claim identical(result.triangle, analysis.triangle)
  claim is_without(result.choices, analysis.choices, decisions[count..])

  if count == decisions.size { return analysis }

  var choices = analysis.choices
  for decision in decisions[count..] {
    match decision {
      :chose(age) => choices.assumed[age] = 1
      :added_tail(_) => choices.tail = none
      :left_out(exclusion) => choices.exclusions.retain(other => other != exclusion)
      :estimated(year) => choices.loss_ratios.retain((other, _) => other != year)
    }
  }

  Analysis(analysis.triangle, choices)
}
