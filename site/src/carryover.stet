// Carries a member's decisions over to a corrected triangle. A row or a column may have moved, so
// each decision follows its year's name and its ages' headings.
import ./changes { Decision }
import ./choices { Assumed, Choices, Exclusion, LossRatio, can_estimate }
import ./factors
import ./triangle { Triangle }
import ./walk { Walk, could_be_made }

// The decision is in the earlier triangle's positions.
pub data Fate { decision: Decision, is_kept: Bool }

// The same decisions, in the positions of `to`, without any that no longer apply.
pub fn kept(before: Walk, to: Triangle) -> Choices {
  spec made = before.analysis.choices
  spec from = before.analysis.triangle
  claim could_be_made(result, to)
  claim result.exclusions == made.exclusions.filter_map(it => moved(it, from, to))

  // No year is left out, and no value used, anywhere that the member didn't ask for it.
  claim every now in result.exclusions {
    any was in made.exclusions { is_same_exclusion(from, was, to, now) }
  }

  claim every now, value in result.assumed {
    any was in 0..from.factor_count() {
      made.assumed.get(was) == value
        and is_same_factor(from, was, to, now)
        and factor_in(to, from, was) == now
    }
  }

  // A value is kept just if its factor still has no usable data.
  claim every was, value in made.assumed {
    if factor_in(to, from, was) is some(now) {
      result.assumed.get(now)
        == if factors.usable_total(to, result, now, now) <= 0 { value } else { none }
    }
  }

  // A loss ratio is only ever used for the year of the same name.
  claim every now, ratio in result.loss_ratios {
    any was in 0..from.years.size {
      made.loss_ratios.get(was) == ratio
        and is_same_year(from, was, to, now)
        and estimated_in(to, from, was) == now
    }
  }

  claim every was, ratio in made.loss_ratios {
    if estimated_in(to, from, was) is some(now) { result.loss_ratios.get(now) == ratio }
  }

  // The tail is kept just if the last age has the same heading.
  claim result.tail == if from.ages.last() == to.ages.last() { made.tail } else { none }

  earlier = before.analysis
  exclusions = earlier.choices.exclusions.filter_map(it => moved(it, earlier.triangle, to))
  left_out = Choices { exclusions }
  prove could_be_made(left_out, to)
  Choices {
    exclusions: copy left_out.exclusions,
    assumed: kept_values(earlier.choices.assumed, earlier.triangle, to, left_out),
    loss_ratios: kept_ratios(earlier.choices.loss_ratios, earlier.triangle, to),
    tail: if ends_alike(earlier.triangle, to) { earlier.choices.tail } else { none },
  }
}

fn kept_values(
  made: Map<Int, Assumed>,
  from: Triangle,
  to: Triangle,
  left_out: Choices,
) -> Map<Int, Assumed> {
  proved require left_out.assumed.is_empty()
    and every was, _ in made { 0 <= was < from.factor_count() }
  claim every now, value in result {
    0 <= now < to.factor_count()
      and factors.usable_total(to, left_out, now, now) <= 0
      and any was in 0..from.factor_count() {
        made.get(was) == value
          and is_same_factor(from, was, to, now)
          and factor_in(to, from, was) == now
      }
  }

  claim every was, value in made {
    if factor_in(to, from, was) is some(now) {
      0 <= now < to.factor_count()
        and result.get(now)
          == if factors.usable_total(to, left_out, now, now) <= 0 { value } else { none }
    }
  }

  var values = Map<Int, Assumed>()
  for was, value in made {
    now = factor_in(to, from, was) else continue
    if factors.derive(to, left_out, now) is :missing { values[now] = value }
  }

  values
}

fn kept_ratios(made: Map<Int, LossRatio>, from: Triangle, to: Triangle) -> Map<Int, LossRatio> {
  proved require every was, _ in made { 0 <= was < from.years.size }
  claim every now, ratio in result {
    can_estimate(to, now) and any was in 0..from.years.size {
      made.get(was) == ratio
        and is_same_year(from, was, to, now)
        and estimated_in(to, from, was) == now
    }
  }

  claim every was, ratio in made {
    if estimated_in(to, from, was) is some(now) { result.get(now) == ratio }
  }

  var ratios = Map<Int, LossRatio>()
  for was, ratio in made {
    if estimated_in(to, from, was) is some(now) { ratios[now] = ratio }
  }

  ratios
}

// What `kept` does with each exclusion, each chosen value, the tail, and then each estimate.
pub fn fates(before: Walk, to: Triangle) -> List<Fate> {
  spec made = before.analysis.choices
  spec from = before.analysis.triangle
  spec after = kept(before, to)

  // No decision is lost without being named as dropped.
  claim every was in made.exclusions {
    result.has(Fate { decision: :left_out(was), is_kept: false })
      or any now in after.exclusions { is_same_exclusion(from, was, to, now) }
  }

  claim every was, value in made.assumed {
    result.has(Fate { decision: :chose(was), is_kept: false }) or any now in 0..to.factor_count() {
      after.assumed.get(now) == value and is_same_factor(from, was, to, now)
    }
  }

  claim every was, ratio in made.loss_ratios {
    result.has(Fate { decision: :estimated(was), is_kept: false }) or any now in 0..to.years.size {
      after.loss_ratios.get(now) == ratio and is_same_year(from, was, to, now)
    }
  }

  claim if made.tail is some(tail) {
    result.has(Fate { decision: :added_tail(tail), is_kept: after.tail == tail })
  }

  earlier = before.analysis
  assumed = kept(before, to).assumed
  exclusions = earlier.choices.exclusions.map(it => Fate {
    decision: :left_out(it),
    is_kept: moved(it, earlier.triangle, to) is not none,
  })

  values = earlier.choices.assumed.keys().map(was => Fate {
    decision: :chose(was),
    is_kept: factor_in(to, earlier.triangle, was) is some(now) and assumed.has(now),
  })

  var tails = List<Fate>()
  if earlier.choices.tail is some(tail) {
    tails.push(Fate { decision: :added_tail(tail), is_kept: ends_alike(earlier.triangle, to) })
  }

  estimates = earlier.choices.estimated_years().map(was => Fate {
    decision: :estimated(was),
    is_kept: estimated_in(to, earlier.triangle, was) is not none,
  })

  exclusions + values + tails + estimates
}

// A new name for the triangle costs the member nothing.
pub proof fn the_same_triangle_keeps_everything(before: Walk) {
  spec made = before.analysis.choices
  spec same = before.analysis.triangle
  claim kept(before, same) == made

  prove every was in made.exclusions { moved(was, same, same) == was }
  prove every was, _ in made.loss_ratios { estimated_in(same, same, was) == was }
}

spec fn is_same_year(from: Triangle, was: Int, to: Triangle, now: Int) -> Bool {
  0 <= was < from.years.size
    and 0 <= now < to.years.size
    and from.years[was].name == to.years[now].name
}

spec fn is_same_factor(from: Triangle, was: Int, to: Triangle, now: Int) -> Bool {
  0 <= was < from.factor_count()
    and 0 <= now < to.factor_count()
    and from.ages[was] == to.ages[now]
    and from.ages[was + 1] == to.ages[now + 1]
}

spec fn is_same_exclusion(from: Triangle, was: Exclusion, to: Triangle, now: Exclusion) -> Bool {
  was.fits(from)
    and now.fits(to)
    and from.years[was.year].name == to.years[now.year].name
    and is_same_factor(from, was.age, to, now.age)
}

fn moved(was: Exclusion, from: Triangle, to: Triangle) -> Exclusion? {
  year = try place_in(names(to), names(from), was.year)
  now = Exclusion { year, age: try factor_in(to, from, was.age) }
  if now.fits(to) { now } else { none }
}

fn estimated_in(to: Triangle, from: Triangle, year: Int) -> Int? {
  now = try place_in(names(to), names(from), year)
  if can_estimate(to, now) { now } else { none }
}

fn factor_in(to: Triangle, from: Triangle, age: Int) -> Int? {
  place_in(headings(to), headings(from), age)
}

fn ends_alike(from: Triangle, to: Triangle) -> Bool {
  from.ages[from.factor_count()] == to.ages[to.factor_count()]
}

fn names(triangle: Triangle) -> List<Text> { triangle.years.map(year => year.name) }

fn headings(triangle: Triangle) -> List<(Text, Text)> {
  List.filled_by(triangle.factor_count(), age => (triangle.ages[age], triangle.ages[age + 1]))
}

// A label that comes twice could mean either place, so it's only followed if nothing has moved.
fn place_in<T: Equal>(to: [T], from: [T], at: Int) -> Int? {
  require 0 <= at < from.size

  // A label that comes once on each side is always followed.
  claim every place in 0..to.size {
    is_alone = (every other in 0..from.size { other == at or from[other] != from[at] })
      and every other in 0..to.size { (to[other] == from[at]) == (other == place) }
    if is_alone { result == place }
  }

  if from == to { return at }
  label = from[at]
  if comes_twice(label, from) or comes_twice(label, to) { none } else { to.find(label) }
}

fn comes_twice<T: Equal>(label: T, labels: [T]) -> Bool {
  labels.find(label) != labels.find_last_where(it => it == label)
}
