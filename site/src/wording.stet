// Names and figures that several views have to write in the same way.
import decimal
import ./analysis { Analysis }
import ./changes { Breakdown, Change, Decision }
import ./choices { Assumed, Choices, LossRatio, Tail }
import ./factors { Factor, Ratio }
import ./triangle { Triangle }

// A bare number needs the word before it, and a heading such as "24 months" doesn't.
pub fn age_name(triangle: Triangle, age: Int) -> Text {
  heading = triangle.ages[age]
  if heading.to_int() is none { heading } else { "age {heading}" }
}

pub fn last_age(triangle: Triangle) -> Text { age_name(triangle, triangle.factor_count()) }

pub fn factor_name(triangle: Triangle, age: Int) -> Text {
  "{age_name(triangle, age)} to {triangle.ages[age + 1]}"
}

pub fn times(ratio: Ratio) -> Text {
  rounded = i128(ratio.later).mul_div(10_000, ratio.earlier, :half_up)
    else panic("an Int times 10,000 fits in an i128")
  "×{decimal.text(rounded, 4)}"
}

pub fn factor_value(factor: Factor) -> Text {
  if factor.ratio() is some(ratio) { times(ratio) } else { "no data" }
}

pub fn growth_in_words(value: Assumed) -> Text {
  if value == 1 { return "no growth" }
  percent = F64((value.units - 10_000).abs()) / 100.0
  if value > 1 { "growth of {percent}%" } else { "a fall of {percent}%" }
}

pub fn decision_title(triangle: Triangle, decision: Decision) -> Text {
  match decision {
    :chose(age) => "Chose a factor for {factor_name(triangle, age)}"
    :added_tail(tail) => "Added {tail_name(tail)} after {last_age(triangle)}"
    :left_out(it) => "Left {triangle.years[it.year].name} out of {factor_name(triangle, it.age)}"
    :estimated(year) => "Estimated {triangle.years[year].name} from premium"
  }
}

pub fn loss_ratio(ratio: LossRatio) -> Text { "{ratio.text()}%" }

pub fn tail_percent(tail: Tail) -> Text { "{tail.text().replace(".0", "")}%" }

pub fn tail_name(tail: Tail) -> Text { "a tail of {tail_percent(tail)}" }

pub fn tail_note(analysis: Analysis) -> Text? {
  tail = try analysis.choices.tail
  "The reserve includes {tail_name(tail)} for payments after {last_age(analysis.triangle)}."
}

// It's a bare number, so that a spreadsheet can work with it.
pub fn percent_for_download(part: i128, whole: i128) -> Text {
  tenths = part.mul_div(1000, whole, :half_up) else panic("it's a share of an amount above 0")
  decimal.text(tenths, 1)
}

pub fn percent_for_page(part: i128, whole: i128) -> Text {
  "{percent_for_download(part, whole).replace("-", "−")}%"
}

// What a decision did to its factor, or the tail's factor or the loss ratio that it set.
pub fn decision_detail(made: Choices, change: Change) -> Text {
  if change.decision is :added_tail(tail) {
    return "A further growth of {times(factors.tail_ratio(tail))}"
  }

  if change.decision is :estimated(year) {
    return "At an expected loss ratio of {loss_ratio(made.loss_ratios[year])}"
  }

  (some(before), some(after)) = (change.before, change.after) else panic("it's about a factor")
  cause = if after is :chosen(_) { ", by your choice" } else { "" }
  "{factor_value(before)} became {factor_value(after)}{cause}"
}

pub fn start_proviso(breakdown: Breakdown) -> Text? {
  if not breakdown.changes.any(change => change.decision is :chose(_)) { return none }
  "and no growth where there's no data"
}

// No factor can make anything of zero, so such a year would otherwise look settled.
pub fn unpaid_warning(analysis: Analysis) -> Text? {
  var unpaid = List<Text>()
  for year, row in analysis.triangle.years {
    if analysis.choices.loss_ratios.has(year) { continue }
    is_open = row.latest_age() < analysis.factors.size or analysis.choices.tail is not none
    if row.latest == 0 and is_open { unpaid.push(row.name) }
  }

  if unpaid.is_empty() { return none }
  names = unpaid.join(", ")
  "Nothing has been paid for {names}, so this method sets nothing aside there. Any open claims need their own estimate."
}
