// One member's work on one triangle, and the form in which the browser keeps it.
import json { Json }
import ./analysis
import ./carryover
import ./choices { Choices, Exclusion, can_estimate }
import ./factors
import ./money { Money }
import ./reading
import ./reserve { reserve_of }
import ./rounding { Unit }
import ./sources { Source }
import ./walk { Walk, could_be_made }

part older_saves

// The titles and the warnings are the preview's, and are kept for those who never saw that.
pub data Session {
  source: Source,
  money: Money,
  titles: List<Text>,
  warnings: List<Text>,
  walk: Walk,
  unit: Unit,
}

// It's true of a session as it opens, and stays so, since no move of a walk changes its triangle.
spec fn Session.is_as_pasted(self) -> Bool {
  reading.read(@source.text, @source.layout) returns found
    and found.triangle == @walk.analysis.triangle
    and found.money == @money
    and found.titles == @titles
    and found.warnings == @warnings
}

// No figure is saved. They're all worked out again from the pasted text and the choices.
pub data Saved {
  source: Source,
  choices: Choices = Choices {},
  position: Int = 0,
  reached: Int = 0,
  unit: Unit = 1,

  // These are false in saves from before each rule, which older_saves.stet brings up to date.
  knows_titles: Bool = false,
  knows_premiums: Bool = false,
  knows_headings: Bool = false,
}

pub Saved is Json

pub fn Saved.new(take source: Source) -> Saved {
  Saved { source, knows_titles: true, knows_premiums: true, knows_headings: true }
}

pub fn Session.saved(self) -> Saved {
  Saved {
    source: @source,
    choices: @walk.analysis.choices,
    position: @walk.position,
    reached: @walk.reached,
    unit: @unit,
    knows_titles: true,
    knows_premiums: true,
    knows_headings: true,
  }
}

pub fn Saved.resume(self) -> Session? {
  claim if result is some(opened) {
    opened.is_as_pasted()
      and opened.source.text
        == if @is_older_example() { sources.examples[0].text } else { @source.text }
  }

  claim if result is some(opened) and @knows_titles and @knows_premiums and @knows_headings {
    if could_be_made(@choices, opened.walk.analysis.triangle) {
      opened.walk.analysis.choices == @choices
    }
  }

  @up_to_date().replayed()
}

// The kept decisions are made again, as a save's are. The steps and the rounding start afresh.
pub fn Session.corrected(self, source: Source) -> Session? {
  claim (result is not none) == (reading.read(source.text, source.layout) succeeds)
  claim if result is some(work) {
    work.is_as_pasted()
      and work.source == source
      and work.walk.analysis.choices == carryover.kept(@walk, work.walk.analysis.triangle)
      and (work.walk.reached, work.unit) == (0, 1)
  }

  found = reading.read(source.text, source.layout) catch _ { return none }
  Saved { ..Saved(source), choices: carryover.kept(@walk, found.triangle) }.replayed()
}

// What the preview showed is what opens, with no decision made for the member.
pub proof fn a_paste_opens_as_previewed(source: Source) {
  claim if reading.read(source.text, source.layout) returns previewed
      and Saved(source).resume() returns opened {
    opened is some(work)
      and work.walk.analysis.triangle == previewed.triangle
      and (work.titles, work.warnings) == (previewed.titles, previewed.warnings)
      and work.walk.analysis.choices == Choices {}
  }

  if Saved(source).resume() returns some(work) {
    prove could_be_made(Choices {}, work.walk.analysis.triangle)
  }
}

pub proof fn saved_work_comes_back(work: Session) {
  require work.is_as_pasted()

  spec before = work.walk
  claim if work.saved().resume() returns opened {
    opened is some(back)
      and (back.source, back.money, back.unit) == (work.source, work.money, work.unit)
      and (back.titles, back.warnings) == (work.titles, work.warnings)
      and back.walk.analysis.triangle == before.analysis.triangle
      and back.walk.analysis.choices == before.analysis.choices
      and (back.walk.position, back.walk.reached) == (before.position, before.reached)
      and reserve_of(back.walk.analysis, back.unit) == reserve_of(before.analysis, work.unit)
  }

  if work.saved().resume() returns some(back) {
    after = back.walk.analysis
    prove after.choices == before.analysis.choices
    prove every age in 0..after.factors.size {
      after.factors[age] == before.analysis.factors[age]
    } by {
      factors.other_ages_have_no_say(after.triangle, after.choices, before.analysis.choices, age)
    }

    analysis.factors_settle_the_outcome(after, before.analysis)
    reserve.factors_settle_the_reserve(after, before.analysis, work.unit)
  }
}

// The browser keeps it as JSON.
pub proof fn json_loses_nothing(saved: Saved) {
  claim json.try_decode<Saved>(json.encode(saved)) == saved
}

// What's saved may have been edited, so the choices are made again, and any that don't fit dropped.
fn Saved.replayed(self) -> Session? {
  claim (result is not none) == (reading.read(@source.text, @source.layout) succeeds)
  claim if result is some(back) {
    back.is_as_pasted() and back.source == @source and back.unit == @unit
  }

  claim if result is some(back) and could_be_made(@choices, back.walk.analysis.triangle) {
    back.walk.analysis.choices == @choices
  }

  claim if result is some(back) and 0 <= @position <= @reached <= back.walk.limit() {
    back.walk.position == @position and back.walk.reached == @reached
  }

  found = reading.read(@source.text, @source.layout) catch _ { return none }
  var resumed = Walk(found.triangle)
  spec is_sound = could_be_made(@choices, found.triangle)
  for at, exclusion in @choices.exclusions {
    invariant identical(resumed.analysis.triangle, found.triangle)
    invariant resumed.analysis.choices.loss_ratios.is_empty()
    invariant if is_sound {
      resumed.analysis.choices.exclusions == @choices.exclusions[..at]
    }

    if exclusion.fits(found.triangle) { resumed.set_included(exclusion, false) }
  }

  for age, value in @choices.assumed {
    invariant identical(resumed.analysis.triangle, found.triangle)
    invariant resumed.analysis.choices.loss_ratios.is_empty()
    invariant if is_sound { resumed.analysis.choices.exclusions == @choices.exclusions }
    invariant if is_sound {
      every done: Int {
        resumed.analysis.choices.assumed.get(done)
          == if _rest.has(done) { none } else { @choices.assumed.get(done) }
      }
    }

    prove if is_sound { resumed.analysis.factors[age] is not :measured(_) }

    if 0 <= age < found.triangle.factor_count() { resumed.assume(age, value) }
  }

  for year, ratio in @choices.loss_ratios {
    invariant identical(resumed.analysis.triangle, found.triangle)
    invariant if is_sound {
      resumed.analysis.choices.exclusions == @choices.exclusions
        and resumed.analysis.choices.assumed == @choices.assumed
    }

    invariant if is_sound {
      every done: Int {
        resumed.analysis.choices.loss_ratios.get(done)
          == if _rest.has(done) { none } else { @choices.loss_ratios.get(done) }
      }
    }

    if can_estimate(found.triangle, year) { resumed.estimate(year, ratio) }
  }

  resumed.set_tail(@choices.tail)
  resumed.go_to(@reached)
  resumed.look_at(@position)
  Session {
    source: @source,
    money: found.money,
    titles: found.titles,
    warnings: found.warnings,
    walk: resumed,
    unit: @unit,
  }
}

// Whether there's anything in it that the member would be sorry to lose.
pub fn Session.has_work(self) -> Bool { not @source.is_example() or @has_decisions() }

pub fn Session.has_decisions(self) -> Bool { @walk.analysis.choices != Choices {} }
