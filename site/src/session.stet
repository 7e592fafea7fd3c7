// One member's work on one triangle, and the form in which the browser keeps it.
import json { Json }
import ./choices { Choices }
import ./layout
import ./money { Money }
import ./reading
import ./rounding { Unit }
import ./sources { Source }
import ./walk { Walk }

pub data Session { source: Source, money: Money, walk: Walk, unit: Unit }

// No figure is saved. They're all worked out again from the pasted text and the choices.
pub data Saved {
  source: Source,
  choices: Choices = Choices {},
  position: Int = 0,
  reached: Int = 0,
  unit: Unit = 1,

  // It's false in older saves, whose layout and exclusions count a title as the row of ages.
  knows_titles: Bool = false,
}

pub Saved is Json

pub fn Saved.new(take source: Source) -> Saved { Saved { source, knows_titles: true } }

pub fn Session.saved(self) -> Saved {
  Saved {
    source: @source,
    choices: @walk.analysis.choices,
    position: @walk.position,
    reached: @walk.reached,
    unit: @unit,
    knows_titles: true,
  }
}

// What's saved may have been edited, so the choices are made again, and any that don't fit dropped.
pub fn Saved.resume(self) -> Session? {
  if not @knows_titles { return @upgraded().resume() }
  found = reading.read(@source.text, @source.layout) catch _ { return none }
  var resumed = Walk(found.triangle)
  for exclusion in @choices.exclusions {
    if exclusion.fits(found.triangle) { resumed.set_included(exclusion, false) }
  }

  for age, value in @choices.assumed {
    if 0 <= age < found.triangle.factor_count() { resumed.assume(age, value) }
  }

  resumed.go_to(@reached)
  resumed.look_at(@position)
  Session { source: @source, money: found.money, walk: resumed, unit: @unit }
}

// Nobody was asked about the row under an older save's title, so that's guessed now. If it's the
// ages, each claim year moves up a place. Ages that don't fit stay a row, so that the work opens.
fn Saved.upgraded(self) -> Saved {
  var saved = Saved { ..self, knows_titles: true }
  sheet = layout.split_cells(@source.text)
  if sheet.titles.is_empty() { return saved }
  saved.source.layout.has_header = false
  if not layout.guess(sheet.rows).has_header { return saved }
  _ = reading.read(@source.text, @source.layout) catch _ { return saved }

  saved.source.layout.has_header = true
  saved.choices.exclusions.retain(exclusion => exclusion.year > 0)
  for edit exclusion in saved.choices.exclusions { exclusion.year -= 1 }
  saved
}

// Whether there's anything in it that the member would be sorry to lose.
pub fn Session.has_work(self) -> Bool {
  not @source.is_example() or @walk.analysis.choices != Choices {}
}
