// One member's work on one triangle, and the form in which the browser keeps it.
import json { Json }
import ./choices { Choices, Exclusion }
import ./factors
import ./money { Money }
import ./reading
import ./rounding { Unit }
import ./sources { Source }
import ./triangle { Triangle }
import ./walk { Walk }

pub data Session { source: Source, money: Money, walk: Walk, unit: Unit }

// No figure is saved. They're all worked out again from the pasted text and the choices.
pub data Saved {
  source: Source,
  choices: Choices = Choices {},
  position: Int = 0,
  reached: Int = 0,
  unit: Unit = 1,
}

pub Saved is Json

pub fn Session.saved(self) -> Saved {
  Saved {
    source: @source,
    choices: @walk.analysis.choices,
    position: @walk.position,
    reached: @walk.reached,
    unit: @unit,
  }
}

// What's saved may have been edited, so the choices are made again, and any that don't fit dropped.
pub fn Saved.resume(self) -> Session? {
  found = reading.read(@source.text, @source.layout) catch _ { return none }
  var resumed = Walk(found.triangle)
  for exclusion in @choices.exclusions {
    if fits(exclusion, found.triangle) { resumed.set_included(exclusion, false) }
  }

  for age, value in @choices.assumed {
    if 0 <= age < found.triangle.factor_count() { resumed.assume(age, value) }
  }

  resumed.go_to(@reached)
  resumed.look_at(@position)
  Session { source: @source, money: found.money, walk: resumed, unit: @unit }
}

fn fits(exclusion: Exclusion, triangle: Triangle) -> Bool {
  0 <= exclusion.age < triangle.factor_count()
    and factors.observed_pairs(triangle, exclusion.age).any(pair => pair.year == exclusion.year)
}

// Whether there's anything in it that the member would be sorry to lose.
pub fn Session.has_work(self) -> Bool {
  not @source.is_example() or @walk.analysis.choices != Choices {}
}
