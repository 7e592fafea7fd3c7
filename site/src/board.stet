// The page's state: the triangle that's open, and how far the member has walked through it.
import ./choices { Assumed, Exclusion }
import ./money { Money }
import ./reading
import ./reserve { Reserve }
import ./rounding { Unit }
import ./sources { Source }
import ./walk { Step, Walk }

const time_per_step = 900ms

data Session { source: Source, money: Money, walk: Walk, unit: Unit = 1 }

var session = first_session()
pub var is_playing = false

pub live source = @session.source
pub live style = @session.money
pub live analysis = @session.walk.analysis
pub live triangle = @analysis.triangle
pub live steps = @session.walk.steps
pub live step = @session.walk.step()
pub live position = @session.walk.position
pub live reached = @session.walk.reached
pub live can_advance = @position < @session.walk.limit()
pub live unit = @session.unit
pub live rounded = reserve.reserve_of(@analysis, @unit)

// For each claim year, the last age that has a figure so far.
pub live filled_to = @session.walk.filled_ages()

// Each year's reserve, once its row is complete.
pub live finished_reserves: List<Int?> = List.filled_by(@filled_to.size, year => {
  if @filled_to[year] < @triangle.factor_count() { none } else { (try @rounded).by_year.get(year) }
})

pub live is_finished = @finished_reserves.all(it => it is not none)

fn start(from: Source) -> Session {
  found = reading.read(from.text, from.layout)
  Session { source: from, money: found.money, walk: Walk(found.triangle) }
}

fn first_session() -> Session {
  start(sources.examples[0]) catch _ { panic("the first example can be read") }
}

// Whatever the member does stops the playing, so that the page holds still for them.
fn change(make_change: fn(edit Walk)) {
  @is_playing = false
  make_change(edit @session.walk)
}

pub fn open(from: Source) {
  @session = start(from) catch _ { panic("a source is checked before it's opened") }
  @is_playing = false
}

pub fn next() { change(it => it.look_at(it.position + 1)) }

pub fn back() { change(it => it.go_to(it.position - 1)) }

pub fn go_to(target: Int) { change(it => it.go_to(target)) }

pub fn look_at(target: Step) {
  change(it => it.look_at(it.steps.find(target) else panic("only real steps are drawn")))
}

pub fn set_included(exclusion: Exclusion, is_included: Bool) {
  change(it => it.set_included(exclusion, is_included))
}

pub fn assume(age: Int, value: Assumed?) { change(it => it.assume(age, value)) }

// The reserve that `set_included` would lead to.
pub fn reserve_if(exclusion: Exclusion, is_included: Bool) -> Reserve? {
  var trial = copy @session.walk
  trial.set_included(exclusion, is_included)
  reserve.reserve_of(trial.analysis, @unit)
}

pub fn round_to(chosen: Unit) { @session.unit = chosen }

pub fn toggle_playing() { @is_playing = not @is_playing and @can_advance }

task play {
  run while @is_playing

  loop {
    @session.walk.go_to(@position + 1)
    if not @can_advance { break }
    await sleep(time_per_step)
  }

  @is_playing = false
}
