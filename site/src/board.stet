// The page's state: the triangle that's open, and how far the member has walked through it.
import json { Json }
import storage
import widgets/toasts
import ./board_paper
import ./carryover { Fate }
import ./choices { Assumed, Exclusion, LossRatio, Tail }
import ./reserve { Reserve }
import ./rounding { Unit }
import ./session { Saved, Session }
import ./sources { Source }
import ./statement { Line }
import ./triangle { Triangle }
import ./walk { Step, Walk }

const time_per_step = 900ms
const first_visit = Saved(sources.examples[0])

live store = storage.slot("claims-triangle", first_visit, on.outside_change: follow_other_tab())

// Pastes that an older version saved and today's rules refuse. They're kept apart from the open
// work, so that saving that can't erase them.
data Shelf { pastes: List<Source> = [] }
Shelf is Json

live shelf = storage.slot("claims-triangle-refused", Shelf {})

var session = resume(@store.value)
pub var is_playing = false

// After every event, a reload would give just what's open. So no handler can leave work unsaved,
// or put in records that weren't pasted.
tested claim resume(@store.value) == @session

pub live refused_pastes = @shelf.value.pastes
pub live is_save_damaged = @store.is_unreadable

pub live source = @session.source
pub live style = @session.money
pub live titles = @session.titles
pub live warnings = @session.warnings
pub live analysis = @session.walk.analysis
pub live has_decisions = @session.has_decisions()
pub live triangle = @analysis.triangle
pub live tail = @analysis.choices.tail
pub live steps = @session.walk.steps
pub live step = @session.walk.step()
pub live position = @session.walk.position
pub live reached = @session.walk.reached
pub live can_advance = @position < @session.walk.limit()
pub live unit = @session.unit
pub live rounded = reserve.reserve_of(@analysis, @unit)

// For each claim year, the last age that has a figure so far.
pub live filled_to = @session.walk.filled_ages()

// Each year's reserve, once its row is complete.
pub live finished_reserves: List<Int?> = List.filled_by(@filled_to.size, year => {
  if @filled_to[year] < @triangle.factor_count() { none } else { (try @rounded).by_year.get(year) }
})

pub live is_finished = @finished_reserves.all(it => it is not none)

fn resume(saved: Saved) -> Session {
  saved.resume() else first_visit.resume() else panic("the first example can be read")
}

fn save() { @store.set(@session.saved()) }

task shelve_refused_paste {
  restart on @store.value.source

  if @store.value.resume() is not none { return }
  refused = copy @store.value.source
  @shelf.change(it => if not it.pastes.has(refused) { it.pastes.push(refused) })
  if not @shelf.has_failed { save() }
}

pub fn discard(refused: Source) {
  @shelf.change(it => it.pastes.retain(other => other != refused))
}

fn follow_other_tab() {
  @is_playing = false
  @session = resume(@store.value)
}

// Undo closes whatever has been done since, here or in another tab, so it can be undone in turn.
action switch_to(other: Session) {
  overlap if running

  var wanted = other
  loop {
    @is_playing = false
    closed = replace(edit @session, wanted)
    save()
    if not closed.has_work() { break }
    if not await toasts.show_with_button("Closed “{closed.source.title}”.", "Undo") { break }
    wanted = closed
  }
}

// Whatever the member does stops the playing, so that the page holds still for them.
fn change(make_change: fn(edit Walk)) {
  @is_playing = false
  make_change(edit @session.walk)
  save()
}

pub fn open(from: Source, keeps_decisions: Bool = false) {
  opened = if keeps_decisions { @session.corrected(from) } else { Saved(from).resume() }
  switch_to(opened else panic("a source is checked before it's opened"))
}

// What would become of each decision, if they were kept for this triangle.
pub fn fates_on(corrected: Triangle) -> List<Fate> { carryover.fates(@session.walk, corrected) }

pub fn next() { change(it => it.look_at(it.position + 1)) }

pub fn back() { change(it => it.go_to(it.position - 1)) }

pub fn go_to(target: Int) { change(it => it.go_to(target)) }

pub fn look_at(target: Step) {
  change(it => it.look_at(it.steps.find(target) else panic("only real steps are drawn")))
}

pub fn set_included(exclusion: Exclusion, is_included: Bool) {
  change(it => it.set_included(exclusion, is_included))
}

pub fn assume(age: Int, value: Assumed?) { change(it => it.assume(age, value)) }

pub fn estimate(year: Int, ratio: LossRatio?) { mend(it => it.estimate(year, ratio)) }

pub fn set_tail(tail: Tail?) { mend(it => it.set_tail(tail)) }

// A stop for an estimate or a tail empties every cell, so mending it goes on to the reserve.
fn mend(make_change: fn(edit Walk)) {
  change(it => {
    was_stopped = it.analysis.outcome is :cannot_estimate(_, _) | :tail_too_large(_)
    make_change(edit it)
    if was_stopped { it.look_at(it.steps.size - 1) }
  })
}

// The reserve that `set_included` would lead to.
pub fn reserve_if(exclusion: Exclusion, is_included: Bool) -> Reserve? {
  var trial = copy @session.walk
  trial.set_included(exclusion, is_included)
  reserve.reserve_of(trial.analysis, @unit)
}

pub fn paper(lines: [Line]) -> Text { board_paper.to_csv(@session, lines) }

pub fn round_to(chosen: Unit) {
  @session.unit = chosen
  save()
}

pub fn pause() { @is_playing = false }

pub fn toggle_playing() { @is_playing = not @is_playing and @can_advance }

task play {
  run while @is_playing

  loop {
    @session.walk.go_to(@position + 1)
    save()
    if not @can_advance { break }
    await sleep(time_per_step)
  }

  @is_playing = false
}
