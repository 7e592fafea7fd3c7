// A bridge from the reserve that the records alone give to the one that the member has reached.
import ./board
import ./changes { Breakdown, Change, Decision }
import ./wording

pub view WhatChanged() {
  <section id="changes" class="panel" tabindex="-1">
    <h2>"What changed"</h2>
    match changes.breakdown_of(board.analysis, board.unit) {
      none => <p>
        "Without your decisions the figures are too large to work out, so there's nothing to compare."
      </p>
      some(breakdown) if breakdown.changes.is_empty() => {
        <p class="screen-only">
          "Nothing yet. Pick a growth factor in the triangle and untick a year, and its effect on the reserve will be listed here."
        </p>
        <p class="print-only">
          "No decisions were made. This is the chain ladder's reserve, with every year included."
        </p>
      }
      some(breakdown) => <Bridge breakdown={breakdown}/>
    }
  </section>
}

view Bridge(breakdown: Breakdown) {
  live totals = breakdown.running_totals()

  <ol class="bridge">
    <li>
      <div>
        <b>"With every year included"</b>
        if wording.start_proviso(breakdown) is some(proviso) { <small>{proviso}</small> }
      </div>
      <span class="amount">{board.style.full(breakdown.start.total)}</span>
      <Bar from={0} to={breakdown.start.total} totals={@totals}/>
    </li>
    for i, change in breakdown.changes key change.decision {
      <li class="decision">
        <Description change={change}/>
        <span class="amount">{board.style.change(change.effect)}</span>
        <Bar from={@totals[i]} to={@totals[i + 1]} totals={@totals}/>
      </li>
    }
    <li class="outcome">
      <b>"Your reserve"</b>
      <span class="amount">{board.style.full(@totals[@totals.size - 1])}</span>
      <Bar from={0} to={@totals[@totals.size - 1]} totals={@totals}/>
    </li>
  </ol>
  <p class="note">
    "Each effect is measured on top of those above it. A year that's left out keeps its recorded payments, and only stops being used to predict the others."
  </p>
}

view Description(change: Change) {
  live title = wording.decision_title(board.triangle, change.decision)

  <div>
    <b>{@title}</b>
    if change.decision is not :chose(_) {
      <button class="link screen-only" aria-label="Undo: {@title}" on.click={undo(change.decision)}>
        "Undo"
      </button>
    }
    <small>{wording.decision_detail(board.analysis.choices, change)}</small>
  </div>
}

fn undo(decision: Decision) {
  match decision {
    :added_tail(_) => board.set_tail(none)
    :left_out(exclusion) => board.set_included(exclusion, true)
    :estimated(year) => board.estimate(year, none)
    :chose(_) => panic("a factor with no data has to have a value")
  }
}

// Every bar is on one scale, which takes in zero and all of the totals.
view Bar(from: Int, to: Int, totals: [Int]) {
  live low = min(0, totals.min() else 0)
  live span = F64(max(1, totals.max() else 0) - @low)

  <div class="track">
    <i
      style.margin-left="{100.0 * F64(min(from, to) - @low) / @span}%"
      style.width="{100.0 * F64((to - from).abs()) / @span}%"
    ></i>
  </div>
}
