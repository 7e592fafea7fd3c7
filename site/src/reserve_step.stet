// The last step: the answer, and the past years that it rests on.
import ./board
import ./changes
import ./driver_bars { DriverBars }
import ./drivers
import ./premium_choice { PremiumOffers }
import ./tail_choice { TailOffer }
import ./wording

pub view ReserveStep(total: Int) {
  <hgroup>
    <p class="eyebrow">"The answer"</p>
    <h2 id="answer">
      if total < 0 {
        "Expect to recover {board.style.full(-total)}"
      } else {
        "Set aside {board.style.full(total)}"
      }
    </h2>
  </hgroup>
  <p>
    if board.tail is some(tail) {
      "That's what every year is expected to cost, with {wording.tail_name(tail)} after {last_age()}, less what has been paid."
    } else {
      "That's what every year is expected to have cost by {last_age()}, less what has been paid."
    }
  </p>
  if changes.starting_reserve(board.analysis, board.unit) is some(start) and start.total != total {
    verb = if total > start.total { "raised" } else { "lowered" }
    <p id="difference">
      "Your decisions {verb} the reserve by {board.style.full((total - start.total).abs())}."
    </p>
  }
  <UnpaidWarning/>
  <DriverBars parts={drivers.of_reserve(board.analysis, board.unit)}/>
  <button on.click={Window.scroll_to("reserves")}>"See it by year, and what changed"</button>
  <PremiumOffers/>
  <MarginNote/>
  <TailOffer/>
}

// The step that's open isn't printed, so the paper has its own copy of what the last one says.
pub view PrintedDrivers() {
  <section id="printed-drivers" class="panel print-only">
    <h2>"What the reserve rests on"</h2>
    <DriverBars parts={drivers.of_reserve(board.analysis, board.unit)}/>
    <MarginNote/>
  </section>
}

view MarginNote() {
  <p class="note">
    if wording.tail_note(board.analysis) is some(note) {
      "This is a central estimate, with no margin for bad luck. {note}"
    } else {
      "This is a central estimate, with no margin for bad luck and nothing for payments after {last_age()}."
    }
  </p>
}

fn last_age() -> Text { wording.last_age(board.triangle) }

pub view UnpaidWarning() {
  if wording.unpaid_warning(board.analysis) is some(warning) {
    <p class="alert warning">{warning}</p>
  }
}
