// Offers to allow for payments after the last age, and asks the member how much they still grow.
import ./board
import ./choices { Tail }
import ./number_field { Entry, NumberField, Refusal }
import ./wording

pub view TailOffer() {
  var is_asking = false

  if @is_asking {
    <TailForm on.close={@is_asking = false}/>
  } else if board.tail is none {
    <button on.click={@is_asking = true}>"Add a tail"</button>
  } else {
    <div class="actions">
      <button on.click={@is_asking = true}>"Change the tail"</button>
      <button on.click={decide(none)}>"Undo the tail"</button>
    </div>
  }
}

pub view StoppedTail(year: Int) {
  tail = board.tail else return

  <p id="stopped" class="alert danger" role="alert">
    "With {wording.tail_name(tail)}, {board.triangle.years[year].name}'s payments would have more than 15 digits. There's no reserve meanwhile."
  </p>
  <TailOffer/>
}

// The control that was used is about to go, so the focus moves to the panel.
fn decide(tail: Tail?) {
  board.set_tail(tail)
  Window.focus("explainer")
}

view TailForm(on.close) {
  var entry = Entry { typed: board.tail.map(it => wording.tail_percent(it)) else "" }

  fn submit() {
    tail = @entry.submit(choices.read_tail) else return
    on.close()
    decide(tail)
  }

  <form on.submit={submit()}>
    <label>
      "Growth after {wording.last_age(board.triangle)}, in percent"
      <NumberField entry={edit @entry} id="tail" autofocus/>
    </label>
    <Refusal entry={@entry} id="tail-refusal">
      "Enter a percentage from 0.1 to 100, with a point and at most one decimal."
    </Refusal>
    <p class="note">"A tail of 5% takes a year that had paid 220 by then to 231."</p>
    <div class="actions">
      <button>"Use this tail"</button>
      <button type="button" on.click={on.close()}>"Cancel"</button>
    </div>
  </form>
}
