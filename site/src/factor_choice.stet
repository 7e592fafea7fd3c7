// Asks the member for a factor that the records can't give.
import ./board
import ./choices { Assumed }
import ./factors
import ./number_field { Entry, NumberField, Refusal }
import ./wording

pub view FactorChoice(age: Int) {
  var entry = Entry {}

  fn choose(value: Assumed) {
    board.assume(age, value)
    Window.focus("next")
  }

  fn submit() {
    if @entry.submit(choices.read_assumed) is some(value) { choose(value) }
  }

  <div class="choice">
    <p role="alert"><b>"This factor needs your choice. "</b> {why_missing(age)}</p>
    <form on.submit={submit()}>
      <NumberField entry={edit @entry} aria-label="Your factor" placeholder="Such as 1.05"/>
      <button>"Use this factor"</button>
    </form>
    <Refusal entry={@entry} id="refusal">
      "Enter a number above 0 and up to 10,000, with a point and at most four decimals. For 5% growth, that's 1.05."
    </Refusal>
    if choices.read_assumed(@entry.typed) is some(value) {
      <p class="note">"That would mean {wording.growth_in_words(value)}."</p>
    }
    <button on.click={choose(1)}>"Assume no growth"</button>
  </div>
}

pub view ChosenFactor(age: Int, value: Assumed) {
  <div class="choice">
    <p>
      <b>
        "You chose {wording.factor_value(:chosen(value))}, which is {wording.growth_in_words(value)}. "
      </b>
      {why_missing(age)}
    </p>
    <button on.click={board.assume(age, none)}>"Choose again"</button>
  </div>
}

fn why_missing(age: Int) -> Text {
  if factors.observed_pairs(board.triangle, age).is_empty() {
    "No claim year was observed at both ages."
  } else if factors.usable_pairs(board.triangle, board.analysis.choices, age).is_empty() {
    "Every year that was observed at both ages has been left out."
  } else {
    "The included years had paid nothing by {wording.age_name(board.triangle, age)}, and growth from nothing can't be measured."
  }
}
