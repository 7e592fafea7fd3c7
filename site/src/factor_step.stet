// Explains one growth factor.
import ./board
import ./equation { Equation, Term }
import ./factor_choice { ChosenFactor, FactorChoice }
import ./factor_years { FactorYears }
import ./factors { Ratio }
import ./wording

pub view FactorStep(age: Int) {
  <hgroup>
    <p class="eyebrow">"Growth factor {age + 1} of {board.triangle.factor_count()}"</p>
    <h2>"From {wording.factor_name(board.triangle, age)}"</h2>
  </hgroup>
  match board.analysis.factors[age] {
    :measured(ratio) => <Measurement age={age} ratio={ratio}/>
    :chosen(value) => <ChosenFactor age={age} value={value}/>
    :missing => <FactorChoice age={age}/>
  }
  if board.analysis.outcome is :too_large {
    <p class="alert danger" role="alert">
      "These factors would project a figure of more than 15 digits. Look for one that's far too large, and change it or correct the triangle."
    </p>
  }
  <FactorYears age={age}/>
}

view Measurement(age: Int, ratio: Ratio) {
  live count = factors.usable_pairs(board.triangle, board.analysis.choices, age).size

  <p>
    "Add up what {@count.with_noun("claim year", "claim years")} had paid by each age, and divide."
  </p>
  <Equation
    left={total_paid(ratio.later, age + 1)}
    sign="÷"
    right={total_paid(ratio.earlier, age)}
    answer={Term { value: wording.times(ratio), caption: "growth" }}
  />
}

fn total_paid(amount: Int, age: Int) -> Term {
  Term { value: board.style.full(amount), caption: "by {wording.age_name(board.triangle, age)}" }
}
