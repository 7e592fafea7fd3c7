// Explains one projected cell: its sum, and the past years that it rests on.
import ./board
import ./driver_bars { DriverBars }
import ./drivers
import ./equation { Equation, Term }
import ./premium_choice { PremiumOffer }
import ./projection { Outlook }
import ./rounding
import ./wording

pub view CellStep(year: Int, age: Int, outlook: Outlook) {
  live row = board.triangle.years[year]
  live growth = rounding.nearest(outlook.at(age)) - @row.latest

  <hgroup>
    <p class="eyebrow">"Projection"</p>
    <h2>"{@row.name}'s claims by {wording.age_name(board.triangle, age)}"</h2>
  </hgroup>
  if outlook.expected_cost is some(cost) {
    <PremiumWorking year={year} age={age} outlook={outlook} cost={cost}/>
  } else {
    <Equation
      left={figure_at(outlook, age - 1)}
      sign=""
      right={Term {
        value: wording.factor_value(board.analysis.factors[age - 1]),
        caption: "growth",
      }}
      answer={figure_at(outlook, age)}
    />
  }
  <p>
    "That's "
    <strong id="growth">
      {board.style.full(@growth.abs())} if @growth < 0 { " less" } else { " more" }
    </strong>
    " than has been paid so far."
    if outlook.expected_cost is not none {
      " Past years drive it as if {@row.name} had paid just its share by now."
    }
  </p>
  <DriverBars parts={drivers.of_cell(board.analysis, outlook, age)}/>
  <button on.click={board.look_at(:factor(age - 1))}>"Question this factor"</button>
  <PremiumOffer key={year} year={year}/>
  <p class="note">
    if outlook.expected_cost is none {
      "Factors are shown to four decimals, but used in full."
    } else {
      tail = board.tail.map(it => ", including {wording.tail_name(it)}") else ""
      "The share paid by an age is 1 over the product of the factors from there on{tail}. Shares are shown to one decimal, but used in full."
    }
  </p>
}

view PremiumWorking(year: Int, age: Int, outlook: Outlook, cost: i128) {
  premium = board.triangle.years[year].premium else return
  ratio = board.analysis.choices.loss_ratios.get(year) else return
  expected = board.style.full(rounding.nearest(cost))
  rise = wording.percent_for_page(outlook.at(age) - outlook.paid(), cost)

  <Equation
    left={Term { value: board.style.full(premium), caption: "premium" }}
    sign="×"
    right={Term { value: wording.loss_ratio(ratio), caption: "loss ratio" }}
    answer={Term { value: expected, caption: "expected cost" }}
  />
  <Equation
    left={share_at(outlook, age, cost)}
    sign="−"
    right={share_at(outlook, outlook.latest_age, cost)}
    answer={Term { value: rise, caption: "rise in share" }}
  />
  <Equation
    left={figure_at(outlook, outlook.latest_age)}
    sign="+"
    right={Term { value: "{expected} × {rise}", caption: "cost times rise" }}
    answer={figure_at(outlook, age)}
  />
}

fn share_at(outlook: Outlook, age: Int, cost: i128) -> Term {
  Term {
    value: wording.percent_for_page(outlook.base_at(age), cost),
    caption: "share by {wording.age_name(board.triangle, age)}",
  }
}

fn figure_at(outlook: Outlook, age: Int) -> Term {
  kind = if age == outlook.latest_age { "paid" } else { "expected" }
  Term {
    value: board.style.full(rounding.nearest(outlook.at(age))),
    caption: "{kind} by {wording.age_name(board.triangle, age)}",
  }
}
