// Explains one projected cell: its sum, and the past years that it rests on.
import ./board
import ./driver_bars { DriverBars }
import ./drivers
import ./equation { Equation, Term }
import ./projection { Outlook }
import ./rounding
import ./wording

pub view CellStep(year: Int, age: Int, outlook: Outlook) {
  live row = board.triangle.years[year]
  live growth = rounding.nearest(outlook.at(age)) - @row.latest

  <hgroup>
    <p class="eyebrow">"Projection"</p>
    <h2>"{@row.name}'s claims by {wording.age_name(board.triangle, age)}"</h2>
  </hgroup>
  <Equation
    left={figure_at(outlook, age - 1)}
    sign=""
    right={Term { value: wording.factor_value(board.analysis.factors[age - 1]), caption: "growth" }}
    answer={figure_at(outlook, age)}
  />
  <p>
    "That's "
    <strong id="growth">
      {board.style.full(@growth.abs())} if @growth < 0 { " less" } else { " more" }
    </strong>
    " than has been paid so far."
  </p>
  <DriverBars parts={drivers.of_cell(board.analysis, outlook, age)}/>
  <button on.click={board.look_at(:factor(age - 1))}>"Question this factor"</button>
  <p class="note">"Factors are shown to four decimals, but used in full."</p>
}

fn figure_at(outlook: Outlook, age: Int) -> Term {
  kind = if age == outlook.latest_age { "paid" } else { "expected" }
  Term {
    value: board.style.full(rounding.nearest(outlook.at(age))),
    caption: "{kind} by {wording.age_name(board.triangle, age)}",
  }
}
