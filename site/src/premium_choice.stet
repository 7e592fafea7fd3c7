// Offers to estimate a year from its premium, and asks the member for its expected loss ratio.
import extra/data_table
import ./board
import ./choices { LossRatio, can_estimate }
import ./estimate { Obstacle }
import ./number_field { Entry, NumberField, Refusal }
import ./projection { precision }
import ./tables
import ./tail_choice { TailOffer }
import ./wording

pub view PremiumOffer(year: Int) {
  var is_asking = false

  if not can_estimate(board.triangle, year) {
    <HowToPaste/>
  } else if @is_asking {
    <RatioForm year={year} on.close={@is_asking = false}/>
  } else if ratio_of(year) is none {
    <button on.click={@is_asking = true}>"Estimate from premium"</button>
  } else {
    <div class="actions">
      <button on.click={@is_asking = true}>"Change the ratio"</button>
      <button on.click={board.estimate(year, none)}>"Undo the estimate"</button>
    </div>
  }
}

// At the end, the offer is made for every year that can take it.
pub view PremiumOffers() {
  var asking_for: Int? = none
  live lines =
    tables.year_lines(board.triangle).filter(line => can_estimate(board.triangle, line.year))

  if @lines.is_empty() {
    <HowToPaste/>
  } else {
    <div>
      <h3>"Estimate from premium"</h3>
      <p class="note">"Pick a young year whose few payments say little about its cost."</p>
    </div>
    <div id="offers" class="actions">
      for line in @lines key line.year {
        ratio = ratio_of(line.year)
        action = if ratio is none { "Estimate from premium" } else { "Change the ratio" }
        <button
          class="small"
          class.estimated={ratio is not none}
          aria-label="{action}: {line.name}"
          aria-expanded={@asking_for == line.year}
          on.click={@asking_for = line.year}
        >
          {line.name}
          if ratio is some(it) { " at {wording.loss_ratio(it)}" }
        </button>
      }
    </div>
    if @asking_for is some(year) {
      <RatioForm key={year} year={year} on.close={@asking_for = none}/>
    }
  }
}

pub view StoppedEstimate(year: Int, obstacle: Obstacle) {
  live reason: Text = match obstacle {
    :zero_factor => "One of its remaining factors is 0, so its share paid can't be worked out."
    :negative_cell => "Its factors and its loss ratio would make one of its cells negative."
    :too_large => match board.tail {
      none => "One of its cells would have more than 15 digits."
      some(tail) => "With {wording.tail_name(tail)}, its payments would have more than 15 digits."
    }
  }

  <p id="stopped" class="alert danger" role="alert">
    "{board.triangle.years[year].name} can't be estimated from premium. {@reason} There's no reserve meanwhile."
  </p>
  <PremiumOffer year={year}/>
  if obstacle is :too_large and board.tail is not none { <TailOffer/> }
}

fn ratio_of(year: Int) -> LossRatio? { board.analysis.choices.loss_ratios.get(year) }

view HowToPaste() {
  <p id="no-premium" class="note">
    "To estimate a year from its premium, paste your triangle with a column headed “Premium”, and an amount above 0 for that year."
  </p>
}

view RatioForm(year: Int, on.close) {
  var entry = Entry { typed: ratio_of(year)?.text() else "" }

  // Playing would take the form away while the member is typing.
  task hold_still { board.pause() }

  fn decide(ratio: LossRatio?) {
    on.close()
    board.estimate(year, ratio)
    Window.focus("explainer")
  }

  fn submit() {
    if @entry.submit(choices.read_loss_ratio) is some(ratio) { decide(ratio) }
  }

  <form on.submit={submit()}>
    <label>
      "Expected loss ratio for {board.triangle.years[year].name}"
      <NumberField
        entry={edit @entry}
        id="loss-ratio"
        autofocus
        placeholder="Percent of its premium"
      />
    </label>
    <Refusal entry={@entry} id="ratio-refusal">
      "Enter a percentage from 10 to 500, with a point and at most one decimal."
    </Refusal>
    <div class="actions">
      <button>"Use this ratio"</button>
      if ratio_of(year) is not none {
        <button type="button" on.click={decide(none)}>"Undo the estimate"</button>
      }
      <button type="button" on.click={on.close()}>"Cancel"</button>
    </div>
    <LossRatios/>
  </form>
}

view LossRatios() {
  live table = data_table.table(
    tables.year_lines(board.triangle),
    line => line.name,
    [
      data_table.column("name", "Claim year", sortable: false),
      tables.figure_column("premium", "Premium"),
      tables.figure_column("ratio", "Chain ladder loss ratio"),
    ],
    tables.every_row,
  )

  <data_table.Table
    table={@table}
    label="Loss ratios"
    cards={false}
    id="loss-ratios"
    class="figures"
  >
    view cell(line, field) {
      match field {
        "name" => "{line.name}"
        "premium" => "{board.triangle.years[line.year].premium.map(it => board.style.full(it)) else "–"}"
        else => "{chain_ladder_loss_ratio(line.year)}"
      }
    }
  </data_table.Table>
}

fn chain_ladder_loss_ratio(year: Int) -> Text {
  premium = board.triangle.years[year].premium else return "–"
  if premium == 0 { return "–" }
  outlook = board.analysis.chain_ladder(year) else return "too large"
  wording.percent_for_page(outlook.final_cost(), i128(premium) * precision)
}
