// The reserve for each claim year, rounded as the board likes, and their total.
import browser
import icons { Icon }
import extra/data_table
import ./board
import ./difference { Difference }
import ./reserve_step { UnpaidWarning }
import ./statement { Basis, Line }
import ./tables
import ./titles { Titles }
import ./wording

pub view ReserveTable(lines: List<Line>) {
  live has_changes = lines.any(line => line.change is some(change) and change != :unchanged)
  live largest = lines.filter(line => not line.is_total).map(line => line.reserve).max() else 0
  live columns = [
    data_table.column("name", "Claim year", sortable: false),
    data_table.column("paid", "Paid so far", sortable: false),
    data_table.column("reserve", "Reserve", sortable: false),
    data_table.column("cost", "Paid plus reserve", sortable: false),
    tables.figure_column("change", "Change"),
  ].filter(column => @has_changes or column.field != "change")
  live table = data_table.table(lines, line => line.name, @columns, tables.every_row)
  live bases = statement.bases_of(board.analysis)

  <section id="reserves" class="panel">
    <header>
      <h2>"The reserve, year by year"</h2>
      <RoundingChoice/>
    </header>
    <Titles/>
    <data_table.Table
      table={@table}
      label="Reserve by claim year"
      cards={false}
      class="figures reserves"
    >
      view cell(line, field) {
        match field {
          "name" => <b class.total={line.is_total}>{line.name}</b>
          "paid" => <span class="paid">{board.style.full(line.paid)}</span>
          "reserve" => <ReserveCell line={line} largest={@largest}/>
          "cost" => <span class="cost">{board.style.full(line.cost)}</span>
          else => if line.change is some(change) { <ChangeCell change={change}/> }
        }
      }
    </data_table.Table>
    <p class="note">
      "The rounded yearly reserves add up exactly to the total."
      if lines.any(line => line.is_nudged) {
        " To make that so, those marked † were rounded the other way."
      }
    </p>
    if not @bases.is_empty() { <PremiumBases bases={@bases}/> }
    for at, warning in board.warnings key at { <p class="alert warning">{warning}</p> }
    <UnpaidWarning/>
    <div class="row screen-only">
      <button on.click={download(lines)}>
        <Icon name={icons.download}/>"Download the working"
      </button>
      <button on.click={Window.print()}><Icon name={icons.printer}/>"Print for the board"</button>
    </div>
  </section>
}

view PremiumBases(bases: List<Basis>) {
  live table = data_table.table(
    bases,
    basis => basis.name,
    [
      data_table.column("name", "From premium", sortable: false),
      tables.figure_column("premium", "Premium"),
      tables.figure_column("ratio", "Expected loss ratio"),
      tables.figure_column("unpaid", "Share unpaid"),
    ],
    tables.every_row,
  )

  <data_table.Table
    table={@table}
    label="Years estimated from premium"
    cards={false}
    id="bases"
    class="figures bases"
  >
    view cell(basis, field) {
      match field {
        "name" => <b>{basis.name}</b>
        "premium" => "{board.style.full(basis.premium)}"
        "ratio" => "{wording.loss_ratio(basis.ratio)}"
        else => "{wording.percent_for_page(basis.reserve, basis.expected_cost)}"
      }
    }
  </data_table.Table>
  <p class="note">
    "Such a year's reserve is its premium, times its ratio, times its share unpaid."
  </p>
}

fn download(lines: [Line]) {
  // Excel needs the byte order mark to know that a file is UTF-8.
  Files.download(File(["\u{feff}{board.paper(lines)}"], "claims-reserve.csv"))
}

view ReserveCell(line: Line, largest: Int) {
  <div class="reserve">
    if not line.is_total and line.reserve > 0 {
      <i style.width="{100.0 * F64(line.reserve) / F64(largest)}%"></i>
    }
    if line.is_nudged { "† " }
    {board.style.full(line.reserve)}
  </div>
}

view ChangeCell(change: Difference) {
  <span class="change" class.unchanged={change is :unchanged | :rounding_only(_)}>
    if change is :rounding_only(amount) {
      "{board.style.signed(amount)} "
      <small>{change.words()}</small>
    } else {
      {board.style.change(change)}
    }
  </span>
}

view RoundingChoice() {
  <div class="row screen-only">
    <span class="note">"Round to"</span>
    <div class="segmented" role="group" aria-label="Round to">
      for unit in board.style.rounding_units() {
        <button
          class="small"
          aria-label="Round to {board.style.full(unit)}"
          aria-pressed={unit == board.unit}
          on.click={board.round_to(unit)}
        >
          {board.style.full(unit)}
        </button>
      }
    </div>
  </div>
}
