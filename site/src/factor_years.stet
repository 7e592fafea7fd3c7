// The claim years behind one factor, each of which the member can leave out of it.
import fields
import extra/data_table
import ./board
import ./choices { Exclusion }
import ./factors { Pair, Ratio }
import ./tables
import ./unusual
import ./wording

data Line { name: Text, pair: Pair }
pub Line is fields.Fields

pub view FactorYears(age: Int) {
  live pairs = factors.observed_pairs(board.triangle, age)
  live unseen =
    board.triangle.years.filter(row => row.paid_by(age) is none or row.paid_by(age + 1) is none)

  if not @pairs.is_empty() {
    <YearTable age={age} pairs={@pairs}/>
    <p class="note">
      "Untick a year to leave it out of this one factor, if you don't expect it to happen again."
    </p>
  }
  if not @unseen.is_empty() {
    <p class="note">"Not observed at both ages: {@unseen.map(row => row.name).join(", ")}."</p>
  }
}

view YearTable(age: Int, pairs: [Pair]) {
  live lines = pairs.map(pair => Line { name: board.triangle.years[pair.year].name, pair })
  live standouts = unusual.years_at(board.triangle, age)
  live largest = max(1.0, pairs.filter_map(pair => unusual.growth_of(pair)).max() else 1.0)
  live table = data_table.table(
    @lines,
    line => line.name,
    [
      data_table.column("name", "Include", sortable: false),
      data_table.column("growth", "Its own growth", has_data: false),
      tables.figure_column("effect", "Reserve if switched"),
    ],
    tables.every_row,
  )

  <data_table.Table table={@table} label="Years behind this factor" cards={false} class="figures">
    view cell(line, field) {
      exclusion = Exclusion { year: line.pair.year, age }
      is_included = not board.analysis.choices.exclusions.has(exclusion)
      match field {
        "name" => <label class="year">
          <input
            type="checkbox"
            aria-label="Include {line.name}"
            checked={is_included}
            on.change={board.set_included(exclusion, checked)}
          />
          {line.name}
        </label>
        "growth" => <Growth
          pair={line.pair}
          largest={@largest}
          is_included={is_included}
          is_unusual={@standouts.has(line.pair.year)}
        />
        else => <span class="effect">{effect_of_switching(exclusion, not is_included)}</span>
      }
    }
  </data_table.Table>
}

view Growth(pair: Pair, largest: F64, is_included: Bool, is_unusual: Bool) {
  <div class="growth" class.left-out={not is_included} class.unusual={is_unusual}>
    if unusual.growth_of(pair) is some(growth) {
      <i style.width="{100.0 * growth / largest}%"></i>
      <span>{wording.times(Ratio { later: pair.later, earlier: pair.earlier })}</span>
      if is_unusual { <small>" unusual"</small> }
    } else {
      <span class="note">"from nothing"</span>
    }
  </div>
}

fn effect_of_switching(exclusion: Exclusion, is_included: Bool) -> Text {
  now = board.rounded else return "–"
  then = board.reserve_if(exclusion, is_included) else return "on hold"
  board.style.change(then.total_change_from(now))
}
