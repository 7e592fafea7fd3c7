// The triangle itself, with the factors along its top and the projected cells filling in.
import page
import extra/data_table
import ./board
import ./curves
import ./factors
import ./rounding
import ./tables
import ./unusual
import ./wording

// The factors behind the current step. A cell rests on every one since its year's latest record.
live factors_in_use: List<Int> = match board.step {
  :factor(age) => [age]
  :cell(year, age) => {
    first = board.triangle.years[year].latest_age()
    List.filled_by(age - first, i => first + i)
  }
  else => []
}

live evidence = cells_behind(@factors_in_use[max(0, @factors_in_use.size - 1)..])
live earlier_evidence = cells_behind(@factors_in_use)

live unusual_years =
  List.filled_by(board.triangle.factor_count(), age => unusual.years_at(board.triangle, age))

// About how wide the finished table is. No reserve is longer than the highest figure with a minus.
live digits_across = {
  highest_cost = board.analysis.outlooks().map(outlook => outlook.final_cost()).max() else 0
  figure = board.style.plain(-max(curves.highest, rounding.nearest(highest_cost))).char_count()
  names = board.triangle.years.map(row => column_width(row.name, 0)).max() else 0
  names + board.triangle.ages.sum(age => column_width(age, figure)) + column_width("", figure)
}

// A bold capital is half as wide again as a digit. A column has room for 9 digits, and 2 to spare.
fn column_width(label: Str, digits: Int) -> Int {
  max(9, max(digits, label.char_count() * 3 / 2)) + 2
}

fn cells_behind(ages: [Int]) -> Set<(Int, Int)> {
  var cells = Set<(Int, Int)>()
  for age in ages {
    for pair in factors.usable_pairs(board.triangle, board.analysis.choices, age) {
      cells.add((pair.year, age))
      cells.add((pair.year, age + 1))
    }
  }

  cells
}

fn is_estimated(year: Int) -> Bool { board.analysis.choices.loss_ratios.has(year) }

// Whether the current step's sum starts from this cell.
fn is_base(year: Int, age: Int) -> Bool {
  if board.step is not :cell(its_year, its_age) or its_year != year { return false }
  age == if is_estimated(year) { board.triangle.years[year].latest_age() } else { its_age - 1 }
}

// Scrolls a wide triangle sideways to the current step, and leaves the page itself where it is.
fn reveal_current_step() {
  frame = page.rect("#triangle") else return
  names = page.rect("#triangle th") else return
  content = page.rect("#triangle table") else return
  current = page.rect("#triangle [aria-current]") else return
  answers = page.rect("#triangle .to-pay") else return

  // The first and last columns may be pinned over the others.
  left = names.x + names.width
  right = min(answers.x, frame.x + frame.width)
  if left <= current.x and current.x + current.width <= right { return }

  centered = current.x - content.x - names.width - (right - left - current.width) / 2.0
  Window.scroll("triangle", centered.to_int_clamped(0, Int.max_value()), 0)
}

pub view TriangleTable() {
  live ages = board.triangle.ages
  live lines = tables.year_lines(board.triangle)
  live columns = [data_table.column("name", "Age", sortable: false)]
    + tables.age_columns(@ages)
    + [tables.figure_column("reserve", "Still to pay")]
  live table = data_table.table(@lines, line => line.name, @columns, tables.every_row)

  task follow_steps {
    restart on board.step

    await next_draw()
    reveal_current_step()
  }

  <data_table.Table
    table={@table}
    label="Cumulative payments"
    cards={false}
    id="triangle"
    class="triangle pin-first"
    class.dense={@ages.size > 8}
    style.--digits-across={@digits_across}
  >
    view body() {
      <tr class="factors">
        <th scope="row">"Growth"</th>
        <td></td>
        for age in 0..board.triangle.factor_count() { <td><FactorButton age={age}/></td> }
        <td></td>
      </tr>
      for line in @lines key line.year { <YearRow line={line}/> }
    }
  </data_table.Table>
  <ul class="legend note">
    <li><i class="recorded"></i>"Recorded"</li>
    <li><i class="evidence"></i>"Drives this step"</li>
    <li><i class="projected"></i>"Projected"</li>
    <li><span class="mark"></span>"Unusual growth"</li>
    <li><span class="mark left-out"></span>"Left out"</li>
    if board.tail is some(tail) { <li>"“Still to pay” includes {wording.tail_name(tail)}"</li> }
  </ul>
}

view FactorButton(age: Int) {
  live factor = board.analysis.factors[age]
  live is_derived = board.reached > age
  live shown = if @is_derived { wording.factor_value(@factor) } else { "× ?" }

  <button
    class="plain factor"
    class.derived={@is_derived}
    class.unmeasured={@is_derived and @factor is not :measured(_)}
    aria-current={if board.step == :factor(age) { "step" } else { none }}
    aria-label="Growth from {wording.factor_name(board.triangle, age)}"
    aria-description={@shown}
    on.click={board.look_at(:factor(age))}
  >
    {@shown}
  </button>
}

view YearRow(line: tables.YearLine) {
  live row = board.triangle.years[line.year]

  <tr class="year">
    <th scope="row">
      {line.name}
      if is_estimated(line.year) { " " <small class="estimated">"from premium"</small> }
    </th>
    for age in 0..board.triangle.ages.size {
      if age > @row.latest_age() {
        <FutureCell year={line.year} age={age}/>
      } else {
        <RecordedCell year={line.year} age={age}/>
      }
    }
    <td class="to-pay">
      if board.finished_reserves[line.year] is some(amount) { {board.style.plain(amount)} }
    </td>
  </tr>
}

view RecordedCell(year: Int, age: Int) {
  <td
    class="recorded"
    class.evidence={@evidence.has((year, age))}
    class.earlier-evidence={@earlier_evidence.has((year, age))}
    class.base={is_base(year, age)}
  >
    if board.triangle.years[year].paid_by(age) is some(paid) {
      {board.style.plain(paid)}
    } else {
      <span class="note">"no record"</span>
    }
    if age > 0 { <Mark year={year} age={age - 1}/> }
  </td>
}

// Sits between two records if the growth from one to the other is unusual, or has been left out.
view Mark(year: Int, age: Int) {
  live is_left_out = board.analysis.choices.excludes(year, age)

  if @is_left_out or @unusual_years[age].has(year) {
    state = if @is_left_out { "left out" } else { "unusual" }
    label =
      "{board.triangle.years[year].name} is {state} from {wording.factor_name(board.triangle, age)}"
    <button
      class="plain mark"
      class.left-out={@is_left_out}
      aria-label={label}
      data-tip={label}
      on.click={board.look_at(:factor(age))}
    ></button>
  }
}

// These buttons are left out of the tab order, since the arrow keys reach every one of them.
view FutureCell(year: Int, age: Int) {
  live is_filled = age <= board.filled_to[year]
  live shown = if @is_filled {
    board.style.plain(rounding.nearest(board.analysis.outlooks()[year].at(age)))
  } else {
    ""
  }

  <td class="future" class.projected={@is_filled} class.base={is_base(year, age)}>
    <button
      class="plain"
      tabindex="-1"
      aria-current={if board.step == :cell(year, age) { "step" } else { none }}
      aria-label="{board.triangle.years[year].name} at {wording.age_name(board.triangle, age)}"
      aria-description={@shown}
      on.click={board.look_at(:cell(year, age))}
    >
      {@shown}
    </button>
  </td>
}
