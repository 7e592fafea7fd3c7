// The triangle as a picture: a line for each claim year, which goes on dashed where it's projected.
import ./board
import ./rounding
import ./unusual

// Where a figure is in the plot, in percent from its top left corner.
data Point { x: F64, y: F64 }

// Beyond this many, the labels would run into each other.
const max_labels = 12

// The scale takes in projections that haven't been shown yet, so that it holds still between steps.
pub live highest = max(highest_record(), highest_projection())
live tick = round_number_from(@highest.ceil_div(5))
live tick_count = max(1, @highest.ceil_div(@tick))

live highlighted: List<Int> = match board.step {
  :cell(year, _) => [year]
  :factor(age) => unusual.years_at(board.triangle, age)
  else => []
}

fn highest_record() -> Int {
  board.triangle.years.flat_map(row => row.earlier.filter_map(paid => paid) + [row.latest]).max()
    else 0
}

// A tail's figure has no age, and isn't drawn.
fn highest_projection() -> Int {
  ages = board.triangle.ages.size
  cells = board.analysis.outlooks().flat_map(it => it.figures[..ages - it.latest_age])
  rounding.nearest(cells.max() else 0)
}

// The first of 1, 2, 5, 10, 20 and so on that's at least `least`.
fn round_number_from(least: Int) -> Int {
  var power = 1
  loop {
    for digit in [1, 2, 5] {
      if digit * power >= least { return digit * power }
    }

    power *= 10
  }
}

fn point(age: Int, amount: Int) -> Point {
  Point {
    x: 100.0 * F64(age) / F64(board.triangle.factor_count()),
    y: 100.0 - 100.0 * F64(amount) / F64(@tick * @tick_count),
  }
}

// An SVG path through the amount at each age, which breaks wherever there's none.
fn path_through(amount_at: fn(Int) -> Int?) -> Text {
  var path = "", is_drawing = false
  for age in 0..board.triangle.ages.size {
    amount = amount_at(age)
    if amount is some(known) {
      at = point(age, known)
      path.add("{if is_drawing { "L" } else { "M" }}{at.x.to_fixed(1)} {at.y.to_fixed(1)}")
    }

    is_drawing = amount is not none
  }

  path
}

fn projected_so_far(year: Int, age: Int) -> Int? {
  outlook = try board.analysis.outlooks().get(year)
  if outlook.latest_age <= age <= board.filled_to[year] {
    rounding.nearest(outlook.at(age))
  } else {
    none
  }
}

pub view Curves() {
  <section class="panel curves">
    <hgroup>
      <h2>"How each year's payments grow"</h2>
      <p class="note">
        "A dot marks a year's latest record. From there it goes on dashed, as far as it has been projected."
      </p>
    </hgroup>
    <div class="plot" style.margin-left="{board.style.full(@tick * @tick_count).char_count()}ch">
      <svg role="img" aria-label="Total paid by age, with a line for each claim year">
        <Axes/>
        for year in 0..board.triangle.years.size { <Curve year={year}/> }
        for year in 0..board.triangle.years.size { <LatestRecord year={year}/> }
      </svg>
    </div>
  </section>
}

view Axes() {
  for i in 0..=@tick_count {
    y = point(0, i * @tick).y
    <line x1="0" x2="100%" y1="{y}%" y2="{y}%"/>
    <text class="level" x="-10" y="{y}%" dy="4" text-anchor="end">
      {board.style.full(i * @tick)}
    </text>
  }
  for age, name in board.triangle.ages key age {
    if age % board.triangle.ages.size.ceil_div(max_labels) == 0 {
      <text x="{point(age, 0).x}%" y="100%" dy="20" text-anchor="middle">{name}</text>
    }
  }
  <text x="50%" y="100%" dy="38" text-anchor="middle">"Age"</text>
}

view Curve(year: Int) {
  <svg
    id="curve-{year}"
    class.highlighted={@highlighted.has(year)}
    viewBox="0 0 100 100"
    preserveAspectRatio="none"
  >
    <path class="past" d={path_through(age => board.triangle.years[year].paid_by(age))}/>
    <path class="ahead" d={path_through(age => projected_so_far(year, age))}/>
  </svg>
}

view LatestRecord(year: Int) {
  live row = board.triangle.years[year]
  live at = point(@row.latest_age(), @row.latest)

  <circle cx="{@at.x}%" cy="{@at.y}%" r="4"/>
  if board.triangle.years.size <= max_labels or @highlighted.has(year) {
    <text class="name" x="{@at.x}%" y="{@at.y}%" dy="-9" text-anchor="middle">{@row.name}</text>
  }
}
