// What the page's data tables have in common.
import fields
import extra/data_table { Column, Query }
import ./triangle { Triangle }

// One page holds every row of the largest triangle. A table with no pages would draw only the rows
// in view, and give its columns fixed widths that cut numbers off.
pub const every_row = Query { page_size: 100 }

// A column of numbers whose cells the caller draws.
pub fn figure_column(field: Str, label: Str) -> Column {
  data_table.column(field, label, numeric: true, has_data: false)
}

// A column for each age, whose field is its position.
pub fn age_columns(ages: [Text]) -> List<Column> {
  List.filled_by(ages.size, age => figure_column("{age}", ages[age]))
}

pub data YearLine { year: Int, name: Text }
pub YearLine is fields.Fields

pub fn year_lines(triangle: Triangle) -> List<YearLine> {
  List.filled_by(triangle.years.size, year => YearLine { year, name: triangle.years[year].name })
}
