test "cells are split at tabs, semicolons, commas or spaces" {
  text = each(
    "2021\t1,200\t3,400\r\n2022\t900\t\r\n\t\t\r\n",
    "2021;1,200;3,400\r2022;900;",
    "2021,\"1,200\",\"3,400\"\n2022, 900,",
    "  2021  1,200 3,400\n\n2022 900",
  )
  expect split_cells(text).rows == [["2021", "1,200", "3,400"], ["2022", "900"]]
}

test "an empty cell keeps its place" {
  expect split_cells("AY 2021,,300\n,5").rows == [["AY 2021", "", "300"], ["", "5"]]
}

test "neither an empty margin nor a label of two words shifts the columns" {
  text = each("\tClaim year\t12\n\t2021\t100", "Claim year 12\n2021 100")
  expect split_cells(text).rows == [["Claim year", "12"], ["2021", "100"]]
}

test "only the lines at the top with one filled cell, which isn't an amount, are titles" {
  expect split_cells("Paid\n\n\tPaid\t\n2021\t5\nNote")
    == Sheet { titles: ["Paid", "Paid"], rows: [["2021", "5"], ["Note"]] }
  first = each("120", "$1,200.50", "1.200,50", "2026", "Paid\tgross")
  expect split_cells("{first}\nPaid\n2021\t5").titles.is_empty()
}

test "a title doesn't choose the separator" {
  title = each("Paid at 31 December 2026", "Paid; gross")
  expect split_cells("{title}\n2021,100,150\n2022,120")
    == Sheet { titles: [title], rows: [["2021", "100", "150"], ["2022", "120"]] }
}

test "spaced rows aren't taken for titles when only the last has commas" {
  last = each("1,200", "1,200,000", "(1,200,000)")
  expect split_cells("AY21 900 950\nAY22 {last}\n").rows == [["AY21", "900", "950"], ["AY22", last]]
}
