import ./splitting { split_cells }

fn labels_in(text: Str) -> (Bool, Bool) {
  layout = guess(split_cells(text).rows)
  (layout.has_header, layout.has_years)
}

test "headings and claim years are told from payments" {
  header = each("Year,12,24", ",1,2", "0,1", "Year,Age 1,Age 2", "Year,12,24,Tail")
  expect labels_in("{header}\n2021,100,150\n2022,120") == (true, true)
  expect labels_in("2021,1,2\n2022,120") == (false, true)
  expect labels_in("2021/22,100,150\n2022/23,120") == (false, true)
  expect labels_in("1,100,150\n2,120") == (false, true)
  expect labels_in("100,150,160\n2000,2100\n130") == (false, false)
}

test "years that are formatted like amounts aren't counted as payments" {
  (first, second, are_years) = each(
    ("2,021", "2,022", true),
    ("2022.0", "2021.0", true),
    ("2.021,00", "2.022,00", true),
    ("2,021", "2,023", false),
    ("2,021", "2,021", false),
    ("$2,021", "$2,022", false),
    ("2021.5", "2022.5", false),
    ("3,021", "3,022", false),
  )
  expect labels_in("{first}\t3100\t4150\n{second}\t3120") == (false, are_years)
}

test "a slip in the first year's row doesn't turn it into headings" {
  expect labels_in("AY21,100,15o,170\nAY22,120") == (false, true)
}

test "a decimal comma is guessed only where a point won't do" {
  expect guess(split_cells("2021;1.200,5;1.400\n2022;900").rows).has_decimal_comma
  expect not guess(split_cells("2021;1,200;1,400\n2022;900").rows).has_decimal_comma
}

test "a first heading is the years' own unless only its numbers tell it from the next" {
  (first, next, is_corner) = each(
    ("Age 9", "Age 10", false),
    ("Age 3", "Age 2", false),
    ("0,5 år", "1 år", false),
    ("0-12", "13-24", false),
    ("2024-26", "16-26", true),
    ("£000s", "£000s", true),
    ("Paid", "First", true),
    ("Table 1", "Age 1", true),
    ("Age", "Age 1", true),
    ("1st", "2nd", true),
    ("", "12", true),
  )
  expect has_corner([first, next]) == is_corner
}
