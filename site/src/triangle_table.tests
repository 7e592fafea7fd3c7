import test_tabs { BrowserTab, css, open_tab }
import ./helpers { at_the_start }

with test_tabs

// What's inside the margins of a Letter sheet on its side, in pixels. A4 is a little wider.
fn start_printing(tab: BrowserTab) {
  tab.resize(965, 725)
  tab.set_printing(true)
}

test "each row prints with its name beside it, however far the page has been scrolled" {
  tab = open_tab("/")
  tab.click("Finish")
  tab.click("Download the working")
  on_screen = tab.texts(css("#triangle tr"))
  start_printing(tab)
  expect tab.bounding_box(css("#triangle .factors")).y < 0.0
  expect tab.texts(css("#triangle tr")) == on_screen
  expect tab.texts(css("#triangle tbody th")).join(" ")
    == "Growth 2019 2020 2021 2022 2023 2024 2025 2026"
  expect tab.bounding_boxes(css("#triangle tr > :first-child")).map(name => name.y)
    == tab.bounding_boxes(css("#triangle tr")).map(row => row.y)
}

// Every year pays the same again at each age. The first is left out, for a Change column.
fn finished_triangle(size: Int, prefix: Str, suffix: Str, yearly: Int, cents: Str) -> BrowserTab {
  ages = List.filled_by(size, age => "{12 * (age + 1)}{suffix}")
  rows = List.filled_by(size, year => {
    paid = List.filled_by(size - year, age => "${(age + 1) * yearly + year}{cents}")
    "{prefix}{1967 + year}\t{paid.join("\t")}"
  })

  tab = at_the_start("Year\t{ages.join("\t")}\n{rows.join("\n")}")
  tab.click("Next")
  tab.click("Include {prefix}1967")
  tab.click("Finish")
  tab
}

test "the tables print whole, however many or long their figures, names and ages" {
  set_time_limit(300s)
  (size, prefix, suffix, yearly, cents) = each(
    (8, "", "", 500_000, ""),
    (10, "Policy year ", " months", 12_345_678, ".25"),
    (8, "WOMEN'S WARD AND GENERAL WORK, ", " MONTHS OF DEVELOPMENT", 5, ""),
    (6, "", "", 150_000_000_000_000, ""),
    (30, "", "", 500_000, ""),
    (60, "", "", 15_000_000_000_000, ""),
  )
  tab = finished_triangle(size, prefix, suffix, yearly, cents)
  on_screen = tab.texts(css("#triangle tr, #reserves tr"))
  start_printing(tab)
  expect on_screen.size == 2 * (size + 2)
  expect tab.texts(css("#triangle tr, #reserves tr")) == on_screen

  room = tab.bounding_box(css(".records hgroup"))
  for table in tab.bounding_boxes(css("#triangle table, #reserves table")) {
    expect (table.x - room.x).abs() < 1.0 and table.width < room.width + 1.0
  }

  // A factor's cell is left out, since the factor sits across its edge.
  expect not tab.overflows_horizontally(css("th, .year > td, #reserves td"))
}
