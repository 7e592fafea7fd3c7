import test_tabs { BrowserTab, css, open_tab }

with test_tabs

// What's inside the margins of a Letter sheet on its side, in pixels. A4 is a little wider.
fn start_printing(tab: BrowserTab) {
  tab.resize(965, 725)
  tab.set_printing(true)
}

test "each row prints with its name beside it, however far the page has been scrolled" {
  tab = open_tab("/")
  tab.click("Finish")
  tab.click("Download the working")
  on_screen = tab.texts(css("#triangle tr"))
  start_printing(tab)
  expect tab.bounding_box(css("#triangle .factors")).y < 0.0
  expect tab.texts(css("#triangle tr")) == on_screen
  expect tab.texts(css("#triangle tbody th")).join(" ")
    == "Growth 2019 2020 2021 2022 2023 2024 2025 2026"
  expect tab.bounding_boxes(css("#triangle tr > :first-child")).map(name => name.y)
    == tab.bounding_boxes(css("#triangle tr")).map(row => row.y)
}
