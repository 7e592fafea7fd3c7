import test_tabs { css, open_tab }
import ./helpers { paste_and_use }

with test_tabs

test "a projected cell shows its sum, and the years behind it add up to its growth" {
  tab = open_tab("/")
  tab.click("2022 at age 7")
  expect tab.texts(css(".equation span"))
    == ["$4,297,088 expected by age 6", "×1.0606 growth", "$4,557,676 expected by age 7"]
  expect tab.texts(css("#growth")) == ["$700,776 more"]
  expect tab.texts(css(".drivers li")) == ["2019 $244,660", "2020 $270,908", "2021 $185,208"]
  widths = [1, 2, 3].map(n => tab.bounding_box(css(".drivers li:nth-child({n}) i")).width)
  expect widths.map(width => (100.0 * width / widths[1]).round()) == [90.0, 100.0, 68.0]
  tab.click("Question this factor")
  expect tab.texts(css("#explainer h2")) == ["From age 6 to 7"]
}

test "the last step gives the reserve, and the years behind it" {
  tab = open_tab("/")
  tab.click("Finish")
  expect tab.texts(css("#answer")) == ["Set aside $17,545,072"]
  expect tab.texts(css(".drivers .amount")) == [
    "$4,441,252", "$3,870,050", "$4,607,211", "$2,375,741", "$1,403,150", "$684,980", "$162,688",
  ]
}

test "the answer warns of a year that gets no reserve because it has paid nothing" {
  tab = open_tab("/")
  tab.click("Finish")
  expect tab.count(css(".alert")) == 0
  paste_and_use(tab, "2025,100,300\n2026,0")
  tab.click("Finish")
  expect tab.has_text(css("#explainer .alert"), "Nothing has been paid for 2026,")
}
