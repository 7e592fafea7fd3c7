import test_tabs { css }
import ./helpers { at_the_start }

with test_tabs

test "a year's line follows its records, and then only the cells projected so far" {
  tab = at_the_start("2023,10,,30\n2024,20,40,50\n2025,40")
  expect tab.texts(css(".level")) == ["0", "20", "40", "60", "80", "100"]
  expect tab.attribute(css("#curve-0 .past"), "d") == "M0.0 90.0M100.0 70.0"
  expect tab.attribute(css("#curve-1 .past"), "d") == "M0.0 80.0L50.0 60.0L100.0 50.0"
  newest = css(".plot circle:last-of-type")
  expect tab.attribute(newest, "cx") == "0%" and tab.attribute(newest, "cy") == "60%"
  expect tab.attribute(css(".plot circle:first-of-type"), "cx") == "100%"
  tab.click("2025 at age 2")
  expect tab.attribute(css(".highlighted .ahead"), "d") == "M0.0 60.0L50.0 20.0"
  tab.click("Next")
  expect tab.attribute(css(".highlighted .ahead"), "d") == "M0.0 60.0L50.0 20.0L100.0 0.0"
}
