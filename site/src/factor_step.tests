import test_tabs { css, open_tab }
import ./helpers { at_the_end, shown, three_rows }

with test_tabs

test "a factor shows its sum, and the years that it does and doesn't use" {
  tab = open_tab("/")
  expect tab.texts(css("#paid")) == ["$24,050,600"]
  tab.click("Growth from age 3 to 4")
  expect tab.texts(css(".equation b")) == ["$15,494,200", "$9,349,400", "×1.6572"]
  expect tab.texts(css(".growth"))
    == ["×1.5095", "×1.4750", "×2.3377 unusual", "×1.5200", "×1.4800"]
  widths = [1, 3].map(n => tab.bounding_box(css("tr:nth-child({n}) .growth i")).width)
  expect (widths[0] / widths[1] - 1.5095 / 2.3377).abs() < 0.01
  expect tab.is_visible("Not observed at both ages: 2024, 2025, 2026.")
}

test "a year that grew from nothing counts in its factor, but can't carry it alone" {
  tab = at_the_end("Year\t12\t24\t36\n{three_rows.replace("2024\t100", "2024\t0")}")
  expect shown(tab, ".reserve") == "0 30 540 570"
  tab.click("Growth from age 12 to 24")
  expect shown(tab, ".equation b") == "500 100 ×5.0000"
  expect tab.texts(css(".growth")) == ["from nothing", "×3.0000"]
  expect tab.texts(css(".effect")) == ["−264", "on hold"]
}

test "a member steps back, leaves a year out of one factor, and continues" {
  tab = open_tab("/")
  records = tab.texts(css("td.recorded"))
  tab.click("Finish")
  expect tab.texts(css("#tally")) == ["$17,545,072"]
  var expected = tab.texts(css(".derived"))
  tab.type("Step", "3")
  expect tab.texts(css(".effect"))[2] == "−$1,793,995"
  tab.click("Include 2021")
  expect tab.texts(css(".equation b")) == ["$11,307,800", "$7,558,600", "×1.4960"]
  expect tab.count(css("td.evidence")) == 8
  tab.click("Finish")
  expected[2] = "×1.4960"
  expect tab.texts(css(".derived")) == expected
  expect tab.texts(css("#tally")) == ["$15,751,077"]
  expect tab.texts(css("td.recorded")) == records
}

test "a mark in the triangle leads to an unusual year, and back to one that was left out" {
  tab = open_tab("/")
  tab.click("Finish")
  expect tab.count(css("button.mark")) == 1
  tab.click("2021 is unusual from age 3 to 4")
  tab.click("Include 2021")
  expect tab.texts(css("#tally")) == ["$15,751,077"]
  tab.click("Finish")
  tab.click("2021 is left out from age 3 to 4")
  expect tab.texts(css(".effect"))[2] == "+$1,793,995"
  tab.click("Include 2021")
  expect tab.texts(css("#tally")) == ["$17,545,072"]
}
