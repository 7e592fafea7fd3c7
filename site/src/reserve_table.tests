import test_tabs { BrowserTab, css, open_tab }
import ./helpers { at_the_end, leave_out, shown }

with test_tabs

test "the yearly reserves appear once the triangle is full, and add up however they're rounded" {
  tab = open_tab("/")
  tab.click("2026 at age 7")
  expect not tab.is_visible(css("#reserves"))
  tab.click("Finish")
  expect tab.texts(css(".reserve")).join(" ")
    == "$0 $103,212 $494,258 $819,281 $1,519,245 $3,394,426 $5,020,616 $6,194,034 $17,545,072"
  expect tab.texts(css("#reserves .paid"))[7..] == ["$341,800", "$24,050,600"]
  expect tab.texts(css("#reserves .cost"))[7..] == ["$6,535,834", "$41,595,672"]
  widths = [6, 8].map(n => tab.bounding_box(css("tr:nth-child({n}) .reserve i")).width)
  expect (widths[0] / widths[1] - 3_394_426.0 / 6_194_034.0).abs() < 0.01

  // Rounding each year by itself would give $17,544,000.
  tab.click("Round to $1,000")
  expect tab.texts(css(".reserve")).join(" ")
    == "$0 $103,000 $494,000 $819,000 $1,519,000 † $3,395,000 $5,021,000 $6,194,000 $17,545,000"
  expect tab.texts(css(".to-pay")).join(" ")
    == "0 103,000 494,000 819,000 1,519,000 3,395,000 5,021,000 6,194,000"
  expect tab.texts(css("#tally")) == ["$17,545,000"]
  expect tab.texts(css(".drivers .amount")).join(" ")
    == "$4,441,000 $3,870,000 $4,607,000 $2,376,000 $1,403,000 $685,000 $163,000"
}

test "reserves with cents can be rounded to whole amounts too" {
  tab = at_the_end(
    "Year\t12\t24\t36\n2024\t$100.25\t$200.50\t$220.55\n2025\t$100\t$300\n2026\t$120"
  )
  expect shown(tab, ".reserve") == "$0.00 $30.00 $209.92 $239.92"
  expect shown(tab, "#reserves button[aria-label^='Round to']")
    == "$0.01 $1.00 $1,000.00 $10,000.00"
  tab.click("Round to $1.00")
  expect shown(tab, ".reserve") == "$0.00 $30.00 $210.00 $240.00"
}

test "an exclusion changes only the years that have yet to pass its factor" {
  tab = open_tab("/")
  leave_out(tab, "2021", "3 to 4")
  tab.click("Finish")
  expect tab.texts(css("#reserves .change"))[4..]
    == ["no change", "−$553,858", "−$604,308", "−$635,829", "−$1,793,995"]
}

fn shows_whole_table(tab: BrowserTab) -> Bool {
  panel = tab.bounding_box(css("#reserves header"))
  tab.bounding_box(css("#reserves table")).width < panel.width + 1.0
}

test "a change isn't put on a year that only rounding moved" {
  set_time_limit(120s)
  tab = open_tab("/")
  leave_out(tab, "2019", "1 to 2")
  tab.click("Finish")
  var expected = List<Text>.filled(6, "no change") + ["−$1 rounding only", "−$3,361", "−$3,362"]
  expect tab.texts(css("#reserves .change")) == expected
  expect tab.texts(css(".reserve"))[8] == "$17,541,710"

  tab.click("Round to $10,000")
  expected = List<Text>.filled(7, "no change") + ["too small to show", "−$10,000"]
  expected[2] = "−$10,000 rounding only"
  expect tab.texts(css("#reserves .change")) == expected
  expect [2, 7, 8].map(line => tab.texts(css(".reserve"))[line])
    == ["$490,000", "$6,190,000", "$17,540,000"]

  tab.set_printing(true)
  expect tab.texts(css("#reserves .change")) == expected and shows_whole_table(tab)
  tab.set_printing(false)
  tab.resize(390, 800)
  expect shows_whole_table(tab)
}
