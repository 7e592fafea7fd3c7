import test_tabs { css, open_tab, wait }
import ./helpers {
  at_the_end, choose_and_finish, correct, estimate, is_stopped, premium_rows, premium_table, shown,
}

with test_tabs

const cells = "td.projected"
const reserves = ".reserve"
const bridge = ".bridge .amount"

test "a year with a premium and a cell to project is offered, beside every year's loss ratio" {
  set_time_limit(120s)
  tab = at_the_end(premium_table)
  expect shown(tab, "#offers button") == "2025 2026" and not tab.is_visible(css("#no-premium"))
  tab.click("Estimate from premium: 2026")
  expect tab.value("Expected loss ratio for 2026") == ""
  expect shown(tab, "#loss-ratios td") == "2024 400 55.0% 2025 450 73.3% 2026 550 60.0%"
  for refused in ["0.8", "9.9", "500.1", "80.25", ""] {
    tab.type(css("#loss-ratio"), refused)
    tab.click("Use this ratio")
    expect tab.is_visible(css("#ratio-refusal")) and shown(tab, reserves) == "0 30 210 240"
  }

  for taken in ["80", "80%", "80.0"] {
    tab.type(css("#loss-ratio"), taken)
    tab.click("Use this ratio")
    expect shown(tab, reserves) == "0 30 280 310"
    tab.click("Change the ratio: 2026")
    expect shown(tab, "#loss-ratios td") == "2024 400 55.0% 2025 450 73.3% 2026 550 60.0%"
    tab.click("Undo the estimate")
    expect shown(tab, reserves) == "0 30 210 240"
    tab.click("Estimate from premium: 2026")
  }
}

test "a ratio is changed from what it was, and typing takes a refusal away" {
  set_time_limit(120s)
  tab = at_the_end("Year\tPremium\t12\t24\t36\n{premium_rows}")
  estimate(tab, "2026", "80")
  expect shown(tab, "#tally") == "310" and tab.is_focused(css("#explainer"))
  tab.click("Change the ratio: 2026")
  field = css("#loss-ratio")
  expect tab.value(field) == "80.0" and tab.is_focused(field)
  expect shown(tab, "form button") == "Use this ratio Undo the estimate Cancel"
  tab.type(field, "5")
  tab.click("Use this ratio")
  expect shown(tab, "#ratio-refusal")
    == "Enter a percentage from 10 to 500, with a point and at most one decimal."
  expect tab.attribute(field, "aria-invalid") == "true"
  tab.type(field, "60")
  expect not tab.is_visible(css("#ratio-refusal"))
    and tab.attribute(field, "aria-invalid") == "false"
  tab.click("Cancel")
  expect shown(tab, "#tally") == "310" and tab.count(field) == 0
}

test "a year with no premium above 0 isn't offered, and the page says how to paste one" {
  set_time_limit(120s)
  tab = at_the_end(each("2025,100,300\n2026,120", "Year,Premium,1,2\n2025,9,100,300\n2026,0,120"))
  expect tab.has_text(css("#no-premium"), "a column headed “Premium”")
  expect tab.count(css("#offers")) == 0
  tab.click("2026 at age 2")
  expect tab.is_visible(css("#no-premium")) and not tab.is_visible("Estimate from premium")
}

test "an estimate is made at a cell, which shows its working and its drivers" {
  set_time_limit(120s)
  tab = at_the_end(premium_table)
  tab.click("2026 at age 24")
  tab.click("Estimate from premium")
  tab.type(css("#loss-ratio"), "80")
  tab.click("Use this ratio")
  expect tab.texts(css(".equation span")) == [
    "550 premium", "80.0% loss ratio", "440 expected cost",
    "90.9% share by age 24", "36.4% share by age 12", "54.5% rise in share",
    "120 paid by age 12", "440 × 54.5% cost times rise", "360 expected by age 24",
  ]
  tab.click("Next")
  expect tab.texts(css(".equation span"))[5..] == [
    "63.6% rise in share",
    "120 paid by age 12",
    "440 × 63.6% cost times rise",
    "400 expected by age 36",
  ]
  expect shown(tab, ".drivers li") == "2024 120 2025 160" and shown(tab, "td.base") == "120"
  tab.click("Next")
  expect shown(tab, cells) == "330 360 400" and shown(tab, bridge) == "240 +70 310"
  expect shown(tab, ".drivers li") == "2024 150 2025 160"
  expect shown(tab, "#reserves .change") == "no change no change +70 +70"
  expect tab.attribute(css("#curve-2 .ahead"), "d") == "M0.0 70.0L50.0 10.0L100.0 0.0"
  tab.click("2026 at age 36")
  tab.click("Undo the estimate")
  expect shown(tab, cells) == "330 300 330"
}

test "estimates follow the exclusions, are listed last in the triangle's order, and are saved" {
  set_time_limit(120s)
  tab = at_the_end(premium_table)
  estimate(tab, "2026", "80")
  tab.click("Growth from age 12 to 24")
  expect tab.texts(css(".effect"))[1] == "−40"
  tab.click("Include 2025")
  expect shown(tab, cells) == "330 320 360" and shown(tab, "#tally") == "270"
  tab.click("Finish")
  estimate(tab, "2025", "110")
  for _ in 0..2 {
    expect shown(tab, reserves) == "0 45 240 285" and shown(tab, bridge) == "240 −66 +15 +96 285"
    expect tab.texts(css(".decision b")) == [
      "Left 2025 out of age 12 to 24",
      "Estimated 2025 from premium",
      "Estimated 2026 from premium",
    ]
    tab.reload()
  }

  tab.click("Change the ratio: 2026")
  expect shown(tab, "#loss-ratios td") == "2024 400 55.0% 2025 450 73.3% 2026 550 48.0%"
  tab.type(css("#loss-ratio"), "60")
  tab.click("Use this ratio")
  expect shown(tab, bridge) == "240 −66 +15 +36 225"
  tab.click("Undo: Estimated 2025 from premium")
  tab.click("Undo: Estimated 2026 from premium")
  expect shown(tab, bridge) == "240 −66 174"
}

test "an estimate is kept when its year turns out to have paid nothing, and gets no warning" {
  set_time_limit(120s)
  tab = at_the_end(premium_table)
  estimate(tab, "2026", "80")
  expect correct(tab, premium_table.replace("120", "0")) == "Kept: Estimated 2026 from premium"
  expect shown(tab, cells) == "330 240 280" and shown(tab, reserves) == "0 30 280 310"
  expect shown(tab, bridge) == "30 +280 310" and tab.count(css(".alert")) == 0
  tab.click("Download the working")
  expect not tab.downloads()[0].text().contains("Nothing has been paid")
  tab.click("Undo: Estimated 2026 from premium")
  expect shown(tab, "#tally") == "30"
  expect tab.has_text(css("#reserves .alert"), "Nothing has been paid for 2026")
}

test "an estimate is dropped with its premium" {
  set_time_limit(120s)
  tab = at_the_end(premium_table)
  estimate(tab, "2026", "80")
  expect correct(tab, premium_table.replace("550", "")) == "Dropped: Estimated 2026 from premium"
  expect shown(tab, reserves) == "0 30 210 240"
}

test "an estimate waits for a new spare age's factor, and then takes it in" {
  set_time_limit(120s)
  tab = at_the_end(premium_table)
  estimate(tab, "2026", "80")
  longer = premium_table.replace("\tP", "\tTail\tP").replace("\t4", "\t\t4").replace("\t5", "\t\t5")
  expect correct(tab, longer) == "Kept: Estimated 2026 from premium"
  expect shown(tab, "#tally") == "On hold"
  choose_and_finish(tab, "1.1")
  expect shown(tab, reserves) == "22 63 295 380" and shown(tab, bridge) == "240 +88 +52 380"
  expect shown(tab, "#offers button") == "2024 2025 2026 at 80.0%"
}

test "a factor below 1 can give a negative reserve from premium" {
  set_time_limit(120s)
  tab = at_the_end(premium_table.replace("220", "160"))
  estimate(tab, "2025", "40")
  expect shown(tab, reserves) == "0 −45 120 75"
}

const zero_factor = "One of its remaining factors is 0"
const negative_cell = "Its factors and its loss ratio would make one of its cells negative."

test "a negative cell or a factor of 0 stops the page, until the estimate is undone" {
  set_time_limit(120s)
  (paid, reason, total) = each(("20", negative_cell, "−360"), ("0", zero_factor, "−420"))
  message = "2026 can't be estimated from premium. {reason}"
  tab = at_the_end(premium_table.replace("220", paid))
  estimate(tab, "2026", "80")
  expect is_stopped(tab, message) and tab.is_disabled("Next")
  tab.click("Back")
  tab.reload()
  expect is_stopped(tab, message)
  tab.click("Undo the estimate")
  expect shown(tab, "#tally") == total and not tab.is_visible(css("#stopped"))
}

test "an exclusion can stop two estimates, which are named in turn" {
  set_time_limit(120s)
  tab = at_the_end(premium_table.replace("2024", "2023\t100\t200\t0\n2024"))
  estimate(tab, "2026", "10")
  estimate(tab, "2025", "10")
  tab.click("Growth from age 24 to 36")
  expect tab.texts(css(".effect"))[1] == "on hold"
  tab.click("Include 2024")
  for year in ["2025", "2026"] {
    expect is_stopped(tab, "{year} can't be estimated from premium. {zero_factor}")
    tab.click("Undo the estimate")
  }

  expect shown(tab, "#tally") == "−420"
}

test "a cell past 15 digits stops the page, and a lower ratio mends that" {
  set_time_limit(120s)
  tab = at_the_end(premium_table.replace("550", "550000000000000"))
  estimate(tab, "2026", "500")
  expect is_stopped(
    tab,
    "2026 can't be estimated from premium. One of its cells would have more than 15 digits.",
  )
  tab.click("Change the ratio")
  tab.type(css("#loss-ratio"), "80")
  tab.click("Use this ratio")
  expect shown(tab, "#tally") == "280,000,000,000,030"
}

test "the page holds still while a ratio is typed, and that's never taken to another year" {
  set_time_limit(120s)
  tab = open_tab("/")
  tab.click("2020 at age 8")
  tab.click("Play")
  tab.click("Estimate from premium")
  tab.type(css("#loss-ratio"), "80")
  wait(10s)
  expect tab.value("Expected loss ratio for 2021") == "80"
  tab.click("2026 at age 2")
  tab.click("Estimate from premium")
  expect tab.value("Expected loss ratio for 2026") == ""
}

test "an open form follows another tab's decisions, and closes with its triangle" {
  set_time_limit(120s)
  tab = at_the_end(premium_table)
  other = open_tab("/")
  tab.click("Estimate from premium: 2026")
  estimate(other, "2025", "110")
  tab.type(css("#loss-ratio"), "80")
  tab.click("Use this ratio")
  expect shown(other, reserves) == "0 45 280 325"
  tab.click("Change the ratio: 2026")
  _ = correct(other, "2025,100,300\n2026,120")
  expect shown(tab, "#tally") == "240" and tab.count(css("#loss-ratio")) == 0
}

test "the form and the estimated years fit a phone" {
  set_time_limit(120s)
  tab = open_tab("/")
  tab.resize(390, 800)
  tab.click("Finish")
  estimate(tab, "2026", "78")
  tab.click("Estimate from premium: 2025")
  expect not tab.overflows_horizontally(css("html, #bases, #loss-ratios"))
}
