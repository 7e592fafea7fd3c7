import json
import test_tabs { css, open_tab, wait }
import ./choices { Choices }
import ./helpers { add_tail, at_the_end, at_the_start, leave_out, shown, tab_with_save }
import ./session { Saved }
import ./sources { Source }

with test_tabs

test "the factors are derived one by one, and then the cells are filled one by one" {
  tab = open_tab("/")
  expect tab.is_disabled("Back") and tab.count(css(".derived")) == 0
  tab.click("Next")
  expect tab.texts(css(".derived")) == ["×3.6669"]
  tab.type("Step", "7")
  expect tab.count(css(".derived")) == 7 and tab.count(css("td.projected")) == 0
  tab.click("Next")
  expect tab.texts(css("td.projected")) == ["4,072,712"]
  expect tab.texts(css("#tally")) == ["$103,212"]
  tab.click("Back")
  expect tab.count(css("td.projected")) == 0 and tab.texts(css("#tally")) == ["$0"]
}

test "the textbook triangle gives the published factors and reserve" {
  tab = open_tab("/")
  tab.click("Finish")
  tab.click("Examples")
  tab.click("Taylor and Ashe's textbook triangle")
  tab.click("Finish")
  expect tab.texts(css(".derived")).join(" ")
    == "×3.4906 ×1.7473 ×1.4574 ×1.1739 ×1.1038 ×1.0863 ×1.0539 ×1.0766 ×1.0177"
  expect tab.texts(css("#tally")) == ["18,680,856"]
}

test "the example in README.md runs as shown" {
  tab = at_the_end("Year,12,24,36\n2024,100,200,220\n2025,100,300\n2026,120\n")
  expect shown(tab, "#answer") == "Set aside 240" and tab.count(css(".alert")) == 0
  expect shown(tab, ".derived") == "×2.5000 ×1.1000" and shown(tab, ".cost") == "220 330 330 880"
  expect shown(tab, ".reserve") == "0 30 210 240"
  leave_out(tab, "2025", "12 to 24")
  expect shown(tab, ".derived") == "×2.0000 ×1.1000" and shown(tab, "#tally") == "174"
  expect shown(tab, ".decision b") == "Left 2025 out of age 12 to 24"
  expect shown(tab, ".bridge .amount") == "240 −66 174"
}

test "playing stops at a pause, at any other move, and at the end" {
  set_time_limit(120s)
  tab = open_tab("/")
  tab.click("Play")
  wait(2s)
  tab.click("Pause")
  wait(5s)
  expect tab.is_visible("Step 3 of 36")
  tab.click("Play")
  tab.click("Back")
  wait(5s)
  expect tab.is_visible("Step 3 of 36")
  tab.click("Play")
  wait(1m)
  expect tab.is_visible("Step 36 of 36") and tab.is_disabled("Play")
}

test "a projected cell lights up the records behind it" {
  tab = open_tab("/")
  tab.click("2021 at age 8")
  expect tab.texts(css("td.evidence")) == ["3,622,900", "3,717,100"]
  expect tab.texts(css("td.earlier-evidence:not(.evidence)"))
    == ["3,427,600", "3,730,700", "3,969,500"]
}

test "an arrow key moves one step, even on the slider, but not from inside a text field" {
  tab = open_tab("/")
  for key in ["right", "right", "right", "left"] { tab.press(key) }
  expect tab.is_visible("Step 2 of 36")
  tab.press_in("Step", "right")
  expect tab.is_visible("Step 3 of 36")
  leave_out(tab, "2019", "7 to 8")
  tab.press_in("Your factor", "left")
  expect tab.is_visible("Step 7 of 36")
}

test "in a narrow window the triangle scrolls to the current cell, and the page fits" {
  tab = open_tab("/")
  tab.resize(390, 800)
  tab.type("Step", "35")
  wait(1s)
  current = tab.bounding_box(css("#triangle [aria-current]"))
  expect 0.0 < current.x and current.x + current.width < 390.0
  expect not tab.overflows_horizontally(css("html"))

  // At this width the last column is pinned, and mustn't cover the cell.
  tab.resize(700, 800)
  tab.type("Step", "1")
  tab.type("Step", "35")
  wait(1s)
  beside = tab.bounding_box(css("#triangle [aria-current]"))
  expect beside.x + beside.width <= tab.bounding_box(css("tr:last-child .to-pay")).x
}

test "the largest triangle is shown whole" {
  set_time_limit(240s)
  rows = List.filled_by(60, year => {
    "{1967 + year}\t"
      + List.filled_by(60 - year, age => "{(age + 1) * 1_000_000_000_000}").join("\t")
  })

  tab = at_the_start(rows.join("\n"))
  tab.click("Next")
  expect tab.count(css(".growth")) == 59
  tab.click("Finish")

  // Every year pays a trillion at every age, and 1,770 cells are missing.
  expect tab.count(css(".reserve")) == 61
  expect tab.texts(css("#tally")) == ["1,770,000,000,000,000"]
}

test "the largest triangle can have every open year estimated from premium" {
  set_time_limit(300s)
  var text = "Year\tPremium\t{List.filled_by(60, age => "{age + 1}").join("\t")}"
  var made = Choices {}
  for year in 0..60 {
    paid = List.filled_by(60 - year, age => "{(age + 1) * 1_000_000_000_000}")
    text.add("\n{1967 + year}\t120000000000000\t{paid.join("\t")}")
    if year > 0 { made.loss_ratios[year] = 100 }
  }

  saved = Saved { ..Saved(Source { ..sources.examples[0], title: "Mine", text }), choices: made }
  tab = tab_with_save(json.encode(saved))
  tab.click("Finish")

  // Each of the 1,770 missing cells adds a sixtieth of the premium.
  expect tab.texts(css("#tally")) == ["3,540,000,000,000,000"]
  expect tab.count(css(".decision")) == 59 and tab.count(css("#bases tbody tr")) == 59
  tab.click("Download the working")
  expect tab.downloads()[0].text().contains("2026,120000000000000,100.0,98.3")
  tab.click("Growth from age 1 to 2")
  expect tab.texts(css(".effect")) == List.filled(59, "no change")

  on_screen = tab.texts(css("#triangle tr, #reserves tr"))
  tab.resize(965, 725)
  tab.set_printing(true)
  expect tab.texts(css("#triangle tr, #reserves tr")) == on_screen
  room = tab.bounding_box(css(".records hgroup"))
  expect tab.bounding_boxes(css("table")).all(table => table.width < room.width + 1.0)
}

test "the largest triangle can have the largest tail, and still fits the paper" {
  set_time_limit(300s)
  rows = List.filled_by(60, year => {
    "{1967 + year}\t"
      + List.filled_by(60 - year, age => "{(age + 1) * 8_000_000_000_000}").join("\t")
  })

  tab = at_the_end(rows.join("\n"))
  add_tail(tab, "100")

  // Each of the 60 years reaches 480 trillion, and then doubles.
  expect tab.texts(css(".bridge .amount"))
    == ["14,160,000,000,000,000", "+28,800,000,000,000,000", "42,960,000,000,000,000"]
  tab.resize(965, 725)
  tab.set_printing(true)
  room = tab.bounding_box(css(".records hgroup"))
  expect tab.bounding_boxes(css("table")).all(table => table.width < room.width + 1.0)
}

test "clicking and typing at random never breaks the page" {
  set_time_limit(240s)
  open_tab("/").run_random_steps(80)
}

test "the records are shown as they were given, gaps and all" {
  tab = at_the_start("2024,,1200.5,3000\n2025,0,70\n2026,9")
  expect tab.texts(css("td.recorded")) == ["no record", "1,200.5", "3,000.0", "0.0", "70.0", "9.0"]
}

test "after a look back, Next goes on from there and keeps the later figures" {
  tab = open_tab("/")
  tab.click("Finish")
  tab.click("Growth from age 2 to 3")
  tab.click("Next")
  expect tab.is_visible("Step 3 of 36") and tab.count(css("td.projected")) == 28
}
