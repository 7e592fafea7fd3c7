import test_tabs { css, open_tab }
import ./helpers {
  add_tail, at_the_end, change_tail, choose_and_finish, correct, estimate, is_stopped, plain_table,
  premium_table, shown,
}

with test_tabs

const cells = "td.projected"
const reserves = ".reserve"
const bridge = ".bridge .amount"

test "a tail is in every reserve, adds no age and no step, and can be undone" {
  set_time_limit(120s)
  tab = at_the_end(plain_table)
  before = tab.screen()
  add_tail(tab, "10")
  expect shown(tab, "#triangle thead th") == "Age 12 24 36 Still to pay"
  expect tab.is_visible("Step 6 of 6") and shown(tab, ".derived") == "×2.5000 ×1.1000"
  expect shown(tab, cells) == "330 300 330" and shown(tab, "td.to-pay") == "22 63 243"
  expect shown(tab, reserves) == "22 63 243 328" and shown(tab, "#tally") == "328"
  expect shown(tab, "#answer") == "Set aside 328" and shown(tab, ".cost") == "242 363 363 968"
  expect shown(tab, "#reserves .change") == "+22 +33 +33 +88"
  expect shown(tab, bridge) == "240 +88 328"
  expect shown(tab, ".decision b") == "Added a tail of 10% after age 36"
  expect shown(tab, ".decision small") == "A further growth of ×1.1000"
  expect shown(tab, ".drivers li") == "2024 120 2025 120 Your choice 88"
  tab.click(each("Undo the tail", "Undo: Added a tail of 10% after age 36"))
  expect shown(tab, reserves) == "0 30 210 240" and tab.screen() == before
  expect tab.has_text(css("#explainer"), "nothing for payments after age 36.")
}

test "a tail has no default, and one that's refused changes nothing" {
  set_time_limit(120s)
  tab = at_the_end(plain_table)
  tab.click("Add a tail")
  expect tab.value("Growth after age 36, in percent") == ""
  for refused in ["0", "-5", "100.1", "1.05", ""] {
    tab.type(css("#tail"), refused)
    tab.click("Use this tail")
    expect tab.is_visible(css("#tail-refusal")) and shown(tab, reserves) == "0 30 210 240"
  }

  tab.click("Cancel")
  for taken in ["10", "10%", "10.0"] {
    add_tail(tab, taken)
    expect shown(tab, "#tally") == "328"
    tab.click("Undo the tail")
  }

  add_tail(tab, "100")
  expect shown(tab, reserves) == "220 360 540 1,120"
  change_tail(tab, "0.1")
  expect shown(tab, "#tally") == "241"
  change_tail(tab, "0")
  expect tab.is_visible(css("#tail-refusal")) and shown(tab, "#tally") == "241"
}

test "a tail is changed from what it was, and typing takes a refusal away" {
  set_time_limit(120s)
  tab = at_the_end(plain_table)
  add_tail(tab, "10")
  expect tab.is_focused(css("#explainer"))
  tab.click("Change the tail")
  expect tab.value(css("#tail")) == "10%" and tab.is_focused(css("#tail"))
  tab.type(css("#tail"), "0")
  tab.click("Use this tail")
  expect shown(tab, "#tail-refusal")
    == "Enter a percentage from 0.1 to 100, with a point and at most one decimal."
  tab.type(css("#tail"), "5")
  expect not tab.is_visible(css("#tail-refusal"))
  tab.click("Cancel")
  expect shown(tab, "#tally") == "328"
}

test "a tail is listed before the exclusions, whichever came first, and is saved" {
  set_time_limit(120s)
  is_tail_first = each(true, false)
  tab = at_the_end(plain_table)
  if is_tail_first { add_tail(tab, "10") }
  tab.click("Growth from age 12 to 24")
  expect tab.texts(css(".effect"))[1] == if is_tail_first { "−73" } else { "−66" }
  tab.click("Include 2025")
  tab.click("Finish")
  if not is_tail_first { add_tail(tab, "10") }
  for _ in 0..2 {
    expect shown(tab, reserves) == "22 63 170 255" and shown(tab, bridge) == "240 +88 −73 255"
    tab.reload()
  }

  change_tail(tab, "50")
  expect shown(tab, bridge) == "240 +440 −99 581"
  tab.click("Undo the tail")
  expect shown(tab, "#tally") == "174"
}

test "a tail is kept through a correction, unless that adds an age" {
  set_time_limit(120s)
  tab = at_the_end(plain_table)
  add_tail(tab, "10")
  if each(true, false) {
    expect correct(tab, plain_table.replace("120", "200"))
      == "Kept: Added a tail of 10% after age 36"
    expect shown(tab, reserves) == "22 63 405 490" and shown(tab, bridge) == "380 +110 490"
  } else {
    expect correct(tab, plain_table.replace("36", "36\t48").replace("220", "220\t242"))
      == "Dropped: Added a tail of 10% after age 36"
    expect shown(tab, reserves) == "0 63 243 306"
  }
}

test "a tail comes on top of a chosen value" {
  set_time_limit(120s)
  tab = at_the_end(plain_table.replace("36", "36\t48"))
  choose_and_finish(tab, "1.5")
  add_tail(tab, "20")
  expect shown(tab, reserves) == "176 294 474 944" and shown(tab, bridge) == "240 +440 +264 944"
  expect shown(tab, ".drivers .amount") == "120 120 704"
}

// These are the figures that a column headed "Tail" gives, with 1.1 chosen for it.
test "a year from premium keeps its expected cost, and has more of it unpaid" {
  set_time_limit(120s)
  tab = at_the_end(premium_table)
  estimate(tab, "2026", "80")
  add_tail(tab, "10")
  expect shown(tab, reserves) == "22 63 295 380" and shown(tab, bridge) == "240 +88 +52 380"
  expect shown(tab, cells) == "330 338 375" and shown(tab, "#bases td") == "2026 550 80.0% 66.9%"
  expect shown(tab, ".drivers li") == "2024 139 2025 146 Your choice 95"
  expect shown(tab, "#offers button") == "2025 2026 at 80.0%"
  tab.click("Change the ratio: 2026")
  expect shown(tab, "#loss-ratios td") == "2024 400 60.5% 2025 450 80.7% 2026 550 66.0%"
  tab.click("2026 at age 36")
  expect tab.texts(css(".equation span"))[3..6]
    == ["90.9% share by age 36", "33.1% share by age 12", "57.9% rise in share"]
  expect tab.has_text(css("#explainer"), "from there on, including a tail of 10%.")
}

test "a tail leaves the chart as it was" {
  set_time_limit(120s)
  tab = at_the_end(plain_table)
  before = (shown(tab, ".level"), tab.attribute(css("#curve-2 .ahead"), "d"))
  add_tail(tab, "100")
  expect (shown(tab, ".level"), tab.attribute(css("#curve-2 .ahead"), "d")) == before
}

test "a tail makes nothing of a year that had paid nothing by the last age, and the page says so" {
  set_time_limit(120s)
  tab = at_the_end("2024,0,0\n2025,100,200\n2026,120")
  expect tab.count(css(".alert")) == 0
  add_tail(tab, "10")
  expect shown(tab, reserves) == "0 20 144 164"
  expect tab.has_text(css("#reserves .alert"), "Nothing has been paid for 2024,")
}

test "a tail that takes a figure past 15 digits stops the page, until it's undone or lowered" {
  set_time_limit(120s)
  message = "With a tail of 20%, 2025's payments would have more than 15 digits."
  tab = at_the_end("Year\t1\t2\n2025\t900000000000000\t900000000000000\n2026\t1")
  expect shown(tab, "#tally") == "0"
  add_tail(tab, "10")
  expect shown(tab, "#tally") == "90,000,000,000,000"
  change_tail(tab, "20")
  expect is_stopped(tab, message) and tab.is_disabled("Next")
  change_tail(tab, "10")
  expect shown(tab, "#answer") == "Set aside 90,000,000,000,000"
  change_tail(tab, "20")
  tab.click("Back")
  tab.reload()
  expect is_stopped(tab, message)
  tab.click("Undo the tail")
  expect shown(tab, "#answer") == "Set aside 0" and not tab.is_visible(css("#stopped"))
}

test "a tail that takes a year from premium past 15 digits can be undone there too" {
  set_time_limit(120s)
  tab = at_the_end("Year,Premium,1,2\n2025,1,1,1\n2026,900000000000000,1")
  estimate(tab, "2026", "500")
  add_tail(tab, "50")
  expect is_stopped(
    tab,
    "2026 can't be estimated from premium. With a tail of 50%, its payments would have more than 15 digits.",
  )
  (button, answer) = each(("Undo the tail", "Set aside 0"), ("Undo the estimate", "Set aside 1"))
  tab.click(button)
  expect shown(tab, "#answer") == answer
}

test "an open form keeps another tab's decisions, and fits a phone" {
  set_time_limit(120s)
  tab = at_the_end(premium_table)
  tab.resize(390, 800)
  other = open_tab("/")
  tab.click("Add a tail")
  estimate(other, "2026", "80")
  expect not tab.overflows_horizontally(css("html"))
  tab.type(css("#tail"), "10")
  tab.click("Use this tail")
  expect shown(other, reserves) == "22 63 295 380"
}
