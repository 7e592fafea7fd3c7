import test_tabs { css, open_tab, wait }
import ./helpers { choose }

with test_tabs

test "every way of going on stops at a factor with no usable data" {
  tab = open_tab("/")
  tab.click("Examples")
  tab.click("A small mutual with patchy records")
  for way in ["Finish", "Play", "2026 at age 6"] {
    tab.click(way)
    wait(3s)
    expect tab.is_visible("Step 1 of 21") and tab.is_disabled("Next")
    tab.click("Back")
  }

  tab.type("Step", "21")
  expect tab.value("Step") == "1" and tab.count(css("td.projected")) == 0
  expect tab.texts(css("#tally")) == ["On hold"]
  expect tab.has_text(css(".choice"), "had paid nothing by age 1")
  tab.click("Assume no growth")
  expect tab.is_focused("Next")
  tab.click("Finish")
  expect tab.texts(css("#tally")) == ["£809,371"]
}

test "leaving out a factor's only year withdraws the projections until a value is chosen" {
  set_time_limit(120s)
  tab = open_tab("/")
  tab.click("Finish")
  tab.click("Growth from age 7 to 8")
  expect tab.texts(css(".effect")) == ["on hold"]
  tab.click("Include 2019")
  expect tab.count(css("td.projected")) == 0 and tab.has_text(css(".choice"), "has been left out")
  for mistake in ["", "5%", "0", "-1", "1,050", "1.00001"] {
    choose(tab, mistake)
    expect tab.is_visible(css("#refusal")) and tab.is_disabled("Next")
  }

  tab.type("Your factor", "0.05")
  expect tab.is_visible("That would mean a fall of 95%.")
  choose(tab, " 1.025 ")
  expect tab.has_text(css(".choice"), "You chose ×1.0250, which is growth of 2.5%.")
  tab.click("Next")
  expect tab.texts(css("td.projected")) == ["4,068,738"]
  tab.click("Back")
  tab.click("Choose again")
  expect tab.is_disabled("Next") and tab.value("Your factor") == ""
}
