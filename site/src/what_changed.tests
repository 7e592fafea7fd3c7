import test_tabs { css, open_tab }
import ./helpers { at_the_end, at_the_start, choose_and_finish, leave_out, shown }

with test_tabs

test "each exclusion is listed with its effect, and can be undone" {
  tab = open_tab("/")
  tab.click("Finish")
  expect tab.has_text(css("#changes"), "Nothing yet.") and not tab.is_visible(css("#difference"))
  leave_out(tab, "2021", "3 to 4")
  leave_out(tab, "2019", "6 to 7")
  expect tab.texts(css(".decision b"))
    == ["Left 2021 out of age 3 to 4", "Left 2019 out of age 6 to 7"]
  expect tab.texts(css(".decision small")) == ["×1.6572 became ×1.4960", "×1.0606 became ×1.0640"]
  expect tab.texts(css(".bridge .amount"))
    == ["$17,545,072", "−$1,793,995", "+$101,608", "$15,852,685"]

  // The first decision's bar hangs from the end of the starting one, and is a tenth as long.
  [start, fall] = [1, 2].map(n => tab.bounding_box(css(".bridge li:nth-child({n}) i")))
    else panic("there are two")
  expect (start.x + start.width - fall.x - fall.width).abs() < 1.0
  expect (100.0 * fall.width / start.width).round() == 10.0

  tab.click("Undo: Left 2021 out of age 3 to 4")
  expect tab.texts(css(".bridge .amount")) == ["$17,545,072", "+$107,301", "$17,652,373"]
  tab.click("Finish")
  expect tab.texts(css("#difference")) == ["Your decisions raised the reserve by $107,301."]
}

test "a chosen factor is listed, and answers for its part of the reserve" {
  tab = open_tab("/")
  leave_out(tab, "2019", "7 to 8")
  choose_and_finish(tab, "1.01")
  expect tab.texts(css(".decision small")) == ["×1.0260 became ×1.0100, by your choice"]
  expect tab.texts(css("#difference")) == ["Your decisions lowered the reserve by $590,746."]
  expect tab.texts(css(".drivers .chosen")) == ["Your choice $369,186"]
}

test "there's a reserve with no breakdown if the starting one is too large" {
  tab = at_the_start("Year\t1\t2\n2024\t1\t900000000000000\n2025\t100\t200\n2026\t1000")
  leave_out(tab, "2024", "1 to 2")
  tab.click("Finish")
  expect shown(tab, ".reserve") == "0 0 1,000 1,000" and tab.count(css("#reserves .change")) == 0
  expect shown(tab, "#changes p")
    == "Without your decisions the figures are too large to work out, so there's nothing to compare."
}

test "a decision whose effect is rounded away is nowhere called no change" {
  tab = at_the_end("2023,100,250,275\n2024,100,200,220\n2025,100,300\n2026,120")
  tab.click("Round to 1,000")
  tab.click("Growth from age 1 to 2")
  expect tab.texts(css(".effect")) == ["no change", "too small to show", "too small to show"]

  // 2023 grew by just the average, so leaving it out really changes nothing.
  tab.click("Include 2023")
  expect tab.count(css(".reserve")) == 5 and tab.count(css("#reserves .change")) == 0
  tab.click("Include 2024")
  expect tab.texts(css(".decision .amount")) == ["no change", "too small to show"]
  expect tab.texts(css("#reserves .change"))
    == ["no change", "no change", "no change", "too small to show", "too small to show"]
}
