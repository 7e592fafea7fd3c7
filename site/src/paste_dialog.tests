import test_tabs { css, open_tab }

with test_tabs

const pasted = "Year\t12\t24\t36\n2024\t€100.50\t201\t301.50\n2025\t50\t100\t\n2026\t10.01\t\t\n"

test "a pasted triangle is previewed, and then projected to the cent" {
  tab = open_tab("/")
  tab.click("2021 is unusual from age 3 to 4")
  tab.click("Include 2021")
  tab.click("Finish")
  tab.paste(css("#explainer"), pasted)
  expect tab.texts(css(".preview .amount")).join(" ")
    == "€100.50 €201.00 €301.50 €50.00 €100.00 €10.01"
  tab.type("Name", "Valley Surgeons")
  tab.click("Use this triangle")
  expect tab.is_visible("Valley Surgeons") and tab.is_visible("Step 0 of 6")
  tab.click("Finish")
  expect tab.texts(css(".reserve")) == ["€0.00", "€50.00", "€20.02", "€70.02"]
  expect tab.has_text(css("#changes"), "Nothing yet.")
}

test "a mistake is pointed out, and closing the dialog keeps both the draft and the walk" {
  tab = open_tab("/")
  tab.click("Next")
  tab.click("Paste your triangle")
  expect tab.is_disabled("Use this triangle")
  tab.type(css("#payments"), pasted)
  tab.type(css("#payments"), "2025,100,90\n2026,50")
  expect tab.has_text(css(".alert"), "The total paid goes down in 2025.")
  tab.type(css("#payments"), "2025,100,2oo\n2026,50")
  expect tab.is_visible("“2oo” in the row for 2025 isn't an amount.")
  expect tab.is_disabled("Use this triangle")
  tab.press("escape")
  expect tab.is_visible("Step 1 of 36")
  tab.click("Paste your triangle")
  expect tab.value(css("#payments")) == "2025,100,2oo\n2026,50"
}

test "each guess about the layout can be corrected" {
  tab = open_tab("/")
  tab.paste(css("#explainer"), "1990;3.125;4.125\n2000;3.375\n2010")
  tab.click("First column is claim years")
  tab.click("Written as 1.234,56")
  expect tab.texts(css(".preview .amount")).join(" ") == "1,990 3,125 4,125 2,000 3,375 2,010"
  tab.click("First row is ages")
  expect tab.texts(css(".preview .amount")).join(" ") == "2,000 3,375 2,010"
}

test "factors that run away stop the walk with an explanation" {
  tab = open_tab("/")
  tab.paste(css("#explainer"), "2025,1,900000000000000\n2026,5")
  tab.click("Use this triangle")
  tab.click("Finish")
  expect tab.has_text(css("#explainer"), "more than 15 digits") and tab.is_disabled("Next")
}

test "expected recoveries give a negative reserve" {
  tab = open_tab("/")
  tab.paste(css("#explainer"), "2025,100,90\n2026,50")
  tab.click("Use this triangle")
  tab.click("2026 at age 2")
  expect tab.texts(css("#growth")) == ["5 less"]
  tab.click("Next")
  expect tab.is_visible("Expect to recover 5") and tab.texts(css("#tally")) == ["−5"]
}
