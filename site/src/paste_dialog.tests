import test_tabs { BrowserTab, css, open_tab }
import ./helpers {
  at_the_end, at_the_start, choose, choose_and_finish, estimate, leave_out, padded_rows,
  paste_and_use, plain_table, premium_rows, premium_table, previewing, shown, three_rows,
  use_and_finish,
}

with test_tabs

fn headings_in(tab: BrowserTab) -> Text { tab.texts(css(".preview thead th"))[1..].join("\t") }

// From a paste to its reserve

const pasted = "Year\t12\t24\t36\n2024\t€100.50\t201\t301.50\n2025\t50\t100\t\n2026\t10.01\t\t\n"

test "a pasted triangle is previewed, and then projected to the cent" {
  set_time_limit(120s)
  tab = open_tab("/")
  tab.click("2021 is unusual from age 3 to 4")
  tab.click("Include 2021")
  tab.click("Finish")
  tab.paste(css("#explainer"), pasted)
  expect tab.texts(css(".preview .amount")).join(" ")
    == "€100.50 €201.00 €301.50 €50.00 €100.00 €10.01"
  tab.type("Name", "Valley Surgeons")
  tab.click("Use this triangle")
  expect tab.is_visible("Valley Surgeons") and tab.is_visible("Step 0 of 6")
  tab.click("Finish")
  expect tab.texts(css(".reserve")) == ["€0.00", "€50.00", "€20.02", "€70.02"]
  expect tab.has_text(css("#changes"), "Nothing yet.")
}

test "factors that run away stop the walk with an explanation" {
  tab = at_the_end("2025,1,900000000000000\n2026,5")
  expect tab.has_text(css("#explainer"), "more than 15 digits") and tab.is_disabled("Next")
}

test "expected recoveries give a negative reserve" {
  tab = at_the_start("2025,100,90\n2026,50")
  tab.click("2026 at age 2")
  expect tab.texts(css("#growth")) == ["5 less"]
  tab.click("Next")
  expect tab.is_visible("Expect to recover 5") and tab.texts(css("#tally")) == ["−5"]
}

test "a list gives its reserve under a title with a date, or with names such as 2023 - 2024" {
  (list, names, title_count) = each(
    (
      "Paid claims at 31 December 2026\nYear, 12, 24, 36\n2024, 100, 200, 220\n2025, 100, 300\n2026, 120",
      "2024;2025;2026",
      1,
    ),
    (
      "Year,12,24,36\n2023 - 2024,100,200,220\n2024 - 2025,100,300\n2025 - 2026,120",
      "2023 - 2024;2024 - 2025;2025 - 2026",
      0,
    ),
  )
  tab = previewing(list)
  expect tab.texts(css(".preview b")).join(";") == names and tab.count(css(".alert")) == 0
  use_and_finish(tab)
  expect shown(tab, ".reserve") == "0 30 210 240"
  expect tab.count(css("#reserves .titles p")) == title_count
}

// Drafts

test "a mistake is pointed out, and closing the dialog keeps both the draft and the walk" {
  set_time_limit(120s)
  tab = open_tab("/")
  tab.click("Next")
  tab.click("Paste your triangle")
  expect tab.is_disabled("Use this triangle")
  tab.type(css("#payments"), pasted)
  tab.type(css("#payments"), "2025,100,90\n2026,50")
  expect tab.has_text(css(".alert"), "The total paid goes down in 2025.")
  tab.type(css("#payments"), "2025,100,2oo\n2026,50")
  expect tab.is_visible("“2oo” in the row for 2025 isn't an amount.")
  expect tab.is_disabled("Use this triangle")
  tab.press("escape")
  expect tab.is_visible("Step 1 of 36")
  tab.click("Paste your triangle")
  expect tab.value(css("#payments")) == "2025,100,2oo\n2026,50"
}

test "the dialog doesn't bring back a payment that another tab has corrected" {
  set_time_limit(120s)
  (tab, other) = (open_tab("/"), open_tab("/"))
  paste_and_use(tab, "2025,100,200\n2026,120")
  paste_and_use(other, "2025,100,250\n2026,120")
  tab.click("Paste your triangle")
  tab.type("Name", "Valley Surgeons")
  tab.click("Use this triangle")
  expect tab.texts(css("td.recorded")) == ["100", "250", "120"]
}

test "unless it holds an unused draft, the dialog shows the triangle that's open" {
  set_time_limit(120s)
  (tab, other) = (open_tab("/"), open_tab("/"))
  for (pasted_in, latest) in [(tab, 1), (tab, 2), (other, 3)] {
    paste_and_use(pasted_in, "2025,100,200\n2026,{latest}")
    if latest == 2 { tab.click("Undo") }

    for viewer in [tab, other] {
      records = viewer.texts(css("td.recorded"))
      viewer.click("Paste your triangle")
      expect viewer.texts(css(".preview .amount")) == records
      viewer.click("Cancel")
    }
  }

  tab.paste(css("#explainer"), "2025,7,8\n2026,9")
  tab.click("Cancel")
  tab.click("Paste your triangle")
  expect tab.texts(css(".preview .amount")) == ["7", "8", "9"]
}

// The boxes that correct a guess

test "each guess about the layout can be corrected" {
  tab = previewing("1990;3.125;4.125\n2000;3.375\n2010")
  tab.click("First column is claim years")
  tab.click("Written as 1.234,56")
  expect tab.texts(css(".preview .amount")).join(" ") == "1,990 3,125 4,125 2,000 3,375 2,010"
  tab.click("First row is ages")
  expect tab.texts(css(".preview .amount")).join(" ") == "2,000 3,375 2,010"
}

test "“First row is ages” overrides the guess, and means the row after the titles" {
  tab = previewing("Paid\nYear\t6\t12\t24\n{three_rows}")
  tab.click("First row is ages")
  expect tab.texts(css(".preview b")) == ["Year", "2024", "2025", "2026"]
  tab.click("Cancel")
  tab.paste(css("#explainer"), "Paid\nOrigin\t6\t12\t24\n{three_rows}")
  expect tab.texts(css(".preview b")) == ["Origin", "2024", "2025", "2026"]
  tab.click("First row is ages")
  use_and_finish(tab)
  tab.reload()
  expect tab.texts(css("#tally")) == ["240"]
}

test "pasting in one more year doesn't turn 1.500 back into one and a half" {
  set_time_limit(120s)
  tab = previewing("2025\t1.500\t2.500\n2026\t1.600")
  tab.click("Written as 1.234,56")
  tab.click("Use this triangle")
  tab.click("Paste your triangle")
  tab.paste(css("#payments"), "\n2027\t1.800")
  expect tab.texts(css(".preview .amount")) == ["1,500", "2,500", "1,600", "1,800"]
}

const ticks: List<Text> = [
  "First row is ages",
  "First column is claim years",
  "Written as 1.234,56",
]

test "a tick lasts through every edit, until the whole text is pasted over" {
  set_time_limit(120s)
  tick = ticks[each(0..ticks.size)]
  rows = "1990\t3.125\t4.125\t5.125\n2000\t€3.375\t4.375\n2010\t3.625"
  tab = previewing(rows)
  at_first = ticks.map(it => tab.is_checked(it))
  tab.click(tick)
  chosen = ticks.map(it => tab.is_checked(it))
  tab.click("Use this triangle")
  tab.reload()
  tab.click("Paste your triangle")
  tab.type(css("#payments"), "{rows}\n2020")
  tab.paste(css("#payments"), "\t3.875")
  expect ticks.map(it => tab.is_checked(it)) == chosen

  tab.press_in(css("#payments"), "ctrl+a")
  tab.paste(css("#payments"), rows)
  expect tab.value(css("#payments")) == rows and ticks.map(it => tab.is_checked(it)) == at_first
}

test "what the member hasn't ticked is guessed again after an edit" {
  set_time_limit(120s)
  tab = previewing("2025\t1.500\t2.500\n2026\t1.600")
  tab.click("Written as 1.234,56")
  tab.click("Use this triangle")
  tab.click("Paste your triangle")
  tab.type(css("#payments"), "Year\t6\t12\n2025\t1.500\t2.500\n2026\t1.600")
  expect tab.texts(css(".preview .amount")) == ["1,500", "2,500", "1,600"]
}

test "pasting over text with Windows line endings forgets the ticks too" {
  set_time_limit(120s)
  tab = previewing("2025\t1.500 €\t2.500 €\r\n2026\t1.600 €")
  tab.click("Written as 1.234,56")
  tab.press_in(css("#payments"), "ctrl+a")
  tab.paste(css("#payments"), "2025\t1.25\t2.5\n2026\t1.75")
  expect tab.texts(css(".preview .amount")) == ["1.25", "2.50", "1.75"]
}

// Titles

test "the ages under a title aren't counted as a claim year, even after a reload" {
  tab = previewing("Paid claims ($000)\t\t\t\nClaim year\t12\t24\t36\n{padded_rows}")
  expect tab.texts(css("#titles")) == ["Read as a title, and left out: “Paid claims ($000)”"]
  expect tab.count(css(".alert")) == 0
  use_and_finish(tab)
  for _ in 0..2 {
    expect tab.texts(css(".reserve")) == ["0", "30", "210", "240"]
    expect tab.texts(css(".derived")) == ["×2.5000", "×1.1000"]
    expect tab.is_visible("Growth from age 12 to 24") and tab.is_visible("Growth from age 24 to 36")
    expect tab.texts(css(".drivers li")) == ["2024 120", "2025 120"]
    tab.reload()
  }
}

test "under a title, a heading past the data still stops for a choice" {
  tab = open_tab("/")
  tab.paste(
    css("#explainer"),
    "Paid claims ($000)\t\t\t\nClaim year\t12\t24\t36\t48\n{padded_rows}",
  )
  use_and_finish(tab)
  expect tab.texts(css("#tally")) == ["On hold"]
  expect tab.has_text(css("#explainer h2"), "age 36 to 48")
  choose_and_finish(tab, "1.1")
  expect tab.texts(css(".reserve")) == ["22", "63", "243", "328"]
}

test "every title is quoted as left out" {
  titles = "Harbor Mutual\nPaid claims at 31 December 2026\n\n\tAge in months"
  tab = previewing("{titles}\nClaim year\t12\t24\t36\n{three_rows}")
  expect tab.texts(css("#titles")) == [
    "Read as a title, and left out: “Harbor Mutual”, “Paid claims at 31 December 2026”, “Age in months”",
  ]
  use_and_finish(tab)
  expect tab.texts(css("#tally")) == ["240"]
}

test "no payments are taken for a title or for ages" {
  (payments, reserves) = each(
    ("2024\t12\t24\t36\n2025\t100\t300\n2026\t120", "0 150 401 551"),
    ("120\n100\t300\n100\t200\t220", "210 30 0 240"),
  )
  tab = previewing(payments)
  expect tab.count(css("#titles")) == 0
  use_and_finish(tab)
  expect tab.texts(css(".reserve")).join(" ") == reserves
}

// Headings

test "uneven or late ages aren't counted as a claim year" {
  (header, ages) =
    each(("Claim year\t6\t12\t24", "6 12 24"), ("ACCIDENT YEAR\t36\t48\t60", "36 48 60"))
  tab = previewing("{header}\n{three_rows}")
  expect tab.texts(css(".preview thead th")).join(" ") == "Read as {ages}"
  use_and_finish(tab)
  expect tab.texts(css("#tally")) == ["240"]
}

test "with no cell above the years, the first heading stays over the first payments" {
  set_time_limit(120s)
  (ages, stop) = each(
    ("Age 1\tAge 2\tAge 3\tAge 4", "Age 3 to Age 4"),
    ("12 months\t24 months\t36 months\t48 months", "36 months to 48 months"),
  )
  tab = previewing("{ages}\n{three_rows}")
  expect headings_in(tab) == ages
  use_and_finish(tab)
  expect shown(tab, "#tally") == "On hold" and tab.has_text(css("#explainer h2"), stop)
  choose_and_finish(tab, "1.1")
  expect shown(tab, ".reserve") == "22 63 243 328"
}

test "a first heading is above the years unless it's numbered like the next" {
  set_time_limit(120s)
  (header, ages) = each(
    ("Age 1\tAge 2\tAge 3", "Age 1\tAge 2\tAge 3"),
    ("Table 2\t12\t24\t36", "12\t24\t36"),
    ("Origin\t12\t24\t36", "12\t24\t36"),
    ("Premium year\t12\t24\t36", "12\t24\t36"),
  )
  tab = previewing("{header}\n{three_rows}")
  expect headings_in(tab) == ages and tab.count(css(".alert")) == 0
  use_and_finish(tab)
  expect shown(tab, ".reserve") == "0 30 210 240"
}

test "£000 above the years is no age, and its row is no claim year" {
  set_time_limit(120s)
  (unit, ages) = each(
    ("£000", "12 months\t24 months\t36 months"),
    ("£000", "12\t24\t36"),
    ("$000", "12\t24\t36"),
  )
  tab = previewing("{unit}\t{ages}\n{three_rows}")
  expect shown(tab, ".preview b") == "2024 2025 2026"
  expect headings_in(tab) == ages and tab.count(css(".alert")) == 0
  use_and_finish(tab)
  expect shown(tab, ".reserve") == "0 30 210 240"
}

// Premiums

test "the preview shows the premiums apart from the payments, and the reserve is as without them" {
  tab = previewing(premium_table)
  expect tab.texts(css(".preview thead th")) == ["Read as", "Premium", "12", "24", "36"]
  expect tab.texts(css(".preview .premium")) == ["400", "450", "550"]
  expect tab.texts(css(".preview .amount")).join(" ") == "100 200 220 100 300 120"
  expect tab.count(css(".alert")) == 0
  use_and_finish(tab)
  expect shown(tab, ".reserve") == "0 30 210 240"
}

test "with no cell above the years, premiums aren't shown as payments" {
  set_time_limit(120s)
  tab = previewing("Premium\t12\t24\t36\t48\n{premium_rows}")
  expect shown(tab, ".preview .premium") == "400 450 550"
  use_and_finish(tab)
  expect shown(tab, "#tally") == "On hold" and tab.has_text(css("#explainer h2"), "age 36 to 48")

  tab.paste(css("#explainer"), "Premium\t12\t24\t36\n{premium_rows}")
  use_and_finish(tab)
  expect shown(tab, ".reserve") == "0 30 210 240"
  estimate(tab, "2026", "80")
  expect shown(tab, ".reserve") == "0 30 280 310"
}

test "$000 above the years doesn't swap the premiums with the first payments" {
  set_time_limit(120s)
  tab = previewing("$000\tPremium\t12 months\t24 months\t36 months\n{premium_rows}")
  expect shown(tab, ".preview .premium") == "400 450 550"
  use_and_finish(tab)
  expect shown(tab, ".reserve") == "0 30 210 240"
  estimate(tab, "2026", "80")
  expect shown(tab, "#tally") == "310"
}

// Quotes and line breaks

test "a heading for premiums may take two lines in its cell" {
  set_time_limit(120s)
  (separator, ending) = each(("\t", "\n"), (",", "\n"), (";", "\n"), ("\t", "\r\n"))
  copied = "Year\t\"Earned\npremium\"\t12\t24\t36\n{premium_rows}"
  tab = previewing(copied.replace("\t", separator).replace("\n", ending))
  expect shown(tab, ".preview .premium") == "400 450 550"
  use_and_finish(tab)
  expect shown(tab, ".reserve") == "0 30 210 240"
}

test "half a heading is no title, and a title on two lines is one" {
  set_time_limit(120s)
  header = "\"Accident\nYear\"\t\"12\nmonths\"\t\"24\nmonths\"\t\"36\nmonths\""
  (top, titles) = each(("", 0), ("\"Paid claims\nat 31 December 2026\"\n", 1))
  tab = previewing("{top}{header}\n{three_rows}")
  expect tab.count(css(".alert")) == 0 and headings_in(tab) == "12 months\t24 months\t36 months"
  use_and_finish(tab)
  expect shown(tab, ".reserve") == "0 30 210 240"
  expect tab.texts(css("#reserves .titles p"))
    == List.filled(titles, "Paid claims at 31 December 2026")
}

test "stray quotes among the amounts are refused" {
  tab = previewing("Year\t12\t24\t36\n2024\t\"100\t200\t220\n2025\t100\"\t300\n2026\t120")
  expect shown(tab, ".alert") == "“\"100” in the row for 2024 isn't an amount."
}

// Warnings

test "a row that isn't named by a year is warned of, and can still be used" {
  tab = previewing("Prior\t100\t200\t220\n2025\t100\t300\n2026\t120")
  expect tab.texts(css(".alert")) == ["“Prior” is being counted as a claim year."]
  use_and_finish(tab)
  expect tab.texts(css("#tally")) == ["240"]
}

test "a column that isn't an age is warned of, and can still be used" {
  rows = "2024\t100\t200\t220\t400\n2025\t100\t300\t\t450\n2026\t120"
  tab = previewing("Claim year\t12\t24\t36\tIncurred $000\n{rows}")
  expect tab.texts(css(".alert")) == ["“Incurred $000” is being counted as an age."]
  use_and_finish(tab)
  expect tab.texts(css("#tally")) == ["480"]
}

test "a spare age with nothing under it isn't warned of, and nor are ages that all have words" {
  ages = each("12\t24\t36\tTail", "12 months\t24 months\t36 months")
  tab = previewing("Claim year\t{ages}\n{three_rows}")
  expect tab.count(css(".alert")) == 0 and not tab.is_disabled("Use this triangle")
}

// Keeping decisions through a correction

const with_spare_age = "Claim year\t12\t24\t36\t48\n{three_rows}"
const left_out = "Left 2025 out of age 12 to 24"
const chose = "Chose a factor for age 36 to 48"

// Its reserve is 174, with 2025 left out of age 12 to 24.
fn tab_with_exclusion(text: Str) -> BrowserTab {
  tab = at_the_start(text)
  leave_out(tab, "2025", "12 to 24")
  tab
}

fn tab_with_both_decisions() -> BrowserTab {
  tab = tab_with_exclusion(with_spare_age)
  tab.click("Finish")
  choose_and_finish(tab, "1.1")
  tab
}

fn fates_in(tab: BrowserTab) -> List<Text> { tab.texts(css("#fates li")) }

test "renaming the triangle doesn't change its reserve" {
  set_time_limit(120s)
  tab = tab_with_exclusion(plain_table)
  tab.click("Paste your triangle")
  tab.type("Name", "Valley Surgeons")
  use_and_finish(tab)
  expect shown(tab, ".reserve") == "0 30 144 174"
}

// Leaves a year out of each of two factors, and then chooses the factors that have no data.
fn decide(tab: BrowserTab) {
  for (factor, year) in [("24 to 36", "2024"), ("12 to 24", "2025")] {
    leave_out(tab, year, factor)
    if tab.is_visible("Your factor") { choose(tab, "1.25") }
  }

  tab.click("Finish")
}

test "after any correction that they fit, the page is as if the decisions were made afresh" {
  set_time_limit(240s)
  corrected = each(
    plain_table.replace("120", "150"),
    "Paid claims\n{plain_table}\n2027\t90",
    "Claim year\t12\t24\t36\n2026\t120\n2025\t100\t300\n2024\t100\t200\t220",
    "Claim year\t6\t12\t24\t36\n2024\t50\t100\t200\t220\n2025\t40\t100\t300\n2026\t60\t120",
  )
  (tab, fresh) = (open_tab("/"), open_tab("/", browser: "another"))
  for (viewer, text) in [(tab, plain_table), (fresh, corrected)] {
    paste_and_use(viewer, text)
    decide(viewer)
  }

  tab.click("Paste your triangle")
  tab.type(css("#payments"), corrected)
  use_and_finish(tab)
  figures = css("#triangle tr, #reserves tr, .bridge li")
  expect fresh.count(css(".decision")) == 2 and tab.texts(figures) == fresh.texts(figures)
}

test "both kinds of decision outlast a new name and a corrected payment" {
  set_time_limit(120s)
  tab = tab_with_both_decisions()
  expect tab.texts(css(".reserve")) == ["22", "63", "170", "255"]
  tab.click("Round to 1,000")
  tab.click("Paste your triangle")
  expect tab.is_checked("Keep my decisions")
  expect fates_in(tab) == ["Kept: {left_out}", "Kept: {chose}"]
  tab.type("Name", "Valley Surgeons")
  tab.click("Use this triangle")
  expect tab.is_visible("Step 0 of 10")
  tab.click("Finish")
  expect tab.texts(css(".reserve")) == ["22", "63", "170", "255"]

  tab.click("Paste your triangle")
  tab.type(css("#payments"), with_spare_age.replace("120", "150"))
  use_and_finish(tab)
  for _ in 0..2 {
    expect tab.texts(css(".reserve")) == ["22", "63", "213", "298"]
    expect tab.texts(css(".decision b")) == [chose, left_out]
    expect tab.texts(css(".bridge .amount")) == ["293", "+96", "−91", "298"]
    tab.reload()
  }
}

test "an exclusion follows its year, a value is dropped once there's data, and Undo has both" {
  set_time_limit(120s)
  tab = tab_with_both_decisions()
  tab.click("Paste your triangle")
  tab.type(css("#payments"), with_spare_age.replace("2024", "2023\t100\t200\t220\t231\n2024"))
  expect fates_in(tab) == ["Kept: {left_out}", "Dropped: {chose}"]
  use_and_finish(tab)
  expect shown(tab, ".reserve") == "0 11 47 157 215"
  expect tab.texts(css(".derived")) == ["×2.0000", "×1.1000", "×1.0500"]
  expect tab.texts(css(".decision b")) == [left_out]
  tab.click("Undo")
  expect tab.texts(css(".reserve")) == ["22", "63", "170", "255"]
  expect tab.texts(css(".decision b")) == [chose, left_out]
}

test "an exclusion is dropped with its record, and the value stays while there's no data" {
  set_time_limit(120s)
  tab = tab_with_exclusion(plain_table)
  tab.click("Include 2024")
  choose_and_finish(tab, "3")
  expect tab.texts(css("#tally")) == ["306"]
  tab.click("Paste your triangle")
  tab.type(css("#payments"), plain_table.replace("2025\t100", "2025\t"))
  expect fates_in(tab) == [
    "Dropped: {left_out}",
    "Kept: Left 2024 out of age 12 to 24",
    "Kept: Chose a factor for age 12 to 24",
  ]
  use_and_finish(tab)
  expect tab.texts(css(".bridge .amount")) == ["174", "+132", "306"]
}

test "a paste onto the page keeps the decisions only if the box is ticked" {
  set_time_limit(120s)
  (is_ticked, reserves) = each((false, "0 30 210 240"), (true, "0 30 144 174"))
  tab = tab_with_exclusion(plain_table)
  tab.paste(css("#explainer"), plain_table)
  expect not tab.is_checked("Keep my decisions") and fates_in(tab).is_empty()
  if is_ticked { tab.click("Keep my decisions") }
  use_and_finish(tab)
  expect shown(tab, ".reserve") == reserves
  expect tab.count(css(".decision")) == if is_ticked { 1 } else { 0 }

  // With no decisions, there's no box.
  tab.click("Paste your triangle")
  expect tab.is_visible("Keep my decisions") == is_ticked
}

test "the box stays with a draft, but is never ticked for decisions on another triangle" {
  set_time_limit(120s)
  tab = tab_with_exclusion(plain_table)
  tab.click("Paste your triangle")
  tab.press_in(css("#payments"), "ctrl+a")
  tab.paste(css("#payments"), with_spare_age)
  for is_ticked in [true, false] {
    tab.click("Cancel")
    tab.click("Paste your triangle")
    expect tab.is_checked("Keep my decisions") == is_ticked
    tab.click("Keep my decisions")
  }

  tab.click("Cancel")
  tab.click("Examples")
  tab.click("Harbor Physicians Mutual")
  leave_out(tab, "2021", "3 to 4")
  tab.click("Paste your triangle")
  expect tab.value(css("#payments")) == with_spare_age and not tab.is_checked("Keep my decisions")
}

test "a decision that another tab makes meanwhile is listed, and kept" {
  set_time_limit(120s)
  tab = tab_with_exclusion(with_spare_age)
  other = open_tab("/")
  tab.click("Paste your triangle")
  other.click("Finish")
  choose_and_finish(other, "1.1")
  expect fates_in(tab) == ["Kept: {left_out}", "Kept: {chose}"]
  use_and_finish(tab)
  expect shown(tab, ".reserve") == "22 63 170 255"
}

test "the list follows the open triangle when another tab replaces it with a smaller one" {
  set_time_limit(120s)
  tab = tab_with_both_decisions()
  other = open_tab("/")
  tab.click("Paste your triangle")
  other.click("Paste your triangle")
  other.type(css("#payments"), "Year\t12\t24\n2025\t100\t300\n2026\t120")
  other.click("Use this triangle")
  expect fates_in(tab) == ["Kept: {left_out}"]
}
