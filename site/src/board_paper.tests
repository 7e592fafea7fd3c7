import csv
import test_tabs { css, open_tab }
import ./helpers {
  add_tail, at_the_end, at_the_start, choose_and_finish, downloaded, estimate, leave_out,
  premium_table, previewing, shown, three_rows, use_and_finish,
}
import ./sources

test "the download has the reserve, the decisions, the records and the projections" with test_tabs {
  tab = at_the_start("2024,10,20,30\n2025,10,50\n2026,1.5")
  tab.click("Next")
  tab.click("Include 2025")
  tab.click("Finish")
  rows = downloaded(tab)
  expect rows[0] == ["Your triangle"]
  expect rows.filter(row => row.size > 1).map(row => row.join(",")) == [
    "Claim year,Paid so far,Reserve,Change from your decisions,Note on the change",
    "2024,30.0,0.0,0.0,no change",
    "2025,50.0,25.0,0.0,no change",
    "2026,1.5,3.0,-3.4,",
    "Total,81.5,28.0,-3.4,",
    "What changed,Amount,Note on the amount,Factor",
    "With every year included,31.4,,",
    "Left 2025 out of age 1 to 2,-3.4,,×3.5000 became ×2.0000",
    "Your reserve,28.0,,",
    "Growth from,Factor,Basis,Left out",
    "age 1 to 2,2.0000,measured,2025",
    "age 2 to 3,1.5000,measured,",
    "Recorded,1,2,3",
    "2024,10.0,20.0,30.0",
    "2025,10.0,50.0,",
    "2026,1.5,,",
    "Projected,1,2,3",
    "2024,,,",
    "2025,,,75.0",
    "2026,,3.0,4.5",
  ]
}

test "the download keeps each change a number, with its words beside it" with test_tabs {
  tab = open_tab("/")
  leave_out(tab, "2019", "1 to 2")
  tab.click("Finish")
  tab.click("Round to $10,000")
  rows = downloaded(tab).filter(row => row.size > 1)
  expect rows[0] == ["Currency", "$"]
  expect rows[2..11].map(row => row.join(",")) == [
    "2019,3717100,0,0,no change",
    "2020,3969500,100000,0,no change",
    "2021,5602500,490000,-10000,rounding only",
    "2022,3856900,820000,0,no change",
    "2023,3072800,1520000,0,no change",
    "2024,2298800,3400000,0,no change",
    "2025,1191200,5020000,0,no change",
    "2026,341800,6190000,0,too small to show",
    "Total,24050600,17540000,-10000,",
  ]
  expect rows[12..15].map(row => row[1]) == ["17550000", "-10000", "17540000"]
}

test "the download says what each decision changed, and warns of an unpaid year" with test_tabs {
  set_time_limit(120s)
  tab = at_the_start("2023,100,200,220\n2024,100,300\n2025,120\n2026,0")
  tab.click("Next")
  tab.click("Include 2023")
  tab.click("Finish")
  rows = downloaded(tab)
  expect rows.has(["With every year included", "240", "", ""])
  expect rows.has(["Left 2023 out of age 1 to 2", "66", "", "×2.5000 became ×3.0000"])
  expect rows.has(["Your reserve", "306", "", ""])
  expect rows.any(row => row[0].starts_with("Nothing has been paid for 2026,"))
}

test "a value for an emptied factor is one decision, and the download calls it chosen"
    with test_tabs {
  set_time_limit(120s)
  tab = at_the_start("Year\t12\t24\t36\n{three_rows}")
  leave_out(tab, "2024", "24 to 36")
  choose_and_finish(tab, "1.2")
  expect shown(tab, ".reserve") == "0 60 240 300" and tab.texts(css(".decision .amount")) == ["+60"]
  expect shown(tab, ".decision small") == "×1.1000 became ×1.2000, by your choice"
  expect downloaded(tab).has(["age 24 to 36", "1.2000", "chosen", "2024"])
}

test "the download has every line of What changed, and every warning, that's on the page"
    with test_tabs {
  set_time_limit(120s)
  (pasted, years_left_out, is_missing) = each(
    ("2023,100,200,220\n2024,100,300\n2025,120", "", false),
    ("2022,9,250,275\n2023,100,200,220\n2024,100,300\n2025,120\n2026,0", "2024 2022", false),
    ("Year,1,2,3,Tail\n2023,100,200,220\n2024,100,300\n2025,120", "2023", true),
    ("2023,1,900000000000000,900000000000000\n2024,100,200,300\n2025,1000", "2023", false),
  )
  tab = at_the_start(pasted)
  tab.click("Next")
  for year in years_left_out.words() { tab.click("Include {year}") }
  tab.click("Finish")
  if is_missing { choose_and_finish(tab, "1.1") }

  rows = downloaded(tab)
  for warning in tab.texts(css("#reserves .alert")) { expect rows.has([warning]) }

  titles = tab.texts(css(".bridge b"))
  amounts = tab.texts(css(".bridge .amount")).map(it => it.replace("+", "").replace("−", "-"))
  top = rows.find_where(row => row[0] == "What changed")
  expect (top is none) == titles.is_empty()
  lines = rows[(top else return) + 1..][..titles.size]
  expect lines.map(line => line[0]) == titles and lines.map(line => line[1]) == amounts
  expect lines[1..titles.size - 1].map(line => line[3]) == tab.texts(css(".decision small"))
}

test "the titles are under the name and with the reserve, on screen, on paper and in the download"
    with test_tabs {
  set_time_limit(120s)
  titles: List<Text> = ["Harbor Mutual", "Paid claims ($000)"]
  tab = at_the_start("{titles.join("\n")}\nClaim year\t12\t24\t36\n{three_rows}")
  expect tab.texts(css(".records h2 + .titles p")) == titles
  tab.click("Finish")
  for _ in 0..2 {
    for is_printing in [true, false] {
      tab.set_printing(is_printing)
      expect tab.texts(css(".records h2 + .titles p")) == titles
      expect tab.texts(css("#reserves .titles p")) == titles
      expect tab.texts(css(".reserve")) == ["0", "30", "210", "240"]
      expect tab.count(css(".alert")) == 0
    }

    rows = downloaded(tab)
    expect rows[..4] == [["Your triangle"], [titles[0]], [titles[1]], [""]]
    expect rows.has(["Total", "640", "240", "0", "no change"])
    expect not rows.any(row => row[0] == "Currency")
    tab.reload()
  }
}

test "the download gives the currency" with test_tabs {
  tab = open_tab("/")
  tab.click("Finish")
  expect downloaded(tab)[..3] == [["Harbor Physicians Mutual"], ["Currency", "$"], [""]]
}

test "a title is shown as it is, and the download keeps it from running as a formula"
    with test_tabs {
  tab = at_the_end("=Paid claims\nYear\t12\t24\t36\n{three_rows}")
  expect shown(tab, "#reserves .titles p") == "=Paid claims" and shown(tab, "#tally") == "240"
  expect downloaded(tab)[1] == ["'=Paid claims"]
  file = tab.downloads()[0]
  expect file.name == "claims-reserve.csv" and file.body.starts_with("\u{feff}")
}

test "a warning about a column is with the reserve, on paper and in the download" with test_tabs {
  set_time_limit(120s)
  warning = "“Incurred $000” is being counted as an age."
  rows = "2024\t100\t200\t220\t400\n2025\t100\t300\t\t450\n2026\t120"
  tab = at_the_end("Claim year\t12\t24\t36\tIncurred $000\n{rows}")
  for _ in 0..2 {
    for is_printing in [true, false] {
      tab.set_printing(is_printing)
      expect tab.texts(css(".reserve"))[3] == "480"
      expect tab.texts(css("#reserves .alert")) == [warning]
    }

    expect downloaded(tab).has([warning])
    tab.reload()
  }
}

// Between them they have every kind of warning, and a title and a warning that come twice.
const doubtful_pastes: List<Text> = [
  "=Paid\nGross, \"net\" <b>\nGross, \"net\" <b>\nPrior\t-\t1.500\t2\n2025\t3\t1\n2026\t1",
  "Harbor\nYear 1 2 3 4+ 4+\n2025 €1 2 3 4 5\n2026 0",
]

test "whatever the preview said of a paste goes with its reserve, however that was opened"
    with test_tabs {
  set_time_limit(240s)
  (tab, other) = (open_tab("/"), open_tab("/"))
  (text, title_count, warning_count) = each((doubtful_pastes[0], 3, 4), (doubtful_pastes[1], 1, 3))
  titles = text.lines()[..title_count].map(line => "{line}")
  tab.paste(css("#explainer"), text)
  warnings = tab.texts(css(".paste .alert"))
  expect warnings.size == warning_count
  use_and_finish(tab)

  // Nothing that was said of one paste stays with another.
  tab.click("Examples")
  tab.click("Harbor Physicians Mutual")
  tab.click("Finish")
  expect tab.count(css(".titles p, #reserves .alert")) == 0
  tab.click("Undo")

  for viewer in [tab, other] {
    for is_printing in [true, false] {
      viewer.set_printing(is_printing)
      expect viewer.texts(css("#reserves .titles p")) == titles
      expect viewer.texts(css("#reserves .alert"))[..warnings.size] == warnings
    }

    cells = downloaded(viewer).map(row => csv.unescape_formula(row[0]))
    expect cells[1..1 + titles.size] == titles
    expect cells.filter(cell => warnings.has(cell)) == warnings
  }
}

test "Harbor's estimates from premium are the same on screen, on paper and in the download"
    with test_tabs {
  set_time_limit(240s)
  tab = open_tab("/")
  tab.click("Finish")
  expect shown(tab, "#tally") == "$17,545,072" and tab.count(css("#bases, th .estimated")) == 0
  tab.click("Estimate from premium: 2026")
  expect shown(tab, "#loss-ratios td:nth-child(2)")
    == "$5,000,000 $5,300,000 $5,700,000 $6,100,000 $6,400,000 $6,800,000 $7,200,000 $7,600,000"
  expect tab.texts(css("#loss-ratios td")).last() == "86.0%"
  estimate(tab, "2026", "78")
  estimate(tab, "2025", "78")
  expect tab.texts(css(".reserve"))[6..] == ["$4,539,056", "$5,617,987", "$16,487,465"]
  expect shown(tab, ".bridge .amount") == "$17,545,072 −$481,560 −$576,047 $16,487,465"

  leave_out(tab, "2021", "3 to 4")
  for is_printing in [true, false] {
    tab.set_printing(is_printing)
    expect shown(tab, ".bridge .amount") == "$17,545,072 −$1,793,995 +$6,688 +$26,373 $15,784,138"
    expect shown(tab, "#bases td") == "2025 $7,200,000 78.0% 78.8% 2026 $7,600,000 78.0% 94.2%"
    expect shown(tab, "#triangle th:has(.estimated)") == "2025 from premium 2026 from premium"
    drivers =
      tab.texts(css("#printed-drivers .amount")).map(it => it.replace("$", "").replace(",", ""))
    expect drivers.filter_map(it => it.to_int()).sum() == if is_printing { 15_784_138 } else { 0 }
  }

  rows = downloaded(tab).filter(row => row.size > 1).map(row => row.join(","))
  expect rows[10..20] == [
    "Total,24050600,15784138,-1760934,",
    "From premium,Premium,Expected loss ratio (%),Share unpaid (%)",
    "2025,7200000,78.0,78.8",
    "2026,7600000,78.0,94.2",
    "What changed,Amount,Note on the amount,Factor",
    "With every year included,17545072,,",
    "Left 2021 out of age 3 to 4,-1793995,,×1.6572 became ×1.4960",
    "Estimated 2025 from premium,6688,,At an expected loss ratio of 78.0%",
    "Estimated 2026 from premium,26373,,At an expected loss ratio of 78.0%",
    "Your reserve,15784138,,",
  ]
}

test "a share unpaid goes with the reserve, even if it's negative" with test_tabs {
  set_time_limit(120s)
  (paid, on_screen, in_download) = each(("220", "63.6%", "63.6"), ("70", "−14.3%", "-14.3"))
  tab = at_the_end(premium_table.replace("220", paid))
  estimate(tab, "2026", "80")
  expect shown(tab, "#bases td") == "2026 550 80.0% {on_screen}"
  expect downloaded(tab).has(["2026", "550", "80.0", in_download])
}

test "whichever step is open, the paper has the reserve's drivers and the note, once"
    with test_tabs {
  set_time_limit(120s)
  note =
    "This is a central estimate, with no margin for bad luck and nothing for payments after age 36."
  tab = at_the_end(premium_table)
  estimate(tab, "2026", "80")
  expect shown(tab, ".drivers li") == "2024 150 2025 160"
  if each(false, true) { tab.click("2026 at age 36") }
  tab.set_printing(true)
  expect shown(tab, ".drivers li") == "2024 150 2025 160"
  expect tab.texts(css(".note")).count(it => it == note) == 1
}

test "with no decisions, the paper says so" with test_tabs {
  tab = at_the_end(premium_table)
  expect shown(tab, "#changes p").starts_with("Nothing yet. Pick a growth factor")
  tab.set_printing(true)
  expect shown(tab, "#changes p")
    == "No decisions were made. This is the chain ladder's reserve, with every year included."
}

test "Harbor's tail is given on screen, on paper and in the download" with test_tabs {
  set_time_limit(240s)
  note = "The reserve includes a tail of 5% for payments after age 8."
  tab = open_tab("/")
  tab.click("Finish")
  add_tail(tab, "5")
  expect tab.texts(css(".reserve"))[0] == "$185,855"
  expect tab.texts(css(".reserve"))[7] == "$6,520,826"
  expect shown(tab, ".bridge .amount") == "$17,545,072 +$2,079,783 $19,624,855"
  expect tab.has_text(css("#explainer"), "expected to cost, with a tail of 5% after age 8, less")
  expect not tab.screen().contains("cost by age 8")

  leave_out(tab, "2021", "3 to 4")
  tab.click("Finish")
  for is_printing in [true, false] {
    tab.set_printing(is_printing)
    expect shown(tab, ".bridge .amount") == "$17,545,072 +$2,079,783 −$1,883,694 $17,741,161"
    expect tab.texts(css(".note")).count(it => it.ends_with(note)) == 1
    expect tab.is_visible("“Still to pay” includes a tail of 5%")
    expect not tab.has_text(css("main"), "nothing for payments")
  }

  rows = downloaded(tab).filter(row => row != [""]).map(row => row.join(","))
  expect rows[3] == "2019,3717100,185855,185855,"
  expect rows[11..18] == [
    "Total,24050600,17741161,196089,",
    note,
    "What changed,Amount,Note on the amount,Factor",
    "With every year included,17545072,,",
    "Added a tail of 5% after age 8,2079783,,A further growth of ×1.0500",
    "Left 2021 out of age 3 to 4,-1883694,,×1.6572 became ×1.4960",
    "Your reserve,17741161,,",
  ]
  expect rows.has("Projected,1,2,3,4,5,6,7,8") and rows.has("2019,,,,,,,,")
  expect not rows.any(row => row.contains("nothing for payments"))
}

test "the paper and the download give a tail even if What changed can't be worked out"
    with test_tabs {
  set_time_limit(120s)
  note = "The reserve includes a tail of 2.5% for payments after age 2."
  tab = at_the_start("2023,1,900000000000000\n2024,100,200\n2025,1000")
  tab.click("Next")
  tab.click("Include 2023")
  tab.click("Finish")
  add_tail(tab, "2.5")
  expect tab.count(css(".bridge")) == 0 and downloaded(tab).has([note])
  tab.set_printing(true)
  expect tab.has_text(css("#printed-drivers"), note)
}

// The preview's warnings, which have to be just the same with the reserve, wherever that's given.
fn warnings_with_reserve(text: Str, total: Str) -> List<Text> {
  tab = previewing(text)
  warnings = tab.texts(css(".paste .alert"))
  use_and_finish(tab)
  for is_printing in [true, false] {
    tab.set_printing(is_printing)
    expect tab.texts(css(".reserve")).last() == total
    expect tab.texts(css("#reserves .alert")) == warnings
  }

  rows = downloaded(tab)
  expect warnings.all(warning => rows.has([warning]))
  warnings
}

test "several warnings come in the same order in the preview and with the reserve" with test_tabs {
  set_time_limit(120s)
  text = "Year\t12\t24\t36\tPremium\n2023\t100\t200\t220\t400\n2024\t100\t90\n2025\t100\t300\nLatest\t120"
  starts = [
    "“Latest” is being counted as a claim year.",
    "The column of premiums has nothing for 2024, 2025 and Latest,",
    "2024 and 2025 have their latest record at age 24,",
    "The total paid goes down in 2024.",
  ]
  warnings = warnings_with_reserve(text, "179")
  expect warnings.size == starts.size
  for at, start in starts { expect warnings[at].starts_with(start) }
  expect shown(at_the_end(text), ".reserve") == "0 9 30 140 179"
}

test "premiums at the end of short rows are warned of, all the way to the board" with test_tabs {
  set_time_limit(120s)
  short_rows =
    "Year\t12\t24\t36\tPremium\n2024\t100\t200\t220\t400\n2025\t100\t300\t450\n2026\t120\t550"
  expect warnings_with_reserve(short_rows, "187") == [
    "The column of premiums has nothing for 2025 and 2026, so their amounts are all being read as payments. A premium needs an empty cell for each age not yet reached. Put a dash where there's no premium.",
  ]
}

test "premiums in their column, a dash there, or a blank before the ages get no warning"
    with test_tabs {
  set_time_limit(120s)
  text = each(
    premium_table,
    premium_table.replace("550", "-"),
    "Year\tPremium\t12\t24\t36\n2024\t400\t100\t200\t220\n2025\t450\t100\t300\n2026\t\t120",
  )
  expect warnings_with_reserve(text, "240").is_empty()
}

test "a missing latest record is warned of, all the way to the board" with test_tabs {
  set_time_limit(120s)
  harbor = sources.examples[0].text
  (text, total, start) = each(
    (
      "Year\t12\t24\t36\n{three_rows.replace("300", "#N/A")}",
      "264",
      "2025 and 2026 have their latest record at age 12",
    ),
    (
      "Year\t12\t24\t36\n{three_rows.replace("300", "")}",
      "264",
      "2025 and 2026 have their latest record at age 12",
    ),
    (
      harbor.replace("$2298800", "#N/A"),
      "$18,605,881",
      "2024 and 2025 have their latest record at age 2",
    ),
    (
      "Year,12,24,36\n2024,100,200,220\n2025,100,300\n2026,1,200",
      "50",
      "2025 and 2026 have their latest record at age 24",
    ),
  )
  expect warnings_with_reserve(text, total) == [
    "{start}, though another year goes further. A latest record may be missing, or an amount misplaced.",
  ]
}

test "#N/A in the future cells, or two years that go furthest, get no warning" with test_tabs {
  set_time_limit(120s)
  (rows, total) = each(
    ("2024\t100\t200\t220\n2025\t100\t300\t#N/A\n2026\t120\t#N/A\t#N/A", "240"),
    ("2023\t100\t200\t220\n{three_rows}", "218"),
  )
  expect warnings_with_reserve("Year\t12\t24\t36\n{rows}", total).is_empty()
}

test "two years that go furthest get no warning under a later heading either" with test_tabs {
  set_time_limit(120s)
  tab = at_the_end("Year\t12\t24\t36\t48\n2023\t100\t200\t220\n{three_rows}")
  choose_and_finish(tab, "1")
  expect shown(tab, "#tally") == "218" and tab.count(css("#reserves .alert")) == 0
}
