import csv
import test_tabs { css, open_tab }

test "the download has the reserve, the decisions, the records and the projections" with test_tabs {
  tab = open_tab("/")
  tab.paste(css("#explainer"), "2024,10,20,30\n2025,10,50\n2026,1.5")
  tab.click("Use this triangle")
  tab.click("Next")
  tab.click("Include 2025")
  tab.click("Finish")
  tab.click("Download the working")
  rows = csv.rows(tab.downloads()[0].text(), ',')
  expect rows[0] == ["Your triangle"]
  expect rows.filter(row => row.size > 1).map(row => row.join(",")) == [
    "Claim year,Paid so far,Reserve,Change from your decisions",
    "2024,30.0,0.0,0.0",
    "2025,50.0,25.0,0.0",
    "2026,1.5,3.0,-3.4",
    "Total,81.5,28.0,-3.4",
    "Growth from,Factor,Basis,Left out",
    "age 1 to 2,2.0000,measured,2025",
    "age 2 to 3,1.5000,measured,",
    "Recorded,1,2,3",
    "2024,10.0,20.0,30.0",
    "2025,10.0,50.0,",
    "2026,1.5,,",
    "Projected,1,2,3",
    "2024,,,",
    "2025,,,75.0",
    "2026,,3.0,4.5",
  ]
}
