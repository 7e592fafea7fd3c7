import csv
import test_tabs { BrowserTab, css, open_tab }
import ./choices { Choices, Exclusion }
import ./factors { Ratio }
import ./triangle { Amount, ClaimYear, Triangle }

// Stands for a missing record in the rows given to `triangle_of`.
pub const gap = -1

pub fn triangle_of(rows: List<List<Int>>) -> Triangle {
  width = max(2, rows.map(row => row.size).max() else 0)
  years = List.filled_by(rows.size, year => {
    var earlier = rows[year].map(paid => Amount.of(paid))
    some(some(latest)) = earlier.pop() else panic("a row ends with an amount")
    ClaimYear { name: "{2021 + year}", earlier, latest }
  })

  Triangle(List.filled_by(width, age => "{age + 1}"), years)
}

// Its factors are 1000/400 = 2.5, 750/600 = 1.25 and 330/300 = 1.1.
pub fn small_triangle() -> Triangle {
  triangle_of([[100, 200, 300, 330], [200, 400, 450], [100, 400], [80]])
}

// Each exclusion is a year and an age.
pub fn excluding(exclusions: List<(Int, Int)>) -> Choices {
  Choices { exclusions: exclusions.map(((year, age)) => Exclusion { year, age }) }
}

// Each fraction is a later total and an earlier one.
pub fn ratios_of(fractions: List<(Int, Int)>) -> List<Ratio> {
  fractions.map(((later, earlier)) => Ratio { later, earlier })
}

// These four have the same payments. Their factors are 2.5 and 1.1, and their reserve is 240.
pub const three_rows = "2024\t100\t200\t220\n2025\t100\t300\n2026\t120"
pub const premium_rows = "2024\t400\t100\t200\t220\n2025\t450\t100\t300\n2026\t550\t120"
pub const plain_table = "Claim year\t12\t24\t36\n{three_rows}"
pub const premium_table = "Claim year\t12\t24\t36\tPremium\n2024\t100\t200\t220\t400\n2025\t100\t300\t\t450\n2026\t120\t\t\t550"

// A spreadsheet fills out each row that it copies with empty cells.
pub const padded_rows = three_rows.replace("300", "300\t") + "\t\t"

// A new tab whose dialog shows how the text would be read.
pub fn previewing(pasted: Str) -> BrowserTab {
  tab = open_tab("/")
  tab.paste(css("#explainer"), pasted)
  tab
}

pub fn at_the_start(pasted: Str) -> BrowserTab {
  tab = open_tab("/")
  paste_and_use(tab, pasted)
  tab
}

pub fn at_the_end(pasted: Str) -> BrowserTab {
  tab = previewing(pasted)
  use_and_finish(tab)
  tab
}

pub fn tab_with_save(saved: Str) -> BrowserTab {
  tab = open_tab("/")
  tab.store(:local, "claims-triangle", saved)
  tab.reload()
  tab
}

pub fn paste_and_use(tab: BrowserTab, pasted: Str) {
  tab.paste(css("#explainer"), pasted)
  tab.click("Use this triangle")
}

// The dialog has to be open.
pub fn use_and_finish(tab: BrowserTab) {
  tab.click("Use this triangle")
  tab.click("Finish")
}

// Corrects the open triangle and goes on to the end. Returns what was said of its decisions.
pub fn correct(tab: BrowserTab, text: Str) -> Text {
  tab.click("Paste your triangle")
  tab.type(css("#payments"), text)
  fates = shown(tab, "#fates li")
  use_and_finish(tab)
  fates
}

// The ages are written as "12 to 24".
pub fn leave_out(tab: BrowserTab, year: Str, ages: Str) {
  tab.click("Growth from age {ages}")
  tab.click("Include {year}")
}

// The tab has to be at a factor with no usable data.
pub fn choose(tab: BrowserTab, value: Str) {
  tab.type("Your factor", value)
  tab.click("Use this factor")
}

pub fn choose_and_finish(tab: BrowserTab, value: Str) {
  choose(tab, value)
  tab.click("Finish")
}

// The tab has to be at the last step.
pub fn estimate(tab: BrowserTab, year: Str, ratio: Str) {
  tab.click("Estimate from premium: {year}")
  tab.type("Expected loss ratio for {year}", ratio)
  tab.click("Use this ratio")
}

pub fn add_tail(tab: BrowserTab, typed: Str) { type_tail(tab, "Add a tail", typed) }

pub fn change_tail(tab: BrowserTab, typed: Str) { type_tail(tab, "Change the tail", typed) }

fn type_tail(tab: BrowserTab, opener: Str, typed: Str) {
  tab.click(opener)
  tab.type(css("#tail"), typed)
  tab.click("Use this tail")
}

pub fn downloaded(tab: BrowserTab) -> List<List<Text>> {
  tab.click("Download the working")
  csv.rows(tab.downloads().last()?.text() else "", ',')
}

pub fn shown(tab: BrowserTab, selector: Str) -> Text { tab.texts(css(selector)).join(" ") }

// Whether the page has stopped with a message that starts so, and has no reserve meanwhile.
pub fn is_stopped(tab: BrowserTab, message: Str) -> Bool {
  shown(tab, "#stopped").starts_with(message)
    and shown(tab, "#tally") == "On hold"
    and tab.count(css("#reserves, td.projected")) == 0
}
