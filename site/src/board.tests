import json
import test_tabs { BrowserTab, css, open_tab, wait }
import ./helpers { at_the_start, choose_and_finish, leave_out, paste_and_use, premium_rows, tab_with_save, three_rows }

with test_tabs

test "a reload keeps the triangle, the decisions, the step and the rounding" {
  set_time_limit(120s)
  pasted = "2024,10000,30000,33000\n2025,10000,20000\n2026,5100"
  tab = at_the_start(pasted)
  leave_out(tab, "2024", "2 to 3")
  choose_and_finish(tab, "1.5")
  tab.click("Round to 1,000")
  tab.reload()
  expect tab.texts(css("#answer")) == ["Set aside 24,000"]
  tab.click("Paste your triangle")
  expect tab.value(css("#payments")) == pasted
}

test "opening another triangle can be undone, decisions and all" {
  set_time_limit(120s)
  tab = open_tab("/")
  leave_out(tab, "2021", "3 to 4")
  tab.click("Finish")
  tab.click("Examples")
  tab.click("A small mutual with patchy records")
  expect tab.texts(css("#tally")) == ["On hold"]
  tab.click("Undo")
  tab.reload()
  expect tab.texts(css("#tally")) == ["$15,751,077"]
}

test "a decision in one tab isn't lost to another that's playing" {
  set_time_limit(120s)
  playing = open_tab("/")
  other = open_tab("/")
  playing.click("Play")
  wait(1s)
  leave_out(other, "2021", "3 to 4")
  wait(5s)
  playing.click("Finish")
  wait(1s)
  expect playing.texts(css("#tally")) == ["$15,751,077"]
  expect other.texts(css("#tally")) == ["$15,751,077"]
}

test "saved text that's damaged gives the first example, and says why" {
  tab = tab_with_save("\{oops")
  expect tab.is_visible("Harbor Physicians Mutual")
  expect tab.has_text(css(".alert"), "Your saved work is damaged")
}

test "an older save that counted its ages as a claim year opens mended" {
  older = [
    `{"source":{"title":"Your triangle","note":"","text":"Paid claims ($000)\t\t\t\n`,
    `Claim year\t12\t24\t36\n2024\t100\t200\t220\n2025\t100\t300\t\n2026\t120\t\t",`,
    `"layout":{"has_header":true,"has_years":true,"has_decimal_comma":false}},`,
    `"choices":{"exclusions":[{"year":1,"age":0}],"assumed":[]},"position":6,"reached":6,"unit":1}`,
  ]
  tab = tab_with_save(older.join(""))
  expect tab.texts(css(".reserve")) == ["0", "30", "276", "306"]
  expect tab.texts(css(".decision b")) == ["Left 2024 out of age 12 to 24"]
}

test "Undo doesn't erase a triangle that another tab has opened since" {
  set_time_limit(120s)
  (tab, other) = (open_tab("/"), open_tab("/"))
  leave_out(tab, "2021", "3 to 4")
  tab.click("Examples")
  tab.click("A small mutual with patchy records")
  other.paste(css("#explainer"), "2025,10,30\n2026,12")
  other.type("Name", "Valley Surgeons")
  other.click("Use this triangle")
  tab.click("Undo")
  expect tab.is_visible("Closed “Valley Surgeons”.")
  tab.click("Undo")
  other.reload()
  expect other.texts(css("td.recorded")) == ["10", "30", "12"]
}

type Act = paste(u8) | example | decide | undo

fn perform(tab: BrowserTab, act: Act) {
  match act {
    :paste(latest) => paste_and_use(tab, "2019,10,30\n2020,10,20\n2021,{latest}")
    :example => {
      tab.click("Examples")
      tab.click("Harbor Physicians Mutual")
    }
    :decide => leave_out(tab, "2019", "1 to 2")

    // F8 goes to the newest notice's button.
    :undo => {
      tab.press("f8")
      tab.press("enter")
    }
  }
}

fn work_in(tab: BrowserTab) -> List<Text> {
  tab.texts(css(".records h2, #triangle td, .progress span"))
}

test "whatever closes a member's work offers all of it back, whichever tab it was done in" {
  set_time_limit(240s)
  (tab, other) = (open_tab("/"), open_tab("/"))
  perform(tab, :paste(1))
  perform(tab, :paste(2))
  perform(if each(false, true) { other } else { tab }, each(Act.decide, :paste(3)))

  before = work_in(other)
  for closer in [Act.undo, :paste(4), :example] {
    perform(tab, closer)
    expect work_in(tab) != before
    perform(tab, :undo)
    expect work_in(tab) == before and work_in(other) == before
  }
}

test "a save that today's rules refuse isn't erased by the next click" {
  set_time_limit(120s)
  older = [
    `{"source":{"title":"Valley Surgeons","note":"","text":"AY21, 3,000, 4,500\nAY22, 3,200",`,
    `"layout":{"has_header":false,"has_years":true,"has_decimal_comma":false}},`,
    `"choices":{"exclusions":[],"assumed":[]},"position":0,"reached":0,"unit":1,"knows_titles":true}`,
  ]
  tab = tab_with_save(older.join(""))
  tab.click("Next")
  tab.reload()
  expect tab.has_text(css(".alert"), "“Valley Surgeons” can no longer be read")
  tab.click("Correct “Valley Surgeons”")
  expect tab.value(css("#payments")) == "AY21, 3,000, 4,500\nAY22, 3,200"
  expect tab.value("Name") == "Valley Surgeons"
  tab.click("Cancel")
  tab.click("Discard “Valley Surgeons”")
  tab.reload()
  expect tab.count(css(".alert")) == 0
}

test "whatever text was saved, the member can still get at it after going on" {
  set_time_limit(120s)
  text = "Paid\nYear\t1\t2\n2025\t{each("100\t300", "", "1\t2\t3")}\n2026\t120"
  saved = Saved {
    source: Source { ..sources.examples[0], title: "Mine", text },
    knows_titles: each(false, true),
  }

  tab = tab_with_save(json.encode(saved))
  tab.click("Next")
  tab.reload()
  tab.click(if tab.is_visible("Correct “Mine”") { "Correct “Mine”" } else { "Paste your triangle" })
  expect tab.value(css("#payments")) == text
}

test "a saved table on its side is kept to be corrected, whichever version saved it" {
  set_time_limit(120s)
  text = "Paid\nYear\t2024\t2025\t2026\n1\t100\t100\t120\n2\t200\t300\n3\t220"
  saved = Saved {
    source: Source { ..sources.examples[0], title: "Mine", text },
    knows_titles: each(false, true),
  }

  tab = tab_with_save(json.encode(saved))
  tab.click("Correct “Mine”")
  expect tab.value(css("#payments")) == text and tab.is_disabled("Use this triangle")
  expect tab.has_text(css(".paste .alert"), "The columns must be ages")
}

fn tab_with_older_save(fields: Str, year: Int, age: Int, step: Int) -> BrowserTab {
  older = [
    `{"source":{`,
    fields,
    `,"layout":{"has_header":true,"has_years":true,"has_decimal_comma":false}},`,
    "\"choices\":\{\"exclusions\":[\{\"year\":{year},\"age\":{age}}],\"assumed\":[]},",
    "\"position\":{step},\"reached\":{step},\"unit\":1,\"knows_titles\":true}",
  ]
  tab_with_save(older.join(""))
}

test "an older save that counted its premiums as an age opens with the same exclusion" {
  set_time_limit(120s)
  fields = [
    `"title":"Your triangle","note":"","text":"Claim year\tPremium\t12\t24\t36\n`,
    `2024\t400\t100\t200\t220\n2025\t450\t100\t300\n2026\t550\t120"`,
  ]
  tab = tab_with_older_save(fields.join(""), 1, 1, 7)
  for _ in 0..2 {
    expect tab.texts(css("#triangle thead th")) == ["Age", "12", "24", "36", "Still to pay"]
    expect tab.texts(css(".decision b")) == ["Left 2025 out of age 12 to 24"]
    expect tab.texts(css(".reserve")) == ["0", "30", "144", "174"]
    tab.click("Growth from age 12 to 24")
    tab.reload()
  }
}

test "an older save of Harbor keeps its reserve, and is today's example" {
  set_time_limit(120s)
  fields = [
    `"title":"Harbor Physicians Mutual","note":"An invented example. One birth injury claim from `,
    `2021 settled for $1.5 million at age 4.","text":"Claim year,1,2,3,4,5,6,7,8\n`,
    `2019,$212400,$781900,$1624300,$2451800,$3049200,$3427600,$3622900,$3717100\n`,
    `2020,$238100,$842600,$1803500,$2660200,$3351900,$3730700,$3969500\n`,
    `2021,$225700,$869300,$1790800,$4186400,$5052500,$5602500\n`,
    `2022,$271900,$951200,$2054600,$3123000,$3856900\n2023,$264300,$1012800,$2076200,$3072800\n`,
    `2024,$302600,$1074200,$2298800\n2025,$318500,$1191200\n2026,$341800"`,
  ]
  tab = tab_with_older_save(fields.join(""), 2, 2, 36)
  expect tab.texts(css("#tally")) == ["$15,751,077"]
  tab.click("Back")
  saved = json.decode<Saved>(tab.stored(:local, "claims-triangle") else "")
  expect saved.source == sources.examples[0]
}

test "work that was saved before there were tails opens with none, and the same reserve" {
  set_time_limit(120s)
  older = [
    `{"source":{"title":"Your triangle","note":"","text":"Claim year,Premium,12,24,36\n`,
    `2024,400,100,200,220\n2025,450,100,300\n2026,550,120",`,
    `"layout":{"has_header":true,"has_years":true,"has_decimal_comma":false}},`,
    `"choices":{"exclusions":[{"year":1,"age":0}],"assumed":[],"loss_ratios":[[2,80.0]]},`,
    `"position":6,"reached":6,"unit":1,"knows_titles":true,"knows_premiums":true}`,
  ]
  tab = tab_with_save(older.join(""))
  expect tab.texts(css(".reserve")) == ["0", "30", "240", "270"]
  expect tab.texts(css(".bridge .amount")) == ["240", "−66", "+96", "270"]
}

// As the version before this one saved it, at the last step.
fn tab_with_older_headings(text: Str, has_header: Bool, choices: Str) -> BrowserTab {
  older = [
    "\{\"source\":\{\"title\":\"Your triangle\",\"note\":\"\",\"text\":{json.encode(text)},",
    "\"layout\":\{\"has_header\":{has_header},\"has_years\":true,\"has_decimal_comma\":false}},",
    "\"choices\":\{{choices}},\"position\":10,\"reached\":10,\"unit\":1,",
    `"knows_titles":true,"knows_premiums":true}`,
  ]
  tab_with_save(older.join(""))
}

test "an older save that took £000 for an age opens with no stop and no chosen value" {
  set_time_limit(120s)
  text = "£000\t12 months\t24 months\t36 months\n{three_rows}"
  tab = tab_with_older_headings(text, true, `"assumed":[[2,1.05]]`)
  expect tab.texts(css("#triangle thead th"))[1..4] == ["12 months", "24 months", "36 months"]
  expect tab.texts(css("td.recorded")) == ["100", "200", "220", "100", "300", "120"]
  expect tab.texts(css(".reserve")) == ["0", "30", "210", "240"]
    and tab.count(css(".decision")) == 0
}

test "an older save whose headings were misread leaves the same payments out" {
  set_time_limit(120s)
  (text, has_header, exclusion, tally) = each(
    ("£000\t12\t24\t36\n{three_rows}", false, `"year":2,"age":0`, "174"),
    ("Premium\t12\t24\t36\t48\n{premium_rows}", true, `"year":1,"age":1`, "On hold"),
  )
  tab = tab_with_older_headings(text, has_header, "\"exclusions\":[\{{exclusion}}]")
  for _ in 0..2 {
    tab.click("Growth from age 12 to 24")
    expect tab.is_checked("Include 2024") and not tab.is_checked("Include 2025")
    expect tab.texts(css("#tally")) == [tally]
    tab.reload()
  }
}
