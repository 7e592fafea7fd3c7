import test_tabs { BrowserTab, css, open_tab, wait }
import ./helpers { at_the_start, choose_and_finish, leave_out, paste_and_use, tab_with_save }

with test_tabs

test "a reload keeps the triangle, the decisions, the step and the rounding" {
  set_time_limit(120s)
  pasted = "2024,10000,30000,33000\n2025,10000,20000\n2026,5100"
  tab = at_the_start(pasted)
  leave_out(tab, "2024", "2 to 3")
  choose_and_finish(tab, "1.5")
  tab.click("Round to 1,000")
  tab.reload()
  expect tab.texts(css("#answer")) == ["Set aside 24,000"]
  tab.click("Paste your triangle")
  expect tab.value(css("#payments")) == pasted
}

test "opening another triangle can be undone, decisions and all" {
  set_time_limit(120s)
  tab = open_tab("/")
  leave_out(tab, "2021", "3 to 4")
  tab.click("Finish")
  tab.click("Examples")
  tab.click("A small mutual with patchy records")
  expect tab.texts(css("#tally")) == ["On hold"]
  tab.click("Undo")
  tab.reload()
  expect tab.texts(css("#tally")) == ["$15,751,077"]
}

test "a decision in one tab isn't lost to another that's playing" {
  set_time_limit(120s)
  playing = open_tab("/")
  other = open_tab("/")
  playing.click("Play")
  wait(1s)
  leave_out(other, "2021", "3 to 4")
  wait(5s)
  playing.click("Finish")
  wait(1s)
  expect playing.texts(css("#tally")) == ["$15,751,077"]
  expect other.texts(css("#tally")) == ["$15,751,077"]
}

test "saved text that's damaged gives the first example, and says why" {
  tab = tab_with_save("\{oops")
  expect tab.is_visible("Harbor Physicians Mutual")
  expect tab.has_text(css(".alert"), "Your saved work is damaged")
}

test "Undo doesn't erase a triangle that another tab has opened since" {
  set_time_limit(120s)
  (tab, other) = (open_tab("/"), open_tab("/"))
  leave_out(tab, "2021", "3 to 4")
  tab.click("Examples")
  tab.click("A small mutual with patchy records")
  other.paste(css("#explainer"), "2025,10,30\n2026,12")
  other.type("Name", "Valley Surgeons")
  other.click("Use this triangle")
  tab.click("Undo")
  expect tab.is_visible("Closed “Valley Surgeons”.")
  tab.click("Undo")
  other.reload()
  expect other.texts(css("td.recorded")) == ["10", "30", "12"]
}

type Act = paste(u8) | example | decide | undo

fn perform(tab: BrowserTab, act: Act) {
  match act {
    :paste(latest) => paste_and_use(tab, "2019,10,30\n2020,10,20\n2021,{latest}")
    :example => {
      tab.click("Examples")
      tab.click("Harbor Physicians Mutual")
    }
    :decide => leave_out(tab, "2019", "1 to 2")

    // F8 goes to the newest notice's button.
    :undo => {
      tab.press("f8")
      tab.press("enter")
    }
  }
}

fn work_in(tab: BrowserTab) -> List<Text> {
  tab.texts(css(".records h2, #triangle td, .progress span"))
}

test "whatever closes a member's work offers all of it back, whichever tab it was done in" {
  set_time_limit(240s)
  (tab, other) = (open_tab("/"), open_tab("/"))
  perform(tab, :paste(1))
  perform(tab, :paste(2))
  perform(if each(false, true) { other } else { tab }, each(Act.decide, :paste(3)))

  before = work_in(other)
  for closer in [Act.undo, :paste(4), :example] {
    perform(tab, closer)
    expect work_in(tab) != before
    perform(tab, :undo)
    expect work_in(tab) == before and work_in(other) == before
  }
}
