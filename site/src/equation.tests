import test_tabs { css, open_tab }
import ./helpers { estimate }

with test_tabs

test "each “=” is on the same line as its answer, however the sum is broken" {
  set_time_limit(120s)
  tab = open_tab("/")
  tab.click("Finish")
  estimate(tab, "2026", "78")
  tab.click("2026 at age 5")
  for width in [1280, 390] {
    tab.resize(width, 900)
    signs = tab.bounding_boxes(css(".equation .equals"))
    answers = tab.bounding_boxes(css(".equation .equals + span b"))
    expect tab.texts(css(".equation .equals + span b")) == ["$5,928,000", "77.3%", "$4,921,184"]
    for at, sign in signs {
      expect (sign.y - answers[at].y).abs() < 5.0 and sign.x < answers[at].x
    }

    // The last sum doesn't fit on one line.
    expect tab.bounding_box(css(".equation span", showing: "paid by age 1")).y + 20.0 < answers[2].y
    expect not tab.overflows_horizontally(css("html, .equation"))
  }
}
