// A double click whose first half takes a button away, so that its second lands on the wall.
import test_tabs { BrowserTab, css, wait }
import ./helpers {
  allowance, click_at, click_pixel, date, middle_of, open_in_window, played_for, saved_garden,
  scroll_to_end,
}
import ./rules/point { Point }
import ./rules/support { Support }

with test_tabs

fn trellis(tab: BrowserTab) -> List<Support> { saved_garden(tab).balcony.supports.values() }

test "a double click on the tin's Close button cuts nothing, but a third click does" {
  set_time_limit(120s)
  tab = open_in_window(played_for(8), (1920, 1080))
  before = trellis(tab)
  for button in ["Shears", "Seed tin"] { tab.click(button) }
  wait(1s)
  close = middle_of(tab, "Close")
  tab.click("Close")
  wait(150ms)
  click_pixel(tab, close)
  expect not tab.is_visible("Close") and trellis(tab) == before and before.size == 17
  wait(450ms)
  click_pixel(tab, close)
  expect before.filter(support => not trellis(tab).has(support))
    == [Support(:string, Point(300.0, 100.0), Point(296.0, 178.0))]
}

test "the shears cut at once, away from their button" {
  set_time_limit(120s)
  tab = open_in_window(played_for(8), (1920, 1080))
  before = trellis(tab)
  tab.click("Shears")
  wait(150ms)
  click_at(tab, (38, 50))
  expect before.filter(support => not trellis(tab).has(support))
    == [Support(:pole, Point(40.0, 10.0), Point(36.0, 90.0))]
}

test "a double tap on Sow sows the year, and neither cuts nor refits" {
  set_time_limit(120s)
  (key, x) = each(("4", 522.0), ("5", 322.0))
  tab = open_in_window(played_for(10), (844, 390), by_touch: true)
  before = trellis(tab)
  tab.press(key)
  scroll_to_end(tab)
  sow = Point(x, middle_of(tab, "Sow year 2").y)
  click_pixel(tab, sow, by_touch: true)
  wait(150ms)
  click_pixel(tab, sow, by_touch: true)
  expect date(tab) == "Year 2 · Day 1 of 10" and allowance(tab) == "3 of 3 left today"
  expect trellis(tab) == before and before.size == 17
}
