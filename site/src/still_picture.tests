// The picture stays where it is under a press, and a press that doesn't move is a click.
import test_tabs { BrowserTab, css, wait }
import ./helpers {
  allowance, canvas, click_pixel, lift, open_in_window, pixel_at, press_pixel, saved_garden,
  scroll_to_end,
}
import ./rules/garden { Garden }
import ./rules/point { Point }

with test_tabs

// The finger stays down for a frame, in which the picture mustn't move.
fn tap_still_picture(tab: BrowserTab, place: (Int, Int)) {
  before = tab.bounding_box(canvas)
  press_pixel(tab, pixel_at(tab, place), by_touch: true)
  wait(250ms)
  during = tab.bounding_box(canvas)
  lift(tab, by_touch: true)
  wait(250ms)
  expect during == before and tab.bounding_box(canvas) == before
}

test "on a large phone held sideways, a tap on a pot waters it" {
  tab = open_in_window(Garden(1), each((915, 412), (932, 430)), by_touch: true)
  scroll_to_end(tab)
  tap_still_picture(tab, (35, 12))
  expect saved_garden(tab).water == [1260, 420, 420, 420, 420, 420]
  expect saved_garden(tab).balcony.supports.size == 2 and allowance(tab) == "3 of 3 left today"
  expect tab.count(css(".toast")) == 0
}

test "on a large phone held sideways, two taps place a pole between them" {
  tab = open_in_window(Garden(1), (915, 412), by_touch: true)
  scroll_to_end(tab)
  tap_still_picture(tab, (44, 30))
  expect allowance(tab) == "3 of 3 left today"
  wait(1s)
  tap_still_picture(tab, (44, 90))
  pole = saved_garden(tab).balcony.supports[2]
  expect pole.material == :pole and allowance(tab) == "2 of 3 left today"
  expect pole.foot.distance_to(Point(44.0, 30.0)) < 0.5
  expect pole.head.distance_to(Point(44.0, 90.0)) < 0.5
}
