// The picture stays where it is under a press, and a press that doesn't move is a click.
import random
import test_tabs { BoundingBox, BrowserTab, css, wait }
import ./helpers {
  advice, allowance, canvas, click_pixel, lift, notice_count, open_in_window, pixel_at, press_pixel,
  saved_garden, scroll_to_end, slide_to_pixel,
}
import ./rules/garden { Garden, grow_days, with_stack }
import ./rules/point { Point }
import ./rules/support { Support }

with test_tabs

// The finger stays down for a frame, in which the picture mustn't move.
fn tap_still_picture(tab: BrowserTab, place: (Int, Int)) {
  before = tab.bounding_box(canvas)
  press_pixel(tab, pixel_at(tab, place), by_touch: true)
  wait(250ms)
  during = tab.bounding_box(canvas)
  lift(tab, by_touch: true)
  wait(250ms)
  expect during == before and tab.bounding_box(canvas) == before
}

test "on a large phone held sideways, a tap on a pot waters it" {
  tab = open_in_window(Garden(1), each((915, 412), (932, 430)), by_touch: true)
  scroll_to_end(tab)
  tap_still_picture(tab, (35, 12))
  expect saved_garden(tab).water == [1260, 420, 420, 420, 420, 420]
  expect saved_garden(tab).balcony.supports.size == 2 and allowance(tab) == "3 of 3 left today"
  expect notice_count(tab) == 0
}

test "on a large phone held sideways, two taps place a pole between them" {
  tab = open_in_window(Garden(1), (915, 412), by_touch: true)
  scroll_to_end(tab)
  tap_still_picture(tab, (44, 30))
  expect allowance(tab) == "3 of 3 left today"
  wait(1s)
  tap_still_picture(tab, (44, 90))
  pole = saved_garden(tab).balcony.supports[2]
  expect pole.material == :pole and allowance(tab) == "2 of 3 left today"
  expect pole.foot.distance_to(Point(44.0, 30.0)) < 0.5
  expect pole.head.distance_to(Point(44.0, 90.0)) < 0.5
}

// The picture, and what lies under it. If any of that changed its size, there'd be a window and a
// scroll at which the picture moved.
fn layout(tab: BrowserTab) -> List<BoundingBox> {
  tab.bounding_boxes(css("html, .workspace, #balcony, .tools"))
}

const wall_steps = [
  "aim", "press", "level", "steep", "escape", "lift", "pot", "4", "5", "1", "click", "level", "2",
  "3", "steep", "1", "escape", "enter", "enter", "escape",
]

test "in any window, using the wall shifts nothing, and the advice has room" {
  set_time_limit(5m)
  seed = each(0..4)
  var rng = random.new(seed), garden = Garden(1), said = Set<Text>()
  grow_days(edit garden, seed % 2, is_watered: false)
  tab = open_in_window(garden, (1280, 800))

  // Just over 900 pixels, the wall has the cards beside it and the least room.
  for turn, (least, most) in [(320, 420), (420, 900), (901, 1000), (1000, 1500)] {
    width = least + rng.below(most - least + 1)
    tab.resize(width, if width > 900 { 410 + rng.below(200) } else { 1100 + rng.below(100) })
    scroll_to_end(tab)
    before = layout(tab)
    for step in wall_steps {
      match step {
        "aim" => slide_to_pixel(tab, pixel_at(tab, (20, 30)))
        "level" => slide_to_pixel(tab, pixel_at(tab, (90, 30)))
        "steep" => slide_to_pixel(tab, pixel_at(tab, (30, 65)))
        "press" => tab.pointer_down()
        "lift" => tab.pointer_up()
        "click" => click_pixel(tab, pixel_at(tab, (20, 30)))
        "pot" => click_pixel(tab, pixel_at(tab, (35 + 50 * turn, 12)))
        key => tab.press(key)
      }

      said.add(advice(tab))
      expect layout(tab) == before
      (words, room) = (tab.bounding_box(css(".advice")), before[1])
      expect words.y + words.height <= room.y + room.height + 0.1
    }
  }

  expect said.size >= 9
}

test "with any tool, a press that doesn't move is a click where it began, even if the picture does" {
  set_time_limit(5m)
  (shift, by_touch) = (each("scroll", "resize"), each(false, true))
  pole = Support(:pole, Point(60.0, 120.0), Point(120.0, 120.0))
  tab = open_in_window(with_stack(pole, 1), (915, 412), by_touch: by_touch)

  // These water a pot, place a cane, and then refit the pole and cut it.
  for (tool, place) in [
    ("2", (35, 12)), ("2", (44, 30)), ("2", (44, 90)), ("5", (90, 120)), ("4", (90, 120)),
  ] {
    tab.resize(915, 412)
    scroll_to_end(tab)
    tab.press(tool)
    (picture, pixel) = (tab.bounding_box(canvas), pixel_at(tab, place))
    press_pixel(tab, pixel, by_touch: by_touch)
    if shift == "scroll" { tab.press("home") } else { tab.resize(1100, 640) }
    wait(500ms)
    expect (tab.bounding_box(canvas).y - picture.y).abs() > 50.0

    // No hand is quite steady.
    slide_to_pixel(tab, pixel.plus(Point(1.0, 0.0)), by_touch: by_touch)
    slide_to_pixel(tab, pixel, by_touch: by_touch)
    lift(tab, by_touch: by_touch)
    expect notice_count(tab) == 0
    if tool == "5" {
      expect saved_garden(tab).balcony.supports[4] == Support { ..pole, material: :cane }
    }
  }

  garden = saved_garden(tab)
  expect garden.water == [1260, 420, 420, 420, 420, 420] and garden.balcony.supports.keys() == [3]
  cane = garden.balcony.supports[3]
  expect cane.foot.distance_to(Point(44.0, 30.0)) < 0.5
  expect cane.head.distance_to(Point(44.0, 90.0)) < 0.5
}

test "a drag ends at the place that's under the pointer, even if the page has scrolled" {
  tab = open_in_window(Garden(1), (915, 412))
  scroll_to_end(tab)
  start = pixel_at(tab, (44, 40))
  press_pixel(tab, start)
  slide_to_pixel(tab, pixel_at(tab, (44, 70)))
  tab.press("home")
  wait(500ms)

  // It has moved, though it comes back to the same pixel.
  slide_to_pixel(tab, start)
  lift(tab)
  pole = saved_garden(tab).balcony.supports[2]
  expect pole.foot.distance_to(Point(44.0, 40.0)) < 0.5
  expect pole.head.distance_to(Point(44.0, 120.0)) < 0.5
}
