// The rest of a double click is ignored, whether its first half made a cut, or took a button away
// and left the wall under the pointer.
import json
import random
import test_tabs { BrowserTab, css, wait }
import ./helpers {
  allowance, canvas, click_at, click_pixel, date, drag, lift, middle_of, move_to, open_game,
  open_in_window, place_at_pixel, press_pixel, saved_garden, scroll_to_end, slide_to_pixel,
  standing_ids, touch_at, trellis,
}
import ./rules/fixtures { played_for }
import ./rules/garden { Garden, with_stack, with_trellis }
import ./rules/point { Point }
import ./rules/support { Support }

with test_tabs

test "a press repeats a cut if it's under half a second and under 5 cm from it" {
  var cuts = RecentClicks.on_the_wall()
  cuts.add(Point(60.0, 140.0), 1000.0)
  expect cuts.are_repeated_by(Point(63.0, 143.9), 1499.0)
  expect not cuts.are_repeated_by(Point(63.0, 144.0), 1000.0)
  expect not cuts.are_repeated_by(Point(60.0, 140.0), 1500.0)
}

test "a press repeats a click if it's under half a second and under 30 pixels from it" {
  var clicks = RecentClicks.on_the_screen()
  clicks.add(Point(500.0, 300.0), 1000.0)
  expect clicks.are_repeated_by(Point(518.0, 323.9), 1499.0)
  expect not clicks.are_repeated_by(Point(518.0, 324.0), 1000.0)
  expect not clicks.are_repeated_by(Point(500.0, 300.0), 1500.0)
}

// Pole 2 is at 60 and pole 3 at 67, so the shears reach both from between them.
fn close_poles() -> BrowserTab {
  var garden = with_trellis([])
  for x in [60.0, 67.0] {
    garden.place(Support(:pole, Point(x, 100.0), Point(x, 170.0)))
  }

  tab = open_game(garden: garden)
  tab.click("Shears")
  tab
}

test "a double click of the shears cuts once, and a later click cuts again" {
  tab = close_poles()
  click_at(tab, (61, 140))
  wait(150ms)
  click_at(tab, (61, 140))
  expect standing_ids(tab) == [3]
  wait(450ms)
  click_at(tab, (61, 140))
  expect standing_ids(tab) == []
}

test "two quick clicks of the shears in different places cut twice" {
  tab = close_poles()
  click_at(tab, (61, 140))
  wait(150ms)
  click_at(tab, (67, 110))
  expect standing_ids(tab) == []
}

test "in any run of presses, the shears ignore just those that closely follow a cut" {
  set_time_limit(5m)
  tab = open_game(garden: with_stack(Support(:pole, Point(60.0, 100.0), Point(60.0, 170.0)), 40))
  tab.click("Shears")

  // Each cut is its time in milliseconds, and its height on the stack.
  var rng = random.new(each(0..2)), now = 0, cuts = List<(Int, Int)>()
  heights = [140, 140, 144, 146, 120]
  for _ in 0..40 {
    (pause, held) = ([0, 100, 150, 250, 400][rng.below(5)], [0, 0, 100, 300][rng.below(4)])
    (from, by) = (heights[rng.below(5)], ["mouse", "mouse", "finger", "enter"][rng.below(4)])
    to = if by == "mouse" and held > 0 { heights[rng.below(5)] } else { from }
    wait(Duration.from_ms(pause))
    now += pause
    is_ignored =
      by != "enter" and cuts.any(((time, height)) => now - time < 500 and (from - height).abs() < 5)
    if by == "finger" { touch_at(tab, (61, from)) } else { move_to(tab, (61, from)) }
    if by == "mouse" { tab.pointer_down() }
    wait(Duration.from_ms(held))
    now += held
    match by {
      "finger" => tab.finger_up()
      "enter" => tab.press_in(canvas, "enter")
      else => {
        move_to(tab, (61, to))
        tab.pointer_up()
      }
    }

    if not is_ignored { cuts.push((now, to)) }
    expect standing_ids(tab).size == 40 - cuts.size
  }

  expect 20 < cuts.size < 36
}

test "a double click on the tin's Close button cuts nothing, but a third click does" {
  set_time_limit(120s)
  tab = open_in_window(played_for(8), (1920, 1080))
  before = trellis(tab)
  for button in ["Shears", "Seed tin"] { tab.click(button) }
  wait(1s)
  close = middle_of(tab, "Close")
  tab.click("Close")
  wait(150ms)
  click_pixel(tab, close)
  expect not tab.is_visible("Close") and trellis(tab) == before and before.size == 17
  wait(450ms)
  click_pixel(tab, close)
  expect before.filter(support => not trellis(tab).has(support))
    == [Support(:string, Point(300.0, 100.0), Point(296.0, 178.0))]
}

test "the shears cut at once, away from their button" {
  set_time_limit(120s)
  tab = open_in_window(played_for(8), (1920, 1080))
  before = trellis(tab)
  tab.click("Shears")
  wait(150ms)
  click_at(tab, (38, 50))
  expect before.filter(support => not trellis(tab).has(support))
    == [Support(:pole, Point(40.0, 10.0), Point(36.0, 90.0))]
}

test "a double tap on Sow sows the year, and neither cuts nor refits" {
  set_time_limit(120s)
  (key, x) = each(("4", 522.0), ("5", 322.0))
  tab = open_in_window(played_for(10), (844, 390), by_touch: true)
  before = trellis(tab)
  tab.press(key)
  scroll_to_end(tab)
  sow = Point(x, middle_of(tab, "Sow year 2").y)
  click_pixel(tab, sow, by_touch: true)
  wait(150ms)
  click_pixel(tab, sow, by_touch: true)
  expect date(tab) == "Year 2 · Day 1 of 10" and allowance(tab) == "3 of 3 left today"
  expect trellis(tab) == before and before.size == 17
}

// The kinds of thing that lie over the wall, or just above it.
type Other = close_button | behind_dialog | menu_item | question | notice | button | plain_text

// Brings one up, and gives the element to click and the pixel to click it at.
fn bring_up(tab: BrowserTab, other: Other) -> (Text, Point) {
  match other {
    :close_button | :behind_dialog => tab.click("Almanac")
    :menu_item => tab.click("More")
    :question => for step in ["More", "Start a new balcony"] { tab.click(step) }
    :notice => drag(tab, (60, 140), (60, 148))
    :button | :plain_text => {}
  }

  wait(500ms)
  target: Text = match other {
    :close_button => "Close"
    :behind_dialog => return (css("dialog"), Point(300.0, 130.0))
    :menu_item => css("[role=menuitem]:first-child")
    :question => "Cancel"
    :notice => css(".toast button")
    :button => "Fast"
    :plain_text => css(".seed-total")
  }

  (target, middle_of(tab, target))
}

test "with any tool, the wall ignores just the presses that closely follow a click elsewhere" {
  set_time_limit(5m)
  (other, by_touch) = (each(Other.all), each(false, true))
  tab = open_in_window(Garden(1), (800, 680), by_touch: by_touch)
  var tools = ["2", "4", "5"], rng = random.new(Int(other))
  rng.shuffle(edit tools)
  for turn, (pause, pixels) in [(0, 28), (150, 29), (490, 29), (510, 28), (150, 31)] {
    tab.press("2")
    (target, first) = bring_up(tab, other)

    // The second press is a drag along a pole, which any of the tools would make something of.
    from = first.plus(Point(0.0, F64(pixels)))
    to = from.minus(Point(80.0, 0.0))
    pole = Support(:pole, place_at_pixel(tab, from), place_at_pixel(tab, to))
    tab.store(:local, "garden", json.encode(with_stack(pole, 1)))
    tab.press(tools[turn % 3])
    click_pixel(tab, first, by_touch: by_touch, on: target)
    wait(Duration.from_ms(pause))
    press_pixel(tab, from, by_touch: by_touch)
    wait(600ms)
    slide_to_pixel(tab, to, by_touch: by_touch)
    lift(tab, by_touch: by_touch)
    expect (trellis(tab) == [pole]) == (pause < 500 and pixels < 30)
  }
}
