import json
import random
import test_tabs { BrowserTab, css, wait }
import ./helpers {
  advice, allowance, canvas, click_at, color_at, drag, move_to, notice_count, open_game,
  saved_garden, standing_ids,
}
import ./rules/fixtures { played_for }
import ./rules/garden { Garden, with_trellis }

with test_tabs

// Pole 2 stands in the first pot, where the keys begin to aim, and pole 3 stands beside it.
fn two_poles() -> Garden {
  var garden = with_trellis([])
  for x in [35.0, 60.0] {
    garden.place(Support(:pole, Point(x, 22.0), Point(x, 100.0)))
  }

  garden
}

// A place is rounded on its way to a pixel and back.
fn expect_placed(tab: BrowserTab, material: Material, foot: Point, head: Point) {
  support = saved_garden(tab).balcony.supports[2]
  expect support.material == material and allowance(tab) == "2 of 3 left today"
  expect support.foot.distance_to(foot) < 0.01 and support.head.distance_to(head) < 0.01
}

test "a second click in the same place drops the draft, and so does a right click" {
  tab = open_game()
  click_at(tab, (100, 100))
  expect advice(tab) == "Now choose where its other end goes."
  wait(1s)
  if each(false, true) { tab.right_click(canvas) } else { click_at(tab, (102, 102)) }
  expect notice_count(tab) == 0 and allowance(tab) == "3 of 3 left today"
  expect advice(tab)
    == "Drag up the wall through a seedling's dotted ring, and watch its tip take hold."
}

test "the material can be changed between a support's two clicks" {
  tab = open_game()
  click_at(tab, (60, 100))
  tab.press("3")
  click_at(tab, (60, 150))
  expect_placed(tab, :string, Point(60.0, 100.0), Point(60.0, 150.0))
}

test "a second click on a pot ends the support there, and waters nothing" {
  tab = open_game()
  click_at(tab, (40, 80))
  wait(1s)
  click_at(tab, (40, 12))
  expect_placed(tab, :pole, Point(40.0, 12.0), Point(40.0, 80.0))
  expect saved_garden(tab).water == [420; 6]
}

test "once today's are used up, a click begins no draft, but still waters a pot" {
  tab = open_game()
  for x in [20, 40, 60] { drag(tab, (x, 100), (x, 150)) }
  click_at(tab, (100, 120))
  expect tab.is_visible("That's all of today's supports. Each morning brings three more.")
  expect advice(tab)
    == "Let the days pass, and lead the vines up. Only flowers above the shadow set seed."
  click_at(tab, (85, 10))
  expect saved_garden(tab).water == [420, 1260, 420, 420, 420, 420]
}

test "at the harvest a click begins no draft, and the shears still have their advice" {
  tab = open_game(garden: played_for(10))
  season_over = "The season is over. See the harvest, plan the pots, and sow again."
  expect advice(tab) == season_over
  click_at(tab, (110, 60))
  expect tab.is_visible("The season is over. Sow again, and then you can build.")
  expect advice(tab) == season_over
  tab.click("Shears")
  expect advice(tab)
    == "Click a support to take it down. Whatever held it lets go, and no stem is cut."
}

test "a drag that comes back to where it began is a click there" {
  tab = open_game()
  move_to(tab, (60, 100))
  tab.pointer_down()
  for place in [(60, 150), (62, 102)] { move_to(tab, place) }
  tab.pointer_up()
  click_at(tab, (100, 130))
  expect_placed(tab, :pole, Point(60.0, 100.0), Point(100.0, 130.0))
}

test "taking up the shears in the middle of a drag drops the draft, and cuts nothing" {
  tab = open_game(garden: two_poles())
  move_to(tab, (100, 150))
  tab.pointer_down()
  move_to(tab, (60, 100))
  tab.press("4")
  tab.pointer_up()
  expect standing_ids(tab) == [2, 3]
}

test "Enter only shows the cursor if there was none, and then it cuts" {
  tab = open_game(garden: two_poles())
  tab.focus(canvas)
  for key in ["4", "enter"] { tab.press(key) }
  expect standing_ids(tab) == [2, 3]
  tab.press("enter")
  expect standing_ids(tab) == [3]
}

test "Escape leaves the cursor where the keys have taken it" {
  tab = open_game(garden: two_poles())
  tab.focus(canvas)
  for key in ["shift+right", "enter", "escape", "4", "enter"] { tab.press(key) }
  expect standing_ids(tab) == [2]
}

// The poles that the picture marks in red.
fn marked(tab: BrowserTab) -> List<Int> {
  [(2, 35), (3, 60)].filter_map(((id, x)) => if color_at(tab, (x, 90)).0 > 190 {
    some(id)
  } else {
    none
  })
}

test "in any mix of keys and mouse, a support goes only by a whole cut while it's marked" {
  set_time_limit(120s)
  garden = two_poles()
  tab = open_game(garden: garden)
  tab.hover(css("h1"))
  var rng = random.new(each(0..3)), cuts = 0
  var has_shears = false, is_on_wall = false, is_down = false, is_cutting = false
  moves = ["1", "4", "4", "escape", "enter", "up", "button", "button", "point", "point", "leave"]
  for _ in 0..70 {
    var cut = List<Int>()
    match moves[rng.below(moves.size)] {
      "point" => {
        move_to(tab, (35 + 25 * rng.below(3), 60))
        is_on_wall = true
      }
      "leave" => {
        tab.hover(css("h1"))
        is_on_wall = false
      }
      "button" => {
        if is_cutting { cut = marked(tab) }
        if is_down { tab.pointer_up() } else { tab.pointer_down() }
        is_down = not is_down
        is_cutting = is_down and is_on_wall and has_shears
      }
      key => {
        if key == "enter" { cut = marked(tab) }
        tab.press_in(canvas, key)
        if key is "1" | "4" { has_shears = key == "4" }
        if key != "up" { is_cutting = false }
      }
    }

    left = standing_ids(tab)
    expect [2, 3].filter(id => not left.has(id)) == cut
    cuts += cut.size
    if left != [2, 3] {
      tab.store(:local, "garden", json.encode(garden))

      // Any sooner, the next press could be the rest of a double click.
      wait(500ms)
    }
  }

  expect cuts > 0
}

test "a string that's tied over a pole can be taken back, and the pole stays" {
  tab = open_game(garden: two_poles())
  tab.click("String")
  drag(tab, (61, 23), (59, 99))
  tab.click("Shears")

  // The white string is in front, whether or not another support has been taken down.
  if each(false, true) { click_at(tab, (35, 90)) }
  expect color_at(tab, (60, 90)).2 > 150
  click_at(tab, (60, 90))
  expect standing_ids(tab).has(3) and not standing_ids(tab).has(4)
}
