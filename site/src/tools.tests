import test_tabs { BrowserTab }
import ./helpers { canvas, move_to, open_game, saved_garden }
import ./rules/garden { Garden, with_trellis }

with test_tabs

// Pole 2 stands in the first pot, where the keys begin to aim, and pole 3 stands beside it.
fn two_poles() -> Garden {
  var garden = with_trellis([])
  for x in [35.0, 60.0] {
    garden.place(Support(:pole, Point(x, 22.0), Point(x, 100.0)))
  }

  garden
}

fn standing(tab: BrowserTab) -> List<Int> { saved_garden(tab).balcony.supports.keys().sorted() }

test "taking up the shears in the middle of a drag drops the draft, and cuts nothing" {
  tab = open_game(garden: two_poles())
  move_to(tab, (100, 150))
  tab.pointer_down()
  move_to(tab, (60, 100))
  tab.press("4")
  tab.pointer_up()
  expect standing(tab) == [2, 3]
}

test "Enter only shows the cursor if there was none, and then it cuts" {
  tab = open_game(garden: two_poles())
  tab.focus(canvas)
  for key in ["4", "enter"] { tab.press(key) }
  expect standing(tab) == [2, 3]
  tab.press("enter")
  expect standing(tab) == [3]
}

test "Escape leaves the cursor where the keys have taken it" {
  tab = open_game(garden: two_poles())
  tab.focus(canvas)
  for key in ["shift+right", "enter", "escape", "4", "enter"] { tab.press(key) }
  expect standing(tab) == [2]
}
