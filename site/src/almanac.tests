import test_tabs { css, role, wait }
import ./helpers { open_game }
import ./rules/garden { with_seeds }

with test_tabs

const no_harvest = "Your first harvest goes here as soon as its season ends."

test "the almanac is empty until a season ends, and then sums up that year, once" {
  tab = open_game(garden: with_seeds([5, 0, 9, 0, 7, 1]))
  tab.click("Almanac")
  expect tab.is_visible(no_harvest)
  tab.click("Close")
  for move in ["Go on", "Sow year 2"] {
    tab.click(move)
    wait(1s)
    tab.click("Almanac")

    // Their reaches were 38, 36, 38, 28, 40 and 42, and their grips 5, 4, 3, 4, 5 and 6.
    expect tab.texts(css("dialog td")) == ["Year 1", "", "37 cm", "4.5", "22"]
    expect tab.count(css("dialog [aria-label='Sweet pea']")) == 1
    tab.click("Close")
  }
}

test "a year with no seeds isn't listed" {
  tab = open_game(garden: with_seeds([]))
  tab.click("Go on")
  wait(1s)
  expect tab.is_visible("No seeds this year")
  tab.click("Almanac")
  expect tab.is_visible(no_harvest)
}
