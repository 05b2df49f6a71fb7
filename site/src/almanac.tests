import test_tabs { css, role, wait }
import ./helpers { open_game }
import ./rules/garden { with_seeds }

test "the almanac is empty until a harvest is sown, and then sums up that year" with test_tabs {
  tab = open_game(garden: with_seeds([5, 0, 9, 0, 7, 1]))
  tab.click("Almanac")
  expect tab.is_visible("Your first year goes here once you've sown its seeds.")
  tab.click("Close")
  tab.click("Go on")
  wait(1s)
  tab.click("Sow year 2")
  tab.click("Almanac")

  // Their reaches were 38, 36, 38, 28, 40 and 42, and their grips 5, 4, 3, 4, 5 and 6.
  expect tab.texts(css("dialog td")) == ["Year 1", "", "37 cm", "4.5", "22"]
  expect tab.count(role(:img, "Sweet pea")) == 1
}
