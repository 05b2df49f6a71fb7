import test_tabs { css, wait }
import ./helpers { open_game }

with test_tabs

test "a day takes seven seconds, and then waits" {
  tab = open_game()
  tab.click("Grow a day")
  wait(6500ms)
  expect tab.texts(css(".date p")) == ["Year 1 · Day 1 of 10"]
  wait(9s)
  expect tab.texts(css(".date p")) == ["Year 1 · Day 2 of 10"]
  expect tab.is_visible("Grow a day")
}

test "a day can be paused, and goes on from where it was" {
  tab = open_game()
  tab.click("Fast")
  tab.click("Grow a day")
  wait(1500ms)
  tab.click("Pause")
  wait(3s)
  expect tab.texts(css(".date p")) == ["Year 1 · Day 1 of 10"]
  tab.click("Go on")
  wait(1500ms)
  expect tab.texts(css(".date p")) == ["Year 1 · Day 2 of 10"]
}
