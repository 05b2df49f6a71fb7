import test_tabs { css, wait }
import ./helpers { advice, click_at, date, open_game }
import ./rules/fixtures { played_for }

with test_tabs

test "the keys work the tools and the day, and opening the help pauses it" {
  tab = open_game()
  tab.press("3")
  expect tab.texts(css(".tools [aria-pressed=true]")) == ["String"]
  click_at(tab, (100, 100))
  tab.click("Water all")
  expect advice(tab) == "Now choose where its other end goes."
  tab.press("escape")
  expect advice(tab).starts_with("Drag up the wall")
  tab.press("g")
  wait(1s)
  tab.click("How to play")
  expect tab.is_visible("Match the habit")
  expect tab.is_visible("Green is a promise, and orange a forecast")
  expect tab.is_visible("Refit what's the wrong material")
  expect tab.is_visible("Plan the sowing") and tab.is_visible("Keep seed in the tin")
  tab.press("escape")
  expect tab.is_visible("Go on")
}

test "starting over takes a yes" {
  tab = open_game(garden: played_for(2))
  for (answer, day) in [("Cancel", 3), ("Start over", 1)] {
    tab.click("More")
    tab.click("Start a new balcony")
    tab.click(answer)
    tab.reload()
    expect date(tab) == "Year 1 · Day {day} of 10"
  }
}

test "a new balcony puts Pole back in hand, for Refit too" {
  tab = open_game(garden: played_for(2))
  for tool in ["String", "Shears"] { tab.click(tool) }
  expect tab.is_visible("Refit as string")
  for choice in ["More", "Start a new balcony", "Start over"] { tab.click(choice) }
  expect tab.texts(css(".tools [aria-pressed=true]")) == ["Pole"]
  expect tab.texts(css(".tools button"))[4] == "Refit as pole"
}

test "a picture of the balcony can be saved" {
  tab = open_game()
  tab.click("More")
  tab.click("Save a picture")
  wait(1s)
  expect tab.downloads().map(file => file.name) == ["balcony-year-1.png"]
}

test "the sound is off until it's turned on, and playing a note doesn't fail" {
  tab = open_game()
  tab.click("More")
  tab.click("Turn the sound on")
  tab.click("Water all")
  tab.click("More")
  expect tab.is_visible("Turn the sound off")
}
