import json
import test_tabs { css, wait }
import ./helpers { click_at, date, drag, open_as_saved, open_game, saved_garden }
import ./rules/fixtures { played_for }
import ./rules/garden { Garden }

with test_tabs

test "a day takes seven seconds, and then waits" {
  tab = open_game()
  tab.click("Grow a day")
  wait(6500ms)
  expect date(tab) == "Year 1 · Day 1 of 10"
  wait(9s)
  expect date(tab) == "Year 1 · Day 2 of 10"
  expect tab.is_visible("Grow a day")
}

test "a day can be paused, and goes on from where it was" {
  tab = open_game()
  tab.click("Fast")
  tab.click("Grow a day")
  wait(1500ms)
  tab.click("Pause")
  wait(3s)
  expect date(tab) == "Year 1 · Day 1 of 10"
  tab.click("Go on")
  wait(1500ms)
  expect date(tab) == "Year 1 · Day 2 of 10"
}

test "a day that's left half grown is kept, and a second tab follows the first" {
  set_time_limit(120s)
  tab = open_game(garden: played_for(3))
  other = open_as_saved()
  tab.click("Fast")
  tab.click("Grow a day")
  wait(3s)
  expect date(other) == "Year 1 · Day 5 of 10"
  tab.click("Grow a day")
  wait(1s)
  tab.hide()
  tab.show()
  expect tab.is_visible("Go on")
  tab.reload()
  expect date(tab) == "Year 1 · Day 5 of 10" and tab.is_visible("Go on")
}

test "a saved garden whose vines hold what they can't grip is refused" {
  tab = open_game(garden: played_for(3))
  expect date(tab) == "Year 1 · Day 4 of 10"
  saved = tab.stored(:local, "garden") else ""
  tab.store(:local, "garden", saved.replace(`"pole"`, `"string"`))
  tab.reload()
  expect date(tab) == "Year 1 · Day 1 of 10"
}

test "random use never breaks the page" {
  set_time_limit(120s)
  open_game(garden: played_for(2)).run_random_steps(40)
}

test "nor does random use at a harvest" {
  set_time_limit(120s)
  open_game(garden: played_for(10)).run_random_steps(40)
}

test "a whole season's garden reads back just as it was saved" {
  garden = played_for(10)
  expect json.try_decode<Garden>(json.encode(garden)) == garden
}

test "a hold that's taken while the day stands still outlasts a reload" {
  tab = open_game()
  drag(tab, (44, 24), (44, 90))
  wait(4s)
  expect tab.texts(css(".doing"))[0] == "Climbing a pole"
  tab.reload()
  expect tab.texts(css(".doing"))[0] == "Climbing a pole"
}

test "after any move, leaving saves the time since, and a tab that only watched saves nothing" {
  set_time_limit(120s)
  tabs = [open_game(), open_as_saved()]
  for turn, move in ["place", "grow", "water", "cut", "pause"] {
    (player, watcher) = (tabs[turn % 2], tabs[1 - turn % 2])
    match move {
      "place" => drag(player, (44, 24), (44, 90))
      "grow" => player.press("g")
      "water" => player.press("w")
      "pause" => for _ in 0..2 { player.press("g") }
      else => {
        player.press("4")
        click_at(player, (44, 60))
      }
    }

    after_move = saved_garden(player)
    wait(1500ms)
    watcher.hide()
    watcher.show()
    expect saved_garden(player) == after_move
    player.hide()
    expect saved_garden(player).clock >= after_move.clock + 60
    expect (saved_garden(player).age >= after_move.age + 60) == (move == "grow")
    player.show()

    // This tab has to give way in the next turn, though it made the move before. A frame passes
    // first, since a save that changes nothing isn't heard.
    player.press("w")
    wait(500ms)
  }
}

test "the gardener is told if the saved garden can't be read, before a move replaces it" {
  tab = open_game()
  notice = "Your saved balcony couldn't be read. If you play on, this one will take its place."
  expect not tab.is_visible(notice)
  damaged = json.encode(Garden(1)).first_bytes(500)
  tab.store(:local, "garden", damaged)

  // It's found as the page opens, or written by another tab while it's open.
  if each(true, false) { tab.reload() }
  wait(6s)
  expect tab.is_visible(notice)
  tab.reload()
  expect tab.stored(:local, "garden") == damaged
}
