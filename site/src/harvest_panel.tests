import test_tabs { css, wait }
import ./helpers { allowance, color_at, date, open_game, saved_garden }
import ./rules/garden { grow_days, with_seeds, with_trellis }

test "the harvest shares out the pots, and sowing fills them under the same trellis"
    with test_tabs {
  tab = open_game(garden: with_seeds([5, 0, 9, 0, 7, 1]))
  expect tab.texts(css(".seeds"))
    == ["5 seeds", "0 seeds", "9 seeds", "0 seeds", "7 seeds", "1 seed"]
  expect tab.texts(css(".seed-total")) == ["22 seeds"]
  tab.click("Go on")
  wait(1s)
  expect tab.is_visible("A harvest of 22 seeds") and tab.is_disabled("Grow a day")
  expect tab.is_visible("Next year, the most pots go to the honeysuckle.")
  expect tab.texts(css(".harvest td")) == [
    "3 Honeysuckle", "9", "3", "5 Runner bean", "7", "2", "1 Morning glory", "5", "1",
    "6 Snake gourd", "1", "0", "2 Sweet pea", "0", "0", "4 Passionflower", "0", "0",
  ]

  // The street has grown, so this spot goes from yellow sunlight to blue shade.
  expect color_at(tab, (290, 104)).0 > 240
  tab.click("Sow year 2")
  expect color_at(tab, (290, 104)).0 < 220
  expect date(tab) == "Year 2 · Day 1 of 10" and allowance(tab) == "3 of 3 left today"
  expect tab.texts(css(".vines h2")) == [
    "1 Morning glory", "2 Honeysuckle", "3 Honeysuckle", "4 Runner bean", "5 Runner bean",
    "6 Honeysuckle",
  ]
  expect saved_garden(tab).balcony.supports.size == 2
}

test "a year with no seeds can be tried again" with test_tabs {
  var garden = with_trellis([])
  grow_days(edit garden, 10)
  tab = open_game(garden: garden)
  expect tab.is_visible("No seeds this year") and allowance(tab) == "0 of 3 left today"
  tab.click("Try year 1 again")
  expect date(tab) == "Year 1 · Day 1 of 10" and tab.count(css(".vines li")) == 6
}

fn verdict_for(peas: Int, beans: Int) -> Text {
  planned = List.filled(peas, Family.sweet_pea) + List.filled(beans, Family.runner_bean)
  verdict([:sweet_pea, :runner_bean], planned)
}

expect verdict_for(0, 6) == "The whole balcony belongs to the runner bean."
expect verdict_for(3, 3) == "Next year, the families have equal shares."
expect verdict_for(1, 0) == "Next year, the most pots go to the sweet pea."

// A family from the tin counts, whether or not it grew this year.
expect verdict([:sweet_pea], [:sweet_pea, :honeysuckle])
  == "Next year, the families have equal shares."

expect verdict(
  [:sweet_pea, :runner_bean],
  [:sweet_pea, :sweet_pea, :runner_bean, :runner_bean, :honeysuckle],
) == "Next year, the most pots go to the sweet pea and the runner bean."
