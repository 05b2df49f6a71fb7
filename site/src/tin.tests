import test_tabs { BrowserTab, css, wait }
import ./helpers {
  canvas, card_rows, choose_pot, date, expect_no_change, first_rows, keep, marked_pots,
  open_as_saved, open_game, pots_saying, saved_garden, seed_rows, swap,
}
import ./rules/fixtures { keep_spares, played_for }
import ./rules/garden { Garden, at_harvest, end_season, grow_days }

with test_tabs

fn tin(tab: BrowserTab) -> List<Text> { tab.texts(css("#tin h4")) }

fn on_offer(tab: BrowserTab) -> List<Int> { pots_saying(tab, "Keep", list: "#spares") }

fn cards_from_tin(tab: BrowserTab) -> List<Int> { pots_saying(tab, "From the tin", list: ".vines") }

// Each seed's family and last year. The only button there closes it.
fn look_in_tin(tab: BrowserTab) -> List<Text> {
  tab.click("Seed tin")
  expect tab.count(css("dialog button")) == 1
  seen = tab.texts(css("dialog :is(h4, .good-until)"))
  tab.click("Close")
  seen
}

test "all six offer a spare, and those that aren't kept are lost" {
  tab = open_game(garden: played_for(10))
  expect on_offer(tab) == [1, 2, 3, 4, 5, 6]
  expect tab.is_visible("The tin is empty. It has room for 4 seeds.")
  tab.click("Sow year 2")
  expect look_in_tin(tab) == []
}

test "a harvest says so if no seed is left over" {
  tab = open_game(garden: at_harvest([2, 0, 1, 0, 0, 0]))
  expect tab.is_visible("No vine has a seed to spare.") and on_offer(tab) == []
}

test "a fifth seed is refused, and one that's thrown out is on offer again, with the same genes" {
  tab = open_game(garden: played_for(10))
  spares = seed_rows(tab, "spares")
  keep(tab, [1, 2, 3, 5])
  expect seed_rows(tab, "tin") == [0, 1, 2, 4].map(i => Text(spares[i][2..]))
  expect tab.is_visible("4 of 4 seeds") and on_offer(tab) == [4, 6]
  expect_no_change(
    tab,
    () => keep(tab, [4]),
    notice: "The tin is full. Throw a seed out to make room.",
  )

  // The next row moves up under the pointer, and has to stay.
  tab.double_click("Throw out seed 3, Honeysuckle")
  for _ in 0..2 {
    expect on_offer(tab) == [3, 4, 6] and seed_rows(tab, "spares") == spares
    tab.reload()
  }

  keep(tab, [4])
  expect tin(tab) == ["Morning glory", "Sweet pea", "Runner bean", "Passionflower"]
}

test "two pots may come from the tin, and the marks and the line on shares follow them" {
  tab = open_game(garden: played_for(10))
  keep(tab, [2, 3, 5])
  expect tab.is_visible("Next year, the most pots go to the morning glory and the passionflower.")
  choose_pot(tab, "Put in a pot: seed 1, Sweet pea", 2)
  expect tab.is_visible("Next year, the most pots go to the passionflower.")
  choose_pot(tab, "Put in a pot: seed 2, Honeysuckle", 5)
  bean = "Put in a pot: seed 3, Runner bean"
  why = "Only two pots can come from the tin. Take one out, or put this in its place."
  expect_no_change(tab, () => choose_pot(tab, bean, 1), notice: why)
  choose_pot(tab, bean, 5)
  expect tin(tab) == ["Sweet pea", "Honeysuckle", "Runner bean"]
  expect tab.texts(css("#tin .badge")) == ["Pot 2", "Pot 5"]
  expect marked_pots(tab) == [] and pots_saying(tab, "From the tin") == [2, 5]
  expect tab.is_visible("Next year, the families have equal shares.")
  shown = seed_rows(tab, "plan")
  wait(6s)
  tab.click("Sow year 2")
  expect card_rows(tab) == shown
  expect tab.texts(css(".vines h2")) == [
    "1 Morning glory", "2 Sweet pea", "3 Honeysuckle", "4 Passionflower", "5 Runner bean",
    "6 Snake gourd",
  ]
  expect cards_from_tin(tab) == [2, 5]
  expect look_in_tin(tab) == ["Honeysuckle", "Good until year 4"]
}

// The second year of the test above, as it's sown.
fn with_two_from_tin() -> Garden {
  var garden = played_for(10)
  kept = keep_spares(edit garden, [1, 2, 4])
  garden.revise(:put(kept[0], 1))
  garden.revise(:put(kept[2], 4))
  garden.replant()
  garden
}

test "a year with no seeds is planned from its own vines and the tin, and stays the same year" {
  set_time_limit(120s)
  var garden = with_two_from_tin()
  grown = card_rows(open_game(garden: garden))
  for id in garden.balcony.supports.keys() { garden.remove(id) }

  grow_days(edit garden, 10)
  tab = open_game(garden: garden)
  expect seed_rows(tab, "plan") == grown and marked_pots(tab) == [1, 2, 3, 4, 5, 6]
  expect on_offer(tab) == []
  honeysuckle = seed_rows(tab, "tin")[0]
  swap(tab, 1, 2)
  choose_pot(tab, "Put in a pot: seed 1, Honeysuckle", 6)
  tab.click("Try year 2 again")
  expect date(tab) == "Year 2 · Day 1 of 10" and saved_garden(tab).shadow == garden.shadow
  expect card_rows(tab) == [
    grown[1].replace("Pot 2", "Pot 1"), first_rows[0].replace("Pot 1", "Pot 2"), first_rows[2],
    first_rows[3], grown[4], "Pot 6: {honeysuckle}",
  ]
  expect cards_from_tin(tab) == [1, 5, 6] and look_in_tin(tab) == []
  tab.click("Almanac")
  expect tab.texts(css("dialog td")) == ["Year 1", "", "37 cm", "4.5", "85"]
}

test "the almanac names the vines that came from the tin, before their harvest is sown and after" {
  var garden = with_two_from_tin()
  end_season(edit garden, [3, 3])
  if each(false, true) { garden.replant() }
  tab = open_game(garden: garden)
  tab.click("Almanac")
  expect tab.texts(css("dialog td small")) == ["From the tin: sweet pea and runner bean"]
  expect tab.count(css("dialog tr:nth-child(2) .ringed")) == 2
}

test "a new balcony empties the tin" {
  tab = open_game(garden: with_two_from_tin())
  expect look_in_tin(tab).size == 2
  for choice in ["More", "Start a new balcony", "Start over"] { tab.click(choice) }
  expect look_in_tin(tab) == []
}

test "a displaced seed gets the pot that the tin's seed leaves, and the plan can start again" {
  tab = open_game(garden: played_for(10))
  keep(tab, [2])
  choose_pot(tab, "Put in a pot: seed 1, Sweet pea", 2)
  why = "That seed is planned for a pot. Take it out of the pot first."
  expect_no_change(tab, () => tab.click("Throw out seed 1, Sweet pea"), notice: why)
  wait(6s)
  swap(tab, 2, 6)
  tab.click("Take out of pot 6")
  shown = seed_rows(tab, "plan")
  expect shown[1] == "Pot 2: Snake gourd · Tendrils · reach 38 cm · grip 7"
  expect shown[5] == "Pot 6: Morning glory · Right-handed twiner · reach 34 cm · grip 4"
  expect marked_pots(tab) == [5, 6] and tin(tab) == ["Sweet pea"]
  tab.click("Start the plan again")
  expect seed_rows(tab, "plan") == first_rows and marked_pots(tab) == [2, 5]
  expect tin(tab) == [] and on_offer(tab) == [1, 2, 3, 4, 5, 6]
}

test "two tabs share one tin, and a menu that's left open in one stays with its seed" {
  tab = open_game(garden: played_for(10))
  other = open_as_saved()
  keep(tab, [1, 2])
  keep(other, [3])
  tab.click("Put in a pot: seed 2, Sweet pea")
  other.click("Throw out seed 1, Morning glory")
  tab.click(css("[role=menuitem]", text: "Pot 4: Passionflower"))
  for either in [tab, other] {
    expect tin(either) == ["Sweet pea", "Honeysuckle"]
    expect either.texts(css("#plan h4"))[3] == "Pot 4: Sweet pea"
  }

  other.click("Sow year 2")
  expect tab.texts(css(".vines h2"))[3] == "4 Sweet pea"
}

// So many presses of Tab have to reach this control, which Enter then presses.
fn tab_on_to(tab: BrowserTab, control: Str, presses: Int) {
  for _ in 0..presses { tab.press("tab") }
  expect tab.is_focused(control)
  tab.press("enter")
}

test "every move can be made by the keys, and none loses the gardener's place" {
  tab = open_game(garden: played_for(10))
  tab.focus("Keep the spare of pot 1")
  tab_on_to(tab, "Keep the spare of pot 2", 1)
  tab_on_to(tab, "Keep the spare of pot 3", 1)
  tab_on_to(tab, "Throw out seed 1, Sweet pea", 5)
  tab_on_to(tab, "Put in a pot: seed 1, Honeysuckle", 1)
  for key in ["down", "enter"] { tab.press(key) }
  expect tab.texts(css("#plan h4"))[1] == "Pot 2: Honeysuckle"
  tab_on_to(tab, "Take out of pot 2", 4)
  tab_on_to(tab, "Swap pot 3 with", 2)
  tab.press("enter")
  expect tab.texts(css("#plan h4"))[..3]
    == ["Pot 1: Honeysuckle", "Pot 2: Morning glory", "Pot 3: Morning glory"]
  tab_on_to(tab, "Start the plan again", 4)
  tab_on_to(tab, "Sow year 2", 1)
  expect card_rows(tab) == first_rows
}

// The test scrolls each control to the same place, so without a pause it would be a double tap.
fn tap(tab: BrowserTab, control: Str) {
  wait(600ms)
  tab.tap(control)
}

test "every move can be made by a finger, on a phone that it all fits" {
  tab = open_game(garden: played_for(10), on_phone: true)
  expect tab.bounding_box("More").y < tab.bounding_box(css("h1")).y
  for pot in [1, 2, 3, 5] { tap(tab, "Keep the spare of pot {pot}") }
  for (menu, item) in [
    ("Put in a pot: seed 1, Morning glory", "Pot 6: Snake gourd"),
    ("Put in a pot: seed 2, Sweet pea", "Pot 1: Morning glory"),
    ("Swap pot 1 with", "Pot 2: Morning glory"),
  ] {
    tap(tab, menu)
    box = tab.bounding_box(css("[role=menu]"))
    expect box.x >= 0.0 and box.x + box.width <= 360.0
    expect box.y >= 0.0 and box.y + box.height <= 740.0
    tap(tab, item)
  }

  expect not tab.overflows_horizontally(css("html"))
  tap(tab, "Take out of pot 6")
  tap(tab, "Throw out seed 1, Morning glory")
  tap(tab, "Sow year 2")
  wait(1s)
  expect tab.bounding_box(canvas).y >= 0.0
  expect cards_from_tin(tab) == [2]
  for leaflet in ["Seed tin", "Almanac"] {
    tap(tab, leaflet)
    expect not tab.overflows_horizontally(css("dialog"))
    tap(tab, "Close")
  }
}
