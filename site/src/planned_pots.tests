import json
import test_tabs { css, wait }
import ./helpers {
  canvas, card_rows, click_at, first_rows, marked_pots, open_as_saved, open_game, seed_rows, swap,
}
import ./rules/fixtures { played_for }
import ./rules/garden { at_harvest }

with test_tabs

test "the harvest shows the plan, and it comes up, in a garden saved before there were plans too" {
  garden = played_for(10)
  tab = open_game(garden: garden)
  if each(false, true) {
    old_save = json.encode(garden)
      .replace(`,"plan":` + json.encode(garden.plan), "")
      .replace(`,"is_from_tin":false`, "")
    expect not old_save.contains("plan") and not old_save.contains("tin")
    tab.store(:local, "garden", old_save)
    tab.reload()
  }

  expect seed_rows(tab, "plan") == first_rows and marked_pots(tab) == [2, 5]
  expect seed_rows(tab, "spares").size == 6 and seed_rows(tab, "tin") == []
  for move in ["Water all", "Sow year 2"] {
    tab.click(move)
    tab.click("Almanac")
    expect tab.texts(css("dialog td")) == ["Year 1", "", "37 cm", "4.5", "85"]
    tab.click("Close")
  }

  expect card_rows(tab) == first_rows
}

test "the marks follow a swap and a cut, and outlast a reload" {
  tab = open_game(garden: played_for(10))
  swap(tab, 2, 5)
  expect marked_pots(tab) == []
  tab.click("Shears")
  click_at(tab, (81, 62))
  expect marked_pots(tab) == [2]
  shown = seed_rows(tab, "plan")
  expect shown[1] == "Pot 2: Passionflower · Tendrils · reach 32 cm · grip 3"
  expect shown[4] == "Pot 5: Morning glory · Right-handed twiner · reach 34 cm · grip 4"
  tab.reload()
  expect seed_rows(tab, "plan") == shown and marked_pots(tab) == [2]
  tab.click("Sow year 2")
  expect card_rows(tab) == shown
}

test "an empty pot can be swapped, and another tab follows the plan and can start it again" {
  tab = open_game(garden: at_harvest([0, 0, 0, 0, 0, 1]))
  other = open_as_saved()
  before = seed_rows(tab, "plan")
  swap(tab, 1, 6)
  wait(500ms)
  expect other.texts(css("#plan h4")) == [
    "Pot 1: Snake gourd", "Pot 2: empty", "Pot 3: empty", "Pot 4: empty", "Pot 5: empty",
    "Pot 6: empty",
  ]
  expect marked_pots(other) == [1]
  other.click("Start the plan again")
  wait(500ms)
  expect seed_rows(tab, "plan") == before
}

test "on a wide screen, the whole wall stays in view down to the end of the plan" {
  tab = open_game(garden: at_harvest([9, 9, 9, 9, 9, 9]))
  (width, height) = each((1280, 800), (1366, 650), (1024, 768))
  tab.resize(width, height)
  expect tab.bounding_box("Sow year 2").y > F64(height)
  tab.focus("Sow year 2")
  expect tab.bounding_box("Sow year 2").y < F64(height)
  box = tab.bounding_box(canvas)
  expect box.y >= 0.0 and box.y + box.height <= F64(height)
}
