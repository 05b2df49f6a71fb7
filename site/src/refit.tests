// Refit, as the gardener uses it. Its rules are tried more closely in rules/refit.tests.
import test_tabs { BrowserTab, css, wait }
import ./helpers {
  advice, allowance, canvas, click_at, color_at, drag, expect_no_change, move_to, notice_count,
  open_as_saved, open_game, saved_garden, touch_at, trellis,
}
import ./rules/aiming
import ./rules/fixtures { between, newest_id, played_for, second_year }
import ./rules/garden { Garden, grow_days, with_stack }
import ./rules/point { Point }
import ./rules/support { Material, Support }

with test_tabs

fn newest_support(tab: BrowserTab) -> Support {
  garden = saved_garden(tab)
  garden.balcony.supports[newest_id(garden)]
}

fn refit(tab: BrowserTab, material: Material, place: (Int, Int)) {
  tab.click(material.label)
  tab.click("Refit as {material.name}")
  click_at(tab, place)
}

fn water_and_grow(tab: BrowserTab) {
  for key in ["w", "f", "g"] { tab.press(key) }
  wait(3s)
}

test "a pole becomes a string, in every tab and after a reload, and a passionflower takes it" {
  set_time_limit(120s)
  tab = open_game(garden: second_year())
  other = open_as_saved()
  refit(tab, :string, (235, 50))
  expect allowance(tab) == "2 of 3 left today" and allowance(other) == "2 of 3 left today"
  other.close()
  tab.reload()
  expect newest_support(tab) == between(:string, (232, 10), (238, 90)) and trellis(tab).size == 17
  expect allowance(tab) == "2 of 3 left today"
  water_and_grow(tab)
  vine = saved_garden(tab).balcony.vines[4]
  expect vine.genes.family == :passionflower and vine.is_on(newest_id(saved_garden(tab)))
}

test "a support uses one of today's however often it's refitted, and the shears give it back" {
  set_time_limit(120s)
  tab = open_game(garden: second_year())
  for material in [Material.pole, Material.cane] {
    refit(tab, material, (80, 160))
    expect newest_support(tab) == between(material, (50, 150), (110, 170))
    expect allowance(tab) == "2 of 3 left today"
  }

  expect_no_change(tab, () => click_at(tab, (80, 160)))
  expect notice_count(tab) == 0
  tab.click("Shears")
  click_at(tab, (80, 160))
  expect allowance(tab) == "3 of 3 left today" and trellis(tab).size == 16
}

test "once today's are used up, only one of today's can be refitted" {
  set_time_limit(120s)
  tab = open_game(garden: second_year())
  refit(tab, :string, (248, 128))
  expect newest_support(tab) == between(:string, (238, 90), (258, 166))
  refit(tab, :pole, (93, 135))
  expect newest_support(tab) == between(:pole, (76, 100), (110, 170))
  tab.click("String")
  drag(tab, (170, 110), (170, 140))
  expect allowance(tab) == "0 of 3 left today"
  expect_no_change(
    tab,
    () => refit(tab, :pole, (171, 169)),
    notice: "That's all of today's supports. Each morning brings three more.",
  )
  string = newest_support(tab)
  refit(tab, :cane, (170, 125))
  expect newest_support(tab) == Support { ..string, material: :cane } and string.material == :string
}

test "a cane of 81 cm stays a cane, and one of 80 can be anything" {
  set_time_limit(120s)
  tab = open_game(garden: second_year())
  tab.click("Cane")
  drag(tab, (270, 90), (270, 171))
  expect_no_change(
    tab,
    () => refit(tab, each(Material.pole, Material.string), (270, 130)),
    notice: "That's too long for a pole or a string. Over 80 cm, it can only be a cane.",
  )
  expect allowance(tab) == "2 of 3 left today"
  tab.click("Cane")
  drag(tab, (120, 80), (120, 160))
  cane = newest_support(tab)
  for material in [Material.string, Material.pole] {
    refit(tab, material, (120, 120))
    expect newest_support(tab) == Support { ..cane, material }
  }

  expect allowance(tab) == "1 of 3 left today"
}

test "a support can be refitted with the keys alone" {
  set_time_limit(120s)
  tab = open_game(garden: second_year())
  tab.focus(canvas)
  for key in ["3", "1", "5"] { tab.press(key) }

  // The keys begin at (35, 25), and go to (260, 185), and then to (260, 60).
  for _ in 0..9 { tab.press("shift+right") }
  for _ in 0..6 { tab.press("shift+up") }
  for key in ["up", "up", "enter"] { tab.press(key) }
  expect newest_support(tab) == between(:pole, (296, 178), (222, 198))
  for _ in 0..5 { tab.press("shift+down") }
  expect_no_change(tab, () => tab.press("enter"))
  expect notice_count(tab) == 0
}

test "a passionflower keeps its five holds as its string becomes a cane, and climbs to the top" {
  garden = played_for(1)
  before = garden.balcony.vines[3]
  expect before.genes.grip == 4 and before.joints.count(joint => joint.holds(1)) == 5
  tab = open_game(garden: garden)
  refit(tab, :cane, (202, 56))
  expect newest_support(tab) == between(:cane, (191, 24), (214, 88))
  (id, after) = (newest_id(saved_garden(tab)), saved_garden(tab).balcony.vines[3])
  expect after.joints.map(joint => (joint.at, joint.holds(id)))
    == before.joints.map(joint => (joint.at, joint.holds(1)))
  expect tab.texts(css(".doing"))[3] == "Climbing a cane"
  water_and_grow(tab)
  expect saved_garden(tab).balcony.vines[3].joints
    .any(joint => joint.holds(id) and joint.at.distance_to(Point(214.0, 88.0)) < 3.0)
}

test "a full wall stops a new support, but not a refit" {
  tab = open_game(garden: with_stack(between(:pole, (60, 100), (60, 170)), 60))
  expect_no_change(
    tab,
    () => drag(tab, (100, 100), (100, 150)),
    notice: "The wall is full. Take something down with the shears.",
  )
  refit(tab, :cane, (60, 140))
  expect newest_support(tab) == between(:cane, (60, 100), (60, 170))
  expect trellis(tab).size == 60 and allowance(tab) == "2 of 3 left today"
}

test "a refit is refused at the harvest" {
  set_time_limit(120s)
  tab = open_game(garden: played_for(10))
  expect_no_change(
    tab,
    () => refit(tab, :cane, (235, 50)),
    notice: "The season is over. Sow again, and then you can build.",
  )
}

test "a refit that would lose a vine its hold, or a tip its promise, names the pot" {
  tab = open_game()

  // The tip is on the other side of its ring.
  drag(tab, (26, 24), (26, 90))
  expect_no_change(
    tab,
    () => refit(tab, :string, (26, 60)),
    notice: "The tip in pot 1 has been promised a hold, and would miss it.",
  )
  wait(4s)
  expect_no_change(
    tab,
    () => click_at(tab, (26, 60)),
    notice: "The vine in pot 1 is on that, and can't grip the new material.",
  )
  expect_no_change(
    tab,
    () => refit(tab, :cane, (26, 60)),
    notice: "The vine in pot 1 would slip off something so thin.",
  )
}

test "a pole that a snake gourd would fall away from stays a pole, though it can be a cane" {
  set_time_limit(120s)
  var garden = second_year()
  expect garden.refit(aiming.support_at(Point(294.0, 62.0), garden.balcony.supports) else -1, :pole)
  grow_days(edit garden, 3)
  tab = open_game(garden: garden)
  expect_no_change(
    tab,
    () => refit(tab, :string, (294, 62)),
    notice: "The vine in pot 6 would slip off something so thin.",
  )
  expect newest_support(tab) == between(:pole, (288, 24), (300, 100))
    and allowance(tab) == "3 of 3 left today"
  refit(tab, :cane, (294, 62))
  expect newest_support(tab) == between(:cane, (288, 24), (300, 100))
    and allowance(tab) == "2 of 3 left today"
}

test "a vine that has climbed on from its one hold blocks a refit, and nobody is told to wait" {
  set_time_limit(120s)
  var garden = Garden(1)
  for _ in 0..60 { garden.sway() }

  garden.place(between(:pole, (37, 10), (37, 46)))
  garden.place(between(:pole, (37, 46), (37, 121)))
  grow_days(edit garden, each(2, 7))
  expect garden.balcony.vines[0].joints.count(joint => joint.holds(2)) == 1
  tab = open_game(garden: garden)
  expect_no_change(
    tab,
    () => refit(tab, :cane, (37, 28)),
    notice: "The vine in pot 1 would slip off something so thin.",
  )
  expect notice_count(tab) == 1
}

fn one_pole() -> Garden { with_stack(between(:pole, (60, 100), (60, 170)), 1) }

test "Refit names the last material, even after the shears, and marks its support in blue" {
  tab = open_game(garden: one_pole())
  expect tab.is_visible("Refit as pole")
  for key in ["2", "4", "5"] { tab.press(key) }
  expect tab.texts(css(".tools [aria-pressed=true]")) == ["Refit as cane"]
  expect advice(tab).starts_with("Click a support to make it a cane.")
  for (x, is_marked) in [(68, true), (70, false)] {
    move_to(tab, (x, 120))
    (red, _, blue) = color_at(tab, (60, 150))
    expect (blue > red + 60) == is_marked
  }

  // It isn't for watering.
  expect_no_change(tab, () => click_at(tab, (85, 10)))
}

test "a press that's dropped, or whose tool is changed, neither refits nor cuts" {
  tab = open_game(garden: one_pole())
  tab.press("2")
  for (first, second) in [("5", "4"), ("4", "5"), ("2", "5"), ("5", "3"), ("5", "escape")] {
    expect_no_change(tab, () => {
      tab.press(first)
      move_to(tab, (60, 110))
      tab.pointer_down()
      move_to(tab, (60, 150))
      tab.press(second)
      tab.pointer_up()
    })
  }
}

test "a finger can refit, on a phone whose one row holds all five tools" {
  tab = open_game(garden: one_pole(), on_phone: true)
  tab.resize(each(320, 360), 740)
  for tool in ["String", "Refit as string"] {
    tab.tap(tool)
    wait(600ms)
  }

  expect not tab.overflows_horizontally(css("html"))
  expect not tab.overflows_horizontally("Refit as string")
  expect tab.bounding_box("Refit as string").y == tab.bounding_box("Pole").y
  touch_at(tab, (62, 140))
  (red, _, blue) = color_at(tab, (60, 120))
  expect blue > red + 60 and newest_support(tab).material == :pole
  tab.finger_up()
  expect newest_support(tab) == between(:string, (60, 100), (60, 170))
}
