import json
import test_tabs { css, wait }
import ./helpers {
  advice, allowance, canvas, click_at, color_at, color_at_point, date, drag, move_to, open_as_saved,
  open_game, saved_garden,
}
import ./rules/garden { Garden, grow_days, tall, with_trellis }
import ./rules/sweep

with test_tabs

const pole_brown = (154, 102, 60)

test "the README's first day goes as it says, on a new balcony" {
  set_time_limit(120s)
  tab = open_as_saved()
  move_to(tab, (44, 24))
  tab.pointer_down()
  move_to(tab, (44, 90))
  (red, green, _) = color_at(tab, (35, 38))
  expect green > red + 40 and advice(tab) == "Pole, 66 cm. It suits pots 1, 3 and 5."
  tab.pointer_up()
  expect allowance(tab) == "2 of 3 left today"
  wait(7s)
  expect tab.texts(css(".doing"))[0] == "Climbing a pole"
  tab.click("Water all")
  garden = saved_garden(tab)
  expect garden.age == 0 and garden.balcony.vines[0].is_on(2)
  tab.click("Grow a day")
  wait(7500ms)
  expect date(tab) == "Year 1 · Day 2 of 10" and allowance(tab) == "3 of 3 left today"
  expect saved_garden(tab).balcony.vines[0].tip().at.y > 60.0
}

test "a dragged pole is drawn where it was dragged, and the shears take it away" {
  tab = open_game()
  drag(tab, (60, 40), (60, 100))
  expect color_at(tab, (60, 70)) == pole_brown and color_at(tab, (60, 108)) != pole_brown
  tab.reload()
  expect allowance(tab) == "2 of 3 left today"
  tab.click("Shears")
  click_at(tab, (80, 70))
  expect allowance(tab) == "2 of 3 left today"
  click_at(tab, (63, 90))
  expect color_at(tab, (60, 70)) != pole_brown and allowance(tab) == "3 of 3 left today"
}

test "a stub and a fourth support are refused, with the reason" {
  tab = open_game()
  drag(tab, (60, 40), (60, 48))
  expect tab.is_visible("That's too short to climb. Drag a little farther.")
  for x in [20, 40, 60, 80] { drag(tab, (x, 100), (x, 150)) }
  expect tab.is_visible("That's all of today's supports. Each morning brings three more.")
  expect saved_garden(tab).balcony.supports.size == 5
}

test "two clicks place a support, unless Escape or the shears come between" {
  tab = open_game()
  click_at(tab, (20, 60))
  tab.press("escape")
  click_at(tab, (40, 90))
  tab.click("Shears")
  tab.click("Cane")
  click_at(tab, (60, 120))
  expect allowance(tab) == "3 of 3 left today"
  click_at(tab, (100, 150))
  cane = saved_garden(tab).balcony.supports[2]
  expect cane.material == :cane and cane.length().is_near(50.0, 1.0)
}

test "a drag after a stray click begins where the drag does" {
  tab = open_game()
  click_at(tab, (20, 150))
  drag(tab, (60, 40), (60, 100))
  expect color_at(tab, (60, 70)) == pole_brown and allowance(tab) == "2 of 3 left today"
}

test "a finger draws a support on a phone, where it could have scrolled the page" {
  tab = open_game()
  tab.resize(390, 500)
  tab.finger_down(canvas, 100.0, 200.0)
  tab.finger_move(canvas, 100.0, 120.0)
  tab.finger_up()
  expect allowance(tab) == "2 of 3 left today"
  expect not tab.overflows_horizontally(css("html"))
}

test "a touch that's interrupted places nothing, and a second finger is ignored" {
  tab = open_game()
  tab.finger_down(canvas, 200.0, 400.0)
  tab.finger_move(canvas, 200.0, 300.0)
  tab.finger_down(canvas, 500.0, 200.0, finger: 2)
  tab.finger_up(finger: 2)
  tab.cancel_touch()
  expect allowance(tab) == "3 of 3 left today"
  drag(tab, (60, 40), (60, 100))
  expect color_at(tab, (60, 70)) == pole_brown
}

test "a pole can be placed with the keys alone, and a tip catches it before the day begins" {
  tab = open_game()
  tab.focus(canvas)
  for key in ["right", "enter", "shift+up", "shift+up", "enter"] { tab.press(key) }
  expect color_at(tab, (40, 65)) == pole_brown
  wait(4s)
  tab.click("Water all")
  expect saved_garden(tab).balcony.vines[0].tip().holds(2)
}

test "a click on a pot waters that pot" {
  tab = open_game()
  click_at(tab, (85, 10))
  expect saved_garden(tab).water == [420, 1260, 420, 420, 420, 420]
  water_blue = (127, 212, 255)
  expect color_at(tab, (92, 20)) == water_blue and color_at(tab, (42, 20)) != water_blue
}

test "a ring turns green for a pole that its twiner can grip, but not for a level one" {
  tab = open_game()
  move_to(tab, (15, 36))
  tab.pointer_down()
  move_to(tab, (60, 36))
  (red, green, _) = color_at(tab, (35, 38))
  expect green < red + 20
  tab.press("escape")
  tab.pointer_up()
  move_to(tab, (44, 24))
  tab.pointer_down()
  move_to(tab, (44, 80))
  (lit_red, lit_green, _) = color_at(tab, (35, 38))
  expect lit_green > lit_red + 40
  expect allowance(tab) == "3 of 3 left today"
}

test "a ring that's yet to be grown into gets orange dashes, and doesn't turn green" {
  garden = Garden(1)
  tab = open_game(garden: garden)
  ahead = sweep.rings(garden.balcony.vines[0], garden.balcony.supports)[1]
  outline = ahead.points.filter(point => point.y > 50.0 and point.x < 35.0)
  forecast_orange = (217, 96, 10)
  move_to(tab, (44, 24))
  tab.pointer_down()
  expect not outline.any(point => color_at_point(tab, point) == forecast_orange)
  move_to(tab, (44, 80))
  expect outline.any(point => color_at_point(tab, point) == forecast_orange)
  expect not outline.all(point => color_at_point(tab, point) == forecast_orange)
  (red, green, _) = color_at(tab, (20, 49))
  expect green < red
}

test "a ring that a draft crosses stays uncolored if there's no promise" {
  var garden = Garden(1)
  for pot in 3..6 { garden.place(tall(:cane, pot)) }

  tab = open_game(garden: garden)
  move_to(tab, (44, 24))
  tab.pointer_down()
  move_to(tab, (44, 80))
  (red, green, _) = color_at(tab, (22, 36))
  expect green < red

  // With a support given back, the same draft is promised.
  garden.remove(2)
  tab.store(:local, "garden", json.encode(garden))
  (lit_red, lit_green, _) = color_at(tab, (22, 36))
  expect lit_green > lit_red + 40
}

test "night falls at the end of a day, unless motion is to be reduced" {
  tab = open_game()
  tab.click("Grow a day")
  wait(5500ms)
  tab.click("Pause")
  expect color_at(tab, (100, 170)).0 < 110
  tab.set_reduced_motion(true)
  expect color_at(tab, (100, 170)).0 > 240
}

test "the wall is drawn in sunlight just where the rules have it" {
  garden = Garden(1)
  tab = open_game(garden: garden)
  for x in [30, 84, 184, 309] {
    for y in [100, 112, 121, 135] {
      (red, _, blue) = color_at(tab, (x, y))
      expect (red > blue + 40) == garden.shadow.is_sunlit(Point(F64(x), F64(y)))
    }
  }
}

test "flowers are drawn where the vine has them, and fall with it when its string is cut" {
  var garden = with_trellis([])
  garden.place(tall(:string, 3))
  grow_days(edit garden, 4)
  tab = open_game(garden: garden)
  flower_eye = (232, 185, 35)
  ripe = garden.balcony.vines[3].joints.filter(joint => joint.has_seed())
  expect ripe.size >= 3
  for joint in ripe[..3] { expect color_at_point(tab, joint.at) == flower_eye }

  pod_gold = (255, 210, 62)
  pod_offset = Point(5.5, -4.5)
  shaded = garden.balcony.vines[3].joints.filter(joint => joint.flower == 0)
  expect color_at_point(tab, ripe[0].at.plus(pod_offset)) == pod_gold
  expect color_at_point(tab, shaded[0].at.plus(pod_offset)) != pod_gold

  tab.click("Shears")
  click_at(tab, (190, 100))
  wait(4s)
  for joint in ripe[..3] { expect color_at_point(tab, joint.at) != flower_eye }

  tab.click("Water all")
  (before, after) = (garden.balcony.vines[3], saved_garden(tab).balcony.vines[3])
  expect after.joints.all(joint => joint.hold is none and joint.at.y < 60.0)
  expect after.joints.map(joint => joint.flower) == before.joints.map(joint => joint.flower)
}
