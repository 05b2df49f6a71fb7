import json
import test_tabs { BrowserTab, css, open_blank_tab, wait }
import ./rules/garden { Garden, grow_days }
import ./rules/point { Point }
import ./rules/support { Material, Support }

pub const canvas = css("#balcony")

pub fn open_game(garden: Garden = Garden(1)) -> BrowserTab {
  tab = open_blank_tab()
  tab.resize(1280, 800)
  tab.set_frame_rate(4)
  tab.store(:local, "garden", json.encode(garden))
  tab.visit("/")
  wait(500ms)
  tab
}

pub fn date(tab: BrowserTab) -> Text { tab.texts(css(".date p")).join("") }

pub fn saved_garden(tab: BrowserTab) -> Garden {
  json.decode<Garden>(tab.stored(:local, "garden") else "")
}

pub fn allowance(tab: BrowserTab) -> Text { tab.texts(css(".allowance")).join("") }

pub fn advice(tab: BrowserTab) -> Text { tab.texts(css(".advice")).join("") }

// A place is on the wall, in centimeters.
fn point_of(place: (Int, Int)) -> Point { Point(F64(place.0), F64(place.1)) }

fn pixel_of(tab: BrowserTab, at: Point) -> (F64, F64) {
  scale = tab.bounding_box(canvas).width / 360.0
  ((at.x + 20.0) * scale, (246.0 - at.y) * scale)
}

pub fn move_to(tab: BrowserTab, place: (Int, Int)) {
  (x, y) = pixel_of(tab, point_of(place))
  tab.point_at(canvas, x, y)
}

pub fn touch_at(tab: BrowserTab, place: (Int, Int)) {
  (x, y) = pixel_of(tab, point_of(place))
  tab.finger_down(canvas, x, y)
}

pub fn drag(tab: BrowserTab, from: (Int, Int), to: (Int, Int)) {
  move_to(tab, from)
  tab.pointer_down()
  move_to(tab, to)
  tab.pointer_up()
}

pub fn click_at(tab: BrowserTab, place: (Int, Int)) { drag(tab, place, place) }

// The red, green and blue that the next frame has there.
pub fn color_at(tab: BrowserTab, place: (Int, Int)) -> (Int, Int, Int) {
  color_at_point(tab, point_of(place))
}

pub fn color_at_point(tab: BrowserTab, at: Point) -> (Int, Int, Int) {
  wait(250ms)
  (x, y) = pixel_of(tab, at)
  color = tab.color_at(canvas, x, y)
  (color.r, color.g, color.b)
}

// Each row is a day's work, and each support is its material and the x and y of its two ends.
const building_plan: [[(Material, Int, Int, Int, Int); 3]; 5] = [
  [(:pole, 40, 10, 36, 90), (:string, 86, 24, 76, 100), (:pole, 232, 10, 238, 90)],
  [(:string, 288, 24, 300, 100), (:pole, 140, 82, 160, 158), (:string, 214, 88, 196, 164)],
  [(:pole, 36, 90, 20, 166), (:string, 76, 100, 110, 170), (:pole, 238, 90, 258, 166)],
  [(:string, 300, 100, 296, 178), (:string, 196, 164, 130, 198), (:pole, 20, 166, 64, 200)],
  [(:string, 110, 170, 50, 150), (:string, 296, 178, 222, 198), (:cane, 160, 158, 204, 204)],
]

// A first season as someone might really play it.
pub fn played_for(days: Int) -> Garden {
  var garden = Garden(1)
  for day in 0..days {
    if day < building_plan.size {
      for (material, x1, y1, x2, y2) in building_plan[day] {
        garden.place(Support(material, Point(F64(x1), F64(y1)), Point(F64(x2), F64(y2))))
      }
    }

    grow_days(edit garden, 1)
  }

  garden
}
