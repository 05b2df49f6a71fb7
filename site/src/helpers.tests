// The steps and questions that page tests share. Their sample gardens are in rules/fixtures.tests.
import json
import test_tabs { BrowserTab, css, open_blank_tab, open_tab, wait }
import ./rules/fixtures { first_plan, point_of }
import ./rules/garden { Garden }
import ./rules/genes { Family }
import ./rules/point { Point }
import ./rules/support { Support }
import ./rules/wall

pub const canvas = css("#balcony")
const page = css("html")

// Every frame has to be drawn, so a low rate keeps a long wait quick.
const frames_per_second = 4

pub fn open_game(garden: Garden = Garden(1), on_phone: Bool = false) -> BrowserTab {
  open_in_window(garden, if on_phone { (360, 740) } else { (1280, 800) }, by_touch: on_phone)
}

pub fn open_in_window(garden: Garden, size: (Int, Int), by_touch: Bool = false) -> BrowserTab {
  tab = open_blank_tab()
  if by_touch { tab.add_touch_screen() }
  tab.resize(size.0, size.1)
  tab.set_frame_rate(frames_per_second)
  tab.store(:local, "garden", json.encode(garden))
  tab.visit("/")
  wait(500ms)
  tab
}

// Opens the page on whatever is saved, as a second tab or a first visit does.
pub fn open_as_saved() -> BrowserTab {
  tab = open_tab("/")
  tab.set_frame_rate(frames_per_second)
  tab
}

pub fn date(tab: BrowserTab) -> Text { tab.texts(css(".date p")).join("") }

pub fn saved_garden(tab: BrowserTab) -> Garden {
  json.decode<Garden>(tab.stored(:local, "garden") else "")
}

// The saved supports, and their ids.
pub fn trellis(tab: BrowserTab) -> List<Support> { saved_garden(tab).balcony.supports.values() }

pub fn standing_ids(tab: BrowserTab) -> List<Int> {
  saved_garden(tab).balcony.supports.keys().sorted()
}

pub fn allowance(tab: BrowserTab) -> Text { tab.texts(css(".allowance")).join("") }

pub fn advice(tab: BrowserTab) -> Text { tab.texts(css(".advice")).join("") }

pub fn notice_count(tab: BrowserTab) -> Int { tab.count(css(".toast")) }

// Makes a move that has to change nothing, and to bring up `notice` if one is given. Time passes
// first, so that even a needless save would show in the clock.
pub fn expect_no_change(tab: BrowserTab, move: fn(), notice: Str? = none) {
  seeds = css(".seed-list li")
  (saved, left, shown) = (saved_garden(tab), allowance(tab), tab.texts(seeds))
  if notice is some(words) { expect not tab.is_visible(words) }
  wait(250ms)
  move()
  if notice is some(words) { expect tab.is_visible(words) }
  expect saved_garden(tab) == saved and allowance(tab) == left and tab.texts(seeds) == shown
}

// Opens a menu of pots, and picks one. Pots are numbered from 1.
pub fn choose_pot(tab: BrowserTab, menu: Str, pot: Int) {
  tab.click(menu)
  tab.click(css("[role=menuitem]", text: tab.texts(css("#plan h4"))[pot - 1]))
}

pub fn swap(tab: BrowserTab, a: Int, b: Int) { choose_pot(tab, "Swap pot {a} with", b) }

pub fn keep(tab: BrowserTab, parents: [Int]) {
  for pot in parents { tab.click("Keep the spare of pot {pot}") }
}

// The rows of "plan", "spares" or "tin", each as its title and its genes.
pub fn seed_rows(tab: BrowserTab, list: Str) -> List<Text> {
  titles = tab.texts(css("#{list} h4"))
  List.filled_by(titles.size, i => {
    ([titles[i]] + tab.texts(css("#{list} li:nth-child({i + 1}) .genes"))).join(" · ")
  })
}

// The pots whose row in a list says these words.
pub fn pots_saying(tab: BrowserTab, words: Str, list: Str = "#plan") -> List<Int> {
  rows = tab.texts(css("{list} > li"))
  List.filled_by(rows.size, i => Int(i + 1)).filter(pot => rows[pot - 1].contains(words))
}

pub fn marked_pots(tab: BrowserTab) -> List<Int> { pots_saying(tab, "Nothing to grip") }

// Each card's title and genes, in the form that `seed_rows` gives the plan.
pub fn card_rows(tab: BrowserTab) -> List<Text> {
  (traits, grips) = (tab.texts(css(".traits")), tab.texts(css(".grip")))
  List.filled_by(traits.size, i => {
    title = tab.texts(css(".vines h2"))[i]
    "Pot {title[..1]}:{title[1..]} · {traits[i]} · {grips[i].cut(':').0.lower_ascii()}"
  })
}

// These are written out again, so that a slip in the page's wording can't change both.
table family_words(family: Family) -> Str {
  :morning_glory => "Morning glory · Right-handed twiner"
  :sweet_pea     => "Sweet pea · Tendrils"
  :honeysuckle   => "Honeysuckle · Left-handed twiner"
  :passionflower => "Passionflower · Tendrils"
  :runner_bean   => "Runner bean · Right-handed twiner"
  :snake_gourd   => "Snake gourd · Tendrils"
}

// What `seed_rows` and `card_rows` should give for `first_plan`.
pub const first_rows: List<Text> = wall.pots.map(pot => {
  genes = first_plan[pot]
  "Pot {pot + 1}: {family_words(genes.family)} · reach {genes.reach} cm · grip {genes.grip}"
})

fn pixel_of(tab: BrowserTab, at: Point) -> (F64, F64) {
  scale = tab.bounding_box(canvas).width / 360.0
  ((at.x + 20.0) * scale, (246.0 - at.y) * scale)
}

pub fn move_to(tab: BrowserTab, place: (Int, Int)) {
  (x, y) = pixel_of(tab, point_of(place))
  tab.point_at(canvas, x, y)
}

pub fn touch_at(tab: BrowserTab, place: (Int, Int)) {
  (x, y) = pixel_of(tab, point_of(place))
  tab.finger_down(canvas, x, y)
}

pub fn drag(tab: BrowserTab, from: (Int, Int), to: (Int, Int)) {
  move_to(tab, from)
  tab.pointer_down()
  move_to(tab, to)
  tab.pointer_up()
}

pub fn click_at(tab: BrowserTab, place: (Int, Int)) { drag(tab, place, place) }

// A pixel is counted from the window's top left corner, however the page is scrolled.
pub fn middle_of(tab: BrowserTab, target: Str) -> Point {
  box = tab.bounding_box(target)
  Point(box.x + box.width / 2.0, box.y + box.height / 2.0)
}

pub fn pixel_at(tab: BrowserTab, place: (Int, Int)) -> Point {
  (box, (x, y)) = (tab.bounding_box(canvas), pixel_of(tab, point_of(place)))
  Point(box.x + x, box.y + y)
}

pub fn place_at_pixel(tab: BrowserTab, pixel: Point) -> Point {
  box = tab.bounding_box(canvas)
  scale = box.width / 360.0
  Point((pixel.x - box.x) / scale - 20.0, 246.0 - (pixel.y - box.y) / scale)
}

// Presses whatever is at this pixel. Only an open dialog has to be named.
pub fn press_pixel(tab: BrowserTab, pixel: Point, by_touch: Bool = false, on: Str = page) {
  box = tab.bounding_box(on)
  if by_touch { return tab.finger_down(on, pixel.x - box.x, pixel.y - box.y) }
  tab.point_at(on, pixel.x - box.x, pixel.y - box.y)
  tab.pointer_down()
}

pub fn slide_to_pixel(tab: BrowserTab, pixel: Point, by_touch: Bool = false) {
  box = tab.bounding_box(page)
  (x, y) = (pixel.x - box.x, pixel.y - box.y)
  if by_touch { tab.finger_move(page, x, y) } else { tab.point_at(page, x, y) }
}

pub fn lift(tab: BrowserTab, by_touch: Bool = false) {
  if by_touch { tab.finger_up() } else { tab.pointer_up() }
}

pub fn click_pixel(tab: BrowserTab, pixel: Point, by_touch: Bool = false, on: Str = page) {
  press_pixel(tab, pixel, by_touch: by_touch, on: on)
  lift(tab, by_touch: by_touch)
}

pub fn scroll_to_end(tab: BrowserTab) {
  tab.scroll_by(css("h1"), 0.0, 5000.0)
  wait(500ms)
}

// The red, green and blue that the next frame has there.
pub fn color_at(tab: BrowserTab, place: (Int, Int)) -> (Int, Int, Int) {
  color_at_point(tab, point_of(place))
}

pub fn color_at_point(tab: BrowserTab, at: Point) -> (Int, Int, Int) {
  wait(250ms)
  (x, y) = pixel_of(tab, at)
  color = tab.color_at(canvas, x, y)
  (color.r, color.g, color.b)
}
