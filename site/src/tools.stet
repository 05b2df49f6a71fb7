// The tool in the gardener's hand, and what a press on the wall does with it.
//
// Read down to follow one press. `pointer_down` decides whether it's ignored, `press` begins a
// gesture, `point_at` follows it, and `release` uses the tool. Enter presses and releases at once.
import ./double_clicks { RecentClicks }
import ./picture/frame
import ./play
import ./rules/aiming { Tool }
import ./rules/point { Point }
import ./rules/support { Material, Support }
import ./rules/wall

// Where the keys begin to aim.
const first_cursor = Point(35.0, 25.0)

// A support is placed by one drag, or by a click at each end. Its first end is `dragging` until the
// press that chose it is over, and then `pinned`. The second click is `finishing`, unless it turns
// into a drag of its own. A press is `cutting` if it began with the shears in hand, and `refitting`
// if it began with Refit.
type Gesture =
  | idle
  | dragging(Point)
  | pinned(Point)
  | finishing(start: Point, pressed: Point)
  | cutting
  | refitting

// A mouse or a finger that's down on the wall. No other can go on with its gesture.
data Contact { start: PointerEvent, has_dragged: Bool = false }

pub var tool = Tool.build(:pole)

// The material that was last in hand, which is what Refit uses.
pub var last_material = Material.pole
pub var pointer: Point? = none
var gesture = Gesture.idle
var contact: Contact? = none
var recent_cuts = RecentClicks.on_the_wall()
var clicks_elsewhere = RecentClicks.on_the_screen()

// The support that would be placed, if the gesture ended now.
pub live draft: Support? = match (@tool, @gesture) {
  (:build(material), :dragging(start) | :pinned(start) | :finishing(start, _)) =>
    aiming.draft(material, start, @pointer else start, play.garden.balcony.supports)
  else => none
}

// The id of the support that the shears would cut, or that Refit would change.
pub live picked: Int? = match (@tool, @pointer) {
  (:shears | :refit, some(at)) => aiming.support_at(at, play.garden.balcony.supports)
  else => none
}

pub fn choose(chosen: Tool) {
  @tool = chosen
  if chosen is :build(material) { @last_material = material } else { cancel() }
}

pub fn cancel() { @gesture = :idle }

// This is all that tells a click from a drag, at every stage of a press.
fn is_drag(from: Point, to: Point) -> Bool { from.distance_to(to) >= 5.0 }

pub fn note_click_elsewhere(pixel: Point, time_ms: F64) { @clicks_elsewhere.add(pixel, time_ms) }

pub fn pointer_down(event: PointerEvent) {
  if event.button != 0 or @contact is not none { return }

  // A click may take its button away, and leave the wall under the rest of a double click.
  if @clicks_elsewhere.are_repeated_by(pixel_of(event), event.time_stamp) { return }
  @contact = Contact { start: event }
  at = place_of(event)
  press(at)

  // A mouse or a finger often presses twice where one cut was meant.
  if @tool == :shears and @recent_cuts.are_repeated_by(at, event.time_stamp) { cancel() }
}

pub fn pointer_move(event: PointerEvent) {
  if @contact is none { return point_at(place_of(event)) }
  if edit @contact is some(held) and held.start.id == event.id { point_at(held.follow(event)) }
}

pub fn pointer_up(event: PointerEvent) {
  edit held = @contact else return
  if held.start.id != event.id { return }
  at = held.follow(event)
  @contact = none
  release(at, event.time_stamp)
}

pub fn pointer_leave() {
  if @contact is none { @pointer = none }
}

// Unlike `cancel`, this also stops following a mouse or a finger that's still down.
pub fn drop_press() {
  @contact = none
  cancel()
}

// The browser has taken the pointer away, as it does for a menu.
pub fn lose_pointer() {
  drop_press()
  @pointer = none
}

pub fn move_cursor(step: Point) {
  point_at(wall.nearest_fixing((@pointer else first_cursor).plus(step)))
}

pub fn enter(time_ms: F64) {
  // No tool is used at a place that the gardener hasn't been shown.
  at = @pointer else return point_at(first_cursor)
  press(at)
  release(at, time_ms)
}

fn press(at: Point) {
  @pointer = at
  @gesture = match (@tool, @gesture) {
    (:shears, _) => :cutting
    (:refit, _) => :refitting
    (_, :pinned(start)) => :finishing(start, at)
    else => :dragging(at)
  }
}

fn point_at(at: Point) {
  @pointer = at
  if @gesture is :finishing(_, pressed) and is_drag(pressed, at) { @gesture = :dragging(pressed) }
}

fn release(at: Point, time_ms: F64) {
  @pointer = at
  match @gesture {
    :cutting => {
      if @picked is some(id) {
        play.remove(id)
        @recent_cuts.add(at, time_ms)
      }

      cancel()
    }
    :refitting => {
      if @picked is some(id) { play.refit(id, @last_material) }
      cancel()
    }
    :dragging(start) if not is_drag(start, at) => click(start)
    :finishing(start, _) if not is_drag(start, at) => cancel()
    else => {
      if @draft is some(support) { play.place(support) }
      cancel()
    }
  }
}

fn click(at: Point) {
  cancel()
  if aiming.pot_at(at) is some(pot) {
    play.water([pot])
  } else if play.garden.obstacle() is some(refusal) {
    play.explain(refusal)
  } else {
    @gesture = :pinned(at)
  }
}

// The place that a contact has come to. Until it has dragged, that's on the picture as it lay when
// the press began, so no scroll or resize can turn a click into a drag.
fn Contact.follow(edit self, event: PointerEvent) -> Point {
  unshifted = place_of(@start, moved_by: pixel_of(event).minus(pixel_of(@start)))
  if is_drag(place_of(@start), unshifted) { @has_dragged = true }
  if @has_dragged { place_of(event) } else { unshifted }
}

fn pixel_of(event: PointerEvent) -> Point { Point(event.client_x, event.client_y) }

// The place on the wall that was under the pointer at this event, or so many pixels from it.
fn place_of(event: PointerEvent, moved_by: Point = Point(0.0, 0.0)) -> Point {
  frame.place_at((event.x + moved_by.x) / event.width, (event.y + moved_by.y) / event.height)
}
