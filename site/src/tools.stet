// The tool in the gardener's hand, and the gesture that's under way. A support is placed by one
// drag, or by a click at each end.
import ./play
import ./rules/aiming { Cut }
import ./rules/point { Point }
import ./rules/support { Material, Support }

// A press that moves fewer centimeters than this is a click.
pub const click_slop = 5.0

pub type Tool = build(Material) | shears | refit

// A support's first end is `dragging` until the press that chose it is over, and then `pinned`.
// The second click is `finishing`, unless it turns into a drag of its own. A press is `cutting` if
// it began with the shears in hand, and `refitting` if it began with Refit.
type Gesture =
  | idle
  | dragging(Point)
  | pinned(Point)
  | finishing(start: Point, pressed: Point)
  | cutting
  | refitting

pub var tool = Tool.build(:pole)

// The material that was last in hand, which is what Refit uses.
pub var last_material = Material.pole
pub var pointer: Point? = none
var gesture = Gesture.idle
var recent_cuts: List<Cut> = []

// The support that would be placed, if the gesture ended now.
pub live draft: Support? = match (@tool, @gesture) {
  (:build(material), :dragging(start) | :pinned(start) | :finishing(start, _)) =>
    aiming.draft(material, start, @pointer else start, play.garden.balcony.supports)
  else => none
}

// The id of the support that the shears would cut, or that Refit would change.
pub live picked: Int? = match (@tool, @pointer) {
  (:shears | :refit, some(at)) => aiming.support_at(at, play.garden.balcony.supports)
  else => none
}

pub fn choose(chosen: Tool) {
  @tool = chosen
  if chosen is :build(material) { @last_material = material } else { cancel() }
}

pub fn cancel() { @gesture = :idle }

pub fn point_at(at: Point?) {
  @pointer = at
  if @gesture is :finishing(_, pressed) and pressed.distance_to(at else pressed) >= click_slop {
    @gesture = :dragging(pressed)
  }
}

pub fn press(at: Point) {
  @pointer = at
  @gesture = match (@tool, @gesture) {
    (:shears, _) => :cutting
    (:refit, _) => :refitting
    (_, :pinned(start)) => :finishing(start, at)
    else => :dragging(at)
  }
}

// A mouse or a finger often presses twice where one cut was meant, so the shears ignore the second.
pub fn press_by_pointer(at: Point, time_ms: F64) {
  press(at)
  if @gesture == :cutting and @recent_cuts.any(cut => cut.is_repeated_by(at, time_ms)) { cancel() }
}

pub fn release(at: Point, time_ms: F64) {
  @pointer = at
  match @gesture {
    :cutting => {
      if @picked is some(id) {
        play.remove(id)
        @recent_cuts.retain(cut => cut.is_recent(time_ms))
        @recent_cuts.push(Cut { at, time_ms })
      }

      cancel()
    }
    :refitting => {
      if @picked is some(id) { play.refit(id, @last_material) }
      cancel()
    }
    :dragging(start) if start.distance_to(at) < click_slop => click(start)
    :finishing(start, _) if start.distance_to(at) < click_slop => cancel()
    else => {
      if @draft is some(support) { play.place(support) }
      cancel()
    }
  }
}

fn click(at: Point) {
  cancel()
  if aiming.pot_at(at) is some(pot) {
    play.water([pot])
  } else if play.garden.obstacle() is some(refusal) {
    play.explain(refusal)
  } else {
    @gesture = :pinned(at)
  }
}
