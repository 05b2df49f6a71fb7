// The canvas, which turns the pointer and the keys into uses of a tool.
import browser
import ./effects
import ./picture/frame
import ./picture/guides { Aim }
import ./picture/scene { Scene }
import ./play
import ./rules/aiming { Click }
import ./rules/point { Point }
import ./rules/wall
import ./tools

// A press has moved once it has gone farther on the screen than a click may.
data Press { start: PointerEvent, has_moved: Bool = false }

pub view Stage() {
  // Only the pointer that began a gesture can go on with it.
  var pressed: Press? = none
  var clicks_elsewhere: List<Click> = []

  // A click may take its button away, and leave the wall under the rest of a double click. This
  // listens for the pointer's lifting, since a browser doesn't make a click of every tap.
  fn note_clicks_elsewhere(canvas: HTMLCanvasElement) {
    window.on_pointerup(
      event => if event.target != canvas {
        // The event's own stamp isn't on the page's clock in a test.
        time_ms = window.performance.now()
        @clicks_elsewhere.retain(click => click.is_recent(time_ms))
        @clicks_elsewhere.push(Click { pixel: Point(event.client_x, event.client_y), time_ms })
      },
      capture: true,
    )
  }

  fn press(event: PointerEvent) {
    if event.button != 0 or @pressed is not none { return }
    pixel = Point(event.client_x, event.client_y)
    if @clicks_elsewhere.any(click => click.is_repeated_by(pixel, event.time_stamp)) { return }
    @pressed = Press { start: event }
    tools.press_by_pointer(place_of(event), event.time_stamp)
  }

  fn follow(event: PointerEvent) {
    if @pressed is none { return tools.point_at(place_of(event)) }
    if edit @pressed is some(held) and held.start.id == event.id {
      tools.point_at(held.follow(event))
    }
  }

  fn release(event: PointerEvent) {
    edit held = @pressed else return
    if held.start.id != event.id { return }
    at = held.follow(event)
    @pressed = none
    tools.release(at, event.time_stamp)
  }

  fn cancel() {
    @pressed = none
    tools.cancel()
  }

  fn interrupt() {
    cancel()
    tools.point_at(none)
  }

  <canvas
    id="balcony"
    role="application"
    tabindex="0"
    aria-label="The balcony. Arrow keys aim, and Enter uses the tool."
    on.mount={
      note_clicks_elsewhere(element)
      await animate(element)
    }
    on.pointerdown={press(event)}
    on.pointermove={follow(event)}
    on.pointerup={release(event)}
    on.pointercancel={interrupt()}
    on.pointerleave={if @pressed is none { tools.point_at(none) }}
    on.contextmenu={interrupt()}
    on.keydown={if event.key == "Escape" { cancel() } else { use_key(event) }}
  ></canvas>
}

fn place_of(event: PointerEvent) -> Point {
  frame.place_at(event.x / event.width, event.y / event.height)
}

// The place that a press has come to. Until it has moved, that's on the picture as it lay when the
// press began, so no scroll or resize can turn a click into a drag.
fn Press.follow(edit self, event: PointerEvent) -> Point {
  (dx, dy) = (event.client_x - @start.client_x, event.client_y - @start.client_y)
  unshifted = place_of(PointerEvent { ..@start, x: @start.x + dx, y: @start.y + dy })
  if unshifted.distance_to(place_of(@start)) >= tools.click_slop { @has_moved = true }
  if @has_moved { place_of(event) } else { unshifted }
}

table arrow_step(key: Str) -> Point? {
  "ArrowLeft"  => Point(-5.0, 0.0)
  "ArrowRight" => Point(5.0, 0.0)
  "ArrowUp"    => Point(0.0, 5.0)
  "ArrowDown"  => Point(0.0, -5.0)
  else         => none
}

fn use_key(event: KeyEvent) {
  at = tools.pointer else Point(35.0, 25.0)
  if arrow_step(event.key) is some(step) {
    event.prevent_default()
    tools.point_at(wall.nearest_fixing(at.plus(step.times(if event.shift { 5.0 } else { 1.0 }))))
  } else if event.key == "Enter" and not event.repeat {
    // No tool is used at a place that the gardener hasn't been shown.
    if tools.pointer is none { return tools.point_at(at) }
    tools.press(at)
    tools.release(at, event.time_stamp)
  }
}

fn animate(canvas: HTMLCanvasElement) {
  var scene = Scene.on(canvas) else return
  loop {
    material = if tools.tool == :shears { none } else { some(tools.last_material) }
    aim = Aim { material, pointer: tools.pointer, draft: tools.draft, picked: tools.picked }
    scene.draw(play.garden, aim, effects.showing, play.is_fast)
    _ = await Window.next_frame()
  }
}
