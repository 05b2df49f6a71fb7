// The canvas, which turns the pointer and the keys into uses of a tool.
import browser
import ./effects
import ./picture/frame
import ./picture/guides { Aim }
import ./picture/scene { Scene }
import ./play
import ./rules/aiming { Click }
import ./rules/point { Point }
import ./rules/wall
import ./tools

pub view Stage() {
  // Only the pointer that began a gesture can go on with it.
  var pressed_id: Int? = none
  var clicks_elsewhere: List<Click> = []

  // A click may take its button away, and leave the wall under the rest of a double click. This
  // listens for the pointer's lifting, since a browser doesn't make a click of every tap.
  fn note_clicks_elsewhere(canvas: HTMLCanvasElement) {
    window.on_pointerup(
      event => if event.target != canvas {
        // The event's own stamp isn't on the page's clock in a test.
        time_ms = window.performance.now()
        @clicks_elsewhere.retain(click => click.is_recent(time_ms))
        @clicks_elsewhere.push(Click { pixel: Point(event.client_x, event.client_y), time_ms })
      },
      capture: true,
    )
  }

  fn press(event: PointerEvent) {
    if event.button != 0 or @pressed_id is not none { return }
    pixel = Point(event.client_x, event.client_y)
    if @clicks_elsewhere.any(click => click.is_repeated_by(pixel, event.time_stamp)) { return }
    @pressed_id = event.id
    tools.press_by_pointer(place_of(event), event.time_stamp)
  }

  fn release(event: PointerEvent) {
    if @pressed_id != event.id { return }
    @pressed_id = none
    tools.release(place_of(event), event.time_stamp)
  }

  fn cancel() {
    @pressed_id = none
    tools.cancel()
  }

  fn interrupt() {
    cancel()
    tools.point_at(none)
  }

  <canvas
    id="balcony"
    role="application"
    tabindex="0"
    aria-label="The balcony. Arrow keys aim, and Enter uses the tool."
    on.mount={
      note_clicks_elsewhere(element)
      await animate(element)
    }
    on.pointerdown={press(event)}
    on.pointermove={if (@pressed_id else event.id) == event.id { tools.point_at(place_of(event)) }}
    on.pointerup={release(event)}
    on.pointercancel={interrupt()}
    on.pointerleave={if @pressed_id is none { tools.point_at(none) }}
    on.contextmenu={interrupt()}
    on.keydown={if event.key == "Escape" { cancel() } else { use_key(event) }}
  ></canvas>
}

fn place_of(event: PointerEvent) -> Point {
  frame.place_at(event.x / event.width, event.y / event.height)
}

table arrow_step(key: Str) -> Point? {
  "ArrowLeft"  => Point(-5.0, 0.0)
  "ArrowRight" => Point(5.0, 0.0)
  "ArrowUp"    => Point(0.0, 5.0)
  "ArrowDown"  => Point(0.0, -5.0)
  else         => none
}

fn use_key(event: KeyEvent) {
  at = tools.pointer else Point(35.0, 25.0)
  if arrow_step(event.key) is some(step) {
    event.prevent_default()
    tools.point_at(wall.nearest_fixing(at.plus(step.times(if event.shift { 5.0 } else { 1.0 }))))
  } else if event.key == "Enter" and not event.repeat {
    // No tool is used at a place that the gardener hasn't been shown.
    if tools.pointer is none { return tools.point_at(at) }
    tools.press(at)
    tools.release(at, event.time_stamp)
  }
}

fn animate(canvas: HTMLCanvasElement) {
  var scene = Scene.on(canvas) else return
  loop {
    material = if tools.tool == :shears { none } else { some(tools.last_material) }
    aim = Aim { material, pointer: tools.pointer, draft: tools.draft, picked: tools.picked }
    scene.draw(play.garden, aim, effects.showing, play.is_fast)
    _ = await Window.next_frame()
  }
}
