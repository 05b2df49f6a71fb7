// The canvas. It draws the scene, and passes its events to tools.stet, which decides what they do.
import browser
import ./effects
import ./picture/guides { Aim }
import ./picture/scene { Scene }
import ./play
import ./rules/point { Point }
import ./tools

pub view Stage() {
  <canvas
    id="balcony"
    role="application"
    tabindex="0"
    aria-label="The balcony. Arrow keys aim, and Enter uses the tool."
    on.mount={
      report_clicks_elsewhere(element)
      await animate(element)
    }
    on.pointerdown={tools.pointer_down(event)}
    on.pointermove={tools.pointer_move(event)}
    on.pointerup={tools.pointer_up(event)}
    on.pointerleave={tools.pointer_leave()}
    on.pointercancel={tools.lose_pointer()}
    on.contextmenu={tools.lose_pointer()}
    on.keydown={use_key(event)}
  ></canvas>
}

// This listens for the pointer's lifting, since a browser doesn't make a click of every tap.
fn report_clicks_elsewhere(canvas: HTMLCanvasElement) {
  window.on_pointerup(
    event => if event.target != canvas {
      // The event's own stamp isn't on the page's clock in a test.
      tools.note_click_elsewhere(Point(event.client_x, event.client_y), window.performance.now())
    },
    capture: true,
  )
}

table arrow_step(key: Str) -> Point? {
  "ArrowLeft"  => Point(-5.0, 0.0)
  "ArrowRight" => Point(5.0, 0.0)
  "ArrowUp"    => Point(0.0, 5.0)
  "ArrowDown"  => Point(0.0, -5.0)
  else         => none
}

fn use_key(event: KeyEvent) {
  if arrow_step(event.key) is some(step) {
    event.prevent_default()
    tools.move_cursor(step.times(if event.shift { 5.0 } else { 1.0 }))
  } else if event.key == "Enter" and not event.repeat {
    tools.enter(event.time_stamp)
  } else if event.key == "Escape" {
    tools.drop_press()
  }
}

fn animate(canvas: HTMLCanvasElement) {
  var scene = Scene.on(canvas) else return
  loop {
    aim = Aim {
      tool: tools.tool,
      material: tools.last_material,
      pointer: tools.pointer,
      draft: tools.draft,
      picked: tools.picked,
    }

    scene.draw(play.garden, aim, effects.showing, play.is_fast)
    _ = await Window.next_frame()
  }
}
