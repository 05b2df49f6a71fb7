// The canvas.
import browser
import ./picture/scene { Scene }
import ./play

pub view Stage() {
  <canvas role="img" aria-label="The balcony" on.mount={await animate(element)}></canvas>
}

fn animate(canvas: HTMLCanvasElement) {
  var scene = Scene.on(canvas) else return
  loop {
    scene.draw(play.garden)
    _ = await Window.next_frame()
  }
}
