// Puts the whole picture together, from back to front.
import browser
import ../rules/calendar
import ../rules/garden { Garden }
import ../rules/genes { Family }
import ../rules/shadow { Shadow }
import ./backdrop
import ./brush { Pen }
import ./frame
import ./guides { Aim }
import ./lesson
import ./looks { Stencils }
import ./night
import ./plants
import ./pots
import ./sparkles { Sparkle }
import ./wildlife

const widest_canvas = 2000

// The backdrop is painted on a canvas of its own, and again only when its size or shadow changes,
// or the browser has wiped it.
pub type Scene {
  pen: Pen,
  backdrop_pen: Pen,
  stencils: List<Stencils>,
  painted_shadow: Shadow? = none,
}

pub fn Scene.on(canvas: HTMLCanvasElement) -> Scene? {
  backdrop_pen = try document.create_element("canvas").get_context("2d")
  Scene { pen: try canvas.get_context("2d"), backdrop_pen, stencils: Family.all.map(Stencils.new) }
}

pub fn Scene.draw(edit self, garden: Garden, aim: Aim, showing: [Sparkle], is_fast: Bool) {
  is_calm = Window.matches_media("(prefers-reduced-motion: reduce)")
  seconds = if is_calm { 0.0 } else { F64(garden.clock) / F64(calendar.ticks_per_second) }

  // In a fast day, night would only be a flicker.
  dark = if is_calm or is_fast { 0.0 } else { night.darkness(calendar.time_of_day(garden.age)) }

  @resize(F64(@pen.canvas.client_width) * window.device_pixel_ratio)
  @draw_backdrop(garden.shadow)
  night.draw_behind(@pen, garden.shadow.edge, dark)
  wildlife.draw_swifts(@pen, seconds)
  wildlife.draw_cat(@pen, aim.pointer, seconds)
  if garden.is_untouched() and aim.draft is none { lesson.draw(@pen, seconds) }
  plants.draw(@pen, garden, @stencils)
  pots.draw(@pen, garden, @stencils)
  if dark < 0.5 { wildlife.draw_bees(@pen, garden, seconds) }
  guides.draw(@pen, garden, aim)
  night.draw_over(@pen, dark)
  for sparkle in showing { sparkles.draw(@pen, sparkle) }
}

// A large picture to keep, in daylight and with none of the guides.
pub fn portrait(garden: Garden) -> HTMLCanvasElement? {
  canvas = document.create_element("canvas")
  var scene = try Scene.on(canvas)
  scene.resize(F64(widest_canvas))
  scene.draw_backdrop(garden.shadow)
  wildlife.draw_cat(scene.pen, none, 0.0)
  plants.draw(scene.pen, garden, scene.stencils)
  pots.draw(scene.pen, garden, scene.stencils)
  canvas
}

fn Scene.resize(edit self, pixels: F64) {
  width = pixels.round().to_int_clamped(4, widest_canvas)
  if width == @pen.canvas.width and @painted_shadow is not none { return }
  for canvas in [@pen.canvas, @backdrop_pen.canvas] {
    canvas.width = width
    canvas.height = (F64(width) * frame.height / frame.width).round()
  }

  @painted_shadow = none
}

fn Scene.draw_backdrop(edit self, shadow: Shadow) {
  // A restart of the browser's graphics wipes the canvas, and with it the fit that its pen was
  // given.
  is_wiped = @backdrop_pen.get_transform().is_identity
  if is_wiped or @painted_shadow != shadow {
    frame.fit(@backdrop_pen)
    backdrop.draw(@backdrop_pen, shadow)
    @painted_shadow = shadow
  }

  @pen.reset_transform()
  @pen.draw_image(@backdrop_pen.canvas, 0, 0)
  frame.fit(@pen)
}
