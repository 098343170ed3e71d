// The pond itself: a canvas for the bed, under one for everything that moves.
import browser
import ../art/brush { Pen }
import ../art/feeding { paint_feeding, paint_spotlight }
import ../art/lilies { paint_lilies }
import ../art/scene { Scene }
import ../art/tags { paint_tag }
import ../art/vector { Vector }
import ../art/water { paint_bed, paint_shimmer, paint_water }
import ../game
import ../names { letter }

// The shorter side of the pond is this many units long, whatever its size on the screen.
const short_side = 560.0

pub view Pool() {
  <canvas
    class="bed"
    width="1400"
    height="1100"
    aria-hidden="true"
    on.mount={lay_bed(element)}
  ></canvas>
  <canvas
    id="pond"
    role="img"
    aria-label="A pond of green water"
    on.click={touch(event)}
    on.mount={await animate(element)}
  ></canvas>
}

fn lay_bed(canvas: HTMLCanvasElement) {
  pen = canvas.get_context("2d") else return
  paint_bed(pen, F64(canvas.width), F64(canvas.height))
}

fn touch(event: PointerEvent) {
  offset = Vector { x: event.x - event.width / 2.0, y: event.y - event.height / 2.0 }
  game.touch_water(offset * (short_side / min(event.width, event.height)))
}

fn animate(canvas: HTMLCanvasElement) {
  pen = canvas.get_context("2d") else return
  var last_frame = await Window.next_frame()
  loop {
    now = await Window.next_frame()

    // A hidden tab gets no frames, so a long gap counts as a short one.
    seconds = min(now - last_frame, 500.0) / 1000.0
    last_frame = now
    extent = fit(canvas, pen) else continue
    game.advance_scene(seconds, extent, Window.matches_media("(prefers-reduced-motion: reduce)"))
    paint(pen, game.scene)
  }
}

fn paint(pen: Pen, scene: Scene) {
  Scene { clock, extent, .. } = scene
  paint_water(pen, extent, clock, 0.0)
  if scene.current_rise() is some(rise) {
    paint_spotlight(pen, rise.swimmer(game.selected, clock, extent))
  }

  for rise in scene.rises {
    paint_feeding(pen, rise, game.survey.pond.fish, clock, extent)
  }

  paint_shimmer(pen, extent, clock)
  paint_lilies(pen, extent, clock, 0.0)
  paint_letters(pen, scene)
}

fn paint_letters(pen: Pen, scene: Scene) {
  rise = scene.current_rise() else return
  for slot, riser in game.survey.risers {
    swimmer = rise.swimmer(slot, scene.clock, scene.extent)
    text = if riser.name is some(name) { game.name_text(name) } else { "{letter(slot)}" }
    pen.global_alpha = max(1.0 - 3.0 * swimmer.depth, 0.0)
    paint_tag(pen, text, swimmer.tag_at, 18.0, if slot == game.selected { :bright } else { :plain })
  }

  pen.global_alpha = 1
}

// Wipes the canvas, sizes it to its box, and puts the origin in its middle. It returns the distance
// from there to the edges, or none if the canvas has no room.
fn fit(canvas: HTMLCanvasElement, pen: Pen) -> Vector? {
  sharpness = min(window.device_pixel_ratio, 2.0)
  width = (F64(canvas.client_width) * sharpness).to_int_clamped()
  height = (F64(canvas.client_height) * sharpness).to_int_clamped()
  if width == 0 or height == 0 { return none }
  if canvas.width != width { canvas.width = width }
  if canvas.height != height { canvas.height = height }

  middle = Vector { x: F64(width), y: F64(height) } / 2.0
  scale = F64(min(width, height)) / short_side
  pen.reset_transform()
  pen.clear_rect(0, 0, width, height)
  pen.set_transform(scale, 0, 0, scale, middle.x, middle.y)
  middle / scale
}
