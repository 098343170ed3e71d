// The pond itself: a canvas for the bed, under one for everything that moves.
import browser
import ../art/brush { Pen, keep_painted }
import ../art/picking { picked_slot }
import ../art/tags { riser_tags }
import ../art/vector { Vector }
import ../art/water { paint_bed }
import ../game
import ./frame { paint_frame }
import ./presses { OnceArea }

pub view Pool() {
  // The notebook has a button for everything that a click here can do.
  <OnceArea class="water" on.press={touch(value)}>
    <canvas
      class="bed"
      width="1400"
      height="1100"
      aria-hidden="true"
      on.mount={await keep_painted(element, () => lay_bed(element))}
    ></canvas>
    <canvas
      id="pond"
      role="img"
      aria-label={description()}
      on.mount={await animate(element)}
    ></canvas>
  </OnceArea>
}

// The pond's shorter side is 560 units long, except on a small screen, which shows it closer up.
fn pixels_a_unit(width: F64, height: F64) -> F64 {
  side = min(width, height)
  side / (if side < 450.0 { 500.0 } else { 560.0 })
}

fn description() -> Text {
  if game.survey.stage is :cleared(_) {
    return "Clear water, with {game.residents.size} goldfish in rows"
  }

  if game.notebook.risers.is_empty() { return "A pond of green water" }
  "Green water, with {game.notebook.risers.size} goldfish at the surface"
}

fn lay_bed(canvas: HTMLCanvasElement) {
  pen = canvas.get_context("2d") else return
  paint_bed(pen, F64(canvas.width), F64(canvas.height))
}

// A touch on a fish, on its tag or near the feeding picks out a fish, and one on open water throws
// the next pinch.
fn touch(event: PointerEvent) {
  pen = document.element("canvas#pond").get_context("2d") else return
  offset = Vector { x: event.x - event.width / 2.0, y: event.y - event.height / 2.0 }
  spot = offset / pixels_a_unit(event.width, event.height)
  tags = riser_tags(pen, game.scene, game.notebook)
  if picked_slot(game.scene, spot, game.survey.pond.fish, tags) is some(slot) {
    game.select(slot)
  } else {
    game.move_on(spot: spot)
  }
}

fn animate(canvas: HTMLCanvasElement) {
  pen = canvas.get_context("2d") else return
  var last_frame = await Window.next_frame()
  loop {
    now = await Window.next_frame()

    // A hidden tab gets no frames, so a long gap counts as a short one.
    seconds = min(now - last_frame, 500.0) / 1000.0
    last_frame = now
    extent = fit(canvas, pen) else continue
    game.advance_scene(seconds, extent, Window.matches_media("(prefers-reduced-motion: reduce)"))
    paint_frame(pen, game.scene)
  }
}

// Wipes the canvas, sizes it to its box, and puts the origin in its middle. It returns the distance
// from there to the edges, or none if the canvas has no room.
fn fit(canvas: HTMLCanvasElement, pen: Pen) -> Vector? {
  sharpness = min(window.device_pixel_ratio, 2.0)
  width = (F64(canvas.client_width) * sharpness).to_int_clamped()
  height = (F64(canvas.client_height) * sharpness).to_int_clamped()
  if width == 0 or height == 0 { return none }
  if canvas.width != width { canvas.width = width }
  if canvas.height != height { canvas.height = height }

  middle = Vector { x: F64(width), y: F64(height) } / 2.0
  scale = sharpness * pixels_a_unit(F64(canvas.client_width), F64(canvas.client_height))
  pen.reset_transform()
  pen.clear_rect(0, 0, width, height)
  pen.set_transform(scale, 0, 0, scale, middle.x, middle.y)
  middle / scale
}
