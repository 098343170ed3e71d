import browser
import math { pi }
import ../art/brush { keep_painted }
import ../art/fish { paint_fish, pencil, true_colors }
import ../art/pose { Pose }
import ../art/vector { Vector }
import ../rules/markings { Markings }

// A fish held still, with its head at the top.
pub view Portrait(markings: Markings, in_pencil: Bool = false) {
  <canvas
    class="portrait"
    class.pencil={in_pencil}
    key={(markings.description(), in_pencil)}
    width="90"
    height="120"
    role="img"
    aria-label={markings.description(with_coat: not in_pencil)}
    on.mount={await keep_painted(element, () => paint_portrait(element, markings, in_pencil))}
  ></canvas>
}

fn paint_portrait(canvas: HTMLCanvasElement, markings: Markings, in_pencil: Bool) {
  pen = canvas.get_context("2d") else return

  // Twice the size of its box is sharp on a fine screen, and shrinks cleanly on a coarse one.
  width = 2 * max(canvas.client_width, 60)
  canvas.width = width
  canvas.height = width * 4 / 3
  pen.scale(F64(width) / 142.0, F64(width) / 142.0)
  pose = Pose { at: Vector { x: 71.0, y: 56.0 }, heading: -pi / 2.0, effort: 0.3 }
  paint_fish(pen, markings, pose, if in_pencil { pencil() } else { true_colors(markings) })
}
