// Paints one frame of the pond, from the deepest thing to the highest.
import browser
import ../art/brush { Pen }
import ../art/easing { ease }
import ../art/feeding { paint_feeding, paint_spotlight, paint_swimmer }
import ../art/lilies { paint_lilies }
import ../art/lineup { Lineup, seconds_to_line_up }
import ../art/lurkers { paint_lurkers }
import ../art/scene { Scene }
import ../art/tags { Tag, TagStyle, paint_tag, riser_tags }
import ../art/water { paint_shimmer, paint_water }
import ../game
import ../roll_call { Resident }

pub fn paint_frame(pen: Pen, scene: Scene) {
  Scene { clock, extent, .. } = scene
  paint_water(pen, extent, clock, scene.clarity())
  if scene.hush() > 0.0 { paint_lurkers(pen, clock, scene.hush()) }
  if scene.current_rise() is some(rise) {
    paint_spotlight(pen, rise.swimmer(game.selected, clock, extent))
  }

  for rise in scene.rises {
    paint_feeding(pen, rise, game.survey.pond.fish, clock, extent)
  }

  paint_shimmer(pen, extent, clock)
  paint_lilies(pen, extent, clock, scene.clarity())
  paint_riser_tags(pen, scene)
  if scene.cleared_at is some(start) {
    paint_lineup(pen, Lineup(game.residents.size, extent), clock - start)
  }
}

fn paint_riser_tags(pen: Pen, scene: Scene) {
  rise = scene.current_rise() else return
  for slot, tag in riser_tags(pen, scene, game.notebook) {
    pen.global_alpha = rise.swimmer(slot, scene.clock, scene.extent).tag_alpha()
    paint_tag(pen, tag, if slot == game.selected { :bright } else { :plain })
  }

  pen.global_alpha = 1
}

fn paint_lineup(pen: Pen, lineup: Lineup, age: F64) {
  for place, resident in game.residents {
    paint_swimmer(pen, game.survey.pond.fish[resident.fish], lineup.swimmer(place, age))
  }

  pen.global_alpha = ease(age - seconds_to_line_up + 1.0)
  size = min(lineup.cell.x / 8.4, 14.0)
  for place, resident in game.residents {
    at = lineup.swimmer(place, age).tag_at
    paint_tag(pen, Tag(pen, resident.label(), at, size, 0.97 * lineup.cell.x), style_of(resident))
  }

  pen.global_alpha = 1
}

fn style_of(resident: Resident) -> TagStyle {
  match resident.standing {
    :unseen => :bright
    :known(_) => :plain
    :confused(_) | :recounted(_, _) | :mistaken(_) => :warning
  }
}
