// Once the water clears, the fish swim into rows, where they can be counted.
import math { pi }
import ./easing { ease }
import ./pose { Pose }
import ./rise { Swimmer }
import ./vector { Vector }

pub const seconds_to_line_up = 5.0

// The room that a fish of size 1 needs, with its tag.
const berth = Vector { x: 140.0, y: 222.0 }

// These keep the rows clear of the lilies.
const top_margin = 68.0
const margin = 26.0

pub data Lineup { count: Int, columns: Int, rows: Int, cell: Vector, size: F64 }

// Chooses the number of columns that lets the fish be largest.
pub fn Lineup.new(count: Size, extent: Vector) -> Lineup {
  room = extent * 2.0 - Vector { x: 2.0 * margin, y: top_margin + margin }
  List.filled_by(count, fewer => arranged(count, fewer + 1, room)).max_by(lineup => lineup.size)
    else panic("a pond always has fish")
}

fn arranged(count: Int, columns: Int, room: Vector) -> Lineup {
  rows = count.ceil_div(columns)
  cell = Vector { x: room.x / F64(columns), y: room.y / F64(rows) }
  Lineup { count, columns, rows, cell, size: min(cell.x / berth.x, cell.y / berth.y) }
}

// The middle of a place. A short last row is centered.
fn Lineup.middle(self, place: Int) -> Vector {
  row = place / @columns
  in_row = min(@columns, @count - row * @columns)
  Vector {
    x: @cell.x * (F64(place % @columns) - F64(in_row - 1) / 2.0),
    y: @cell.y * (F64(row) - F64(@rows - 1) / 2.0) + (top_margin - margin) / 2.0,
  }
}

// Each fish swims round an arc that ends in its place, facing the top.
pub fn Lineup.swimmer(self, place: Int, age: F64) -> Swimmer {
  middle = @middle(place)
  size = min(@size, 0.9)
  side = if middle.x < 0.0 { 1.0 } else { -1.0 }
  radius = 60.0 + 17.0 * F64(place * 3 % 5)
  to_go = 1.0 - ease(age / seconds_to_line_up)
  turn = (2.4 + 0.5 * F64(place * 5 % 7)) * to_go
  phase = age + 1.7 * F64(place)
  detour = Vector { x: side * (1.0 - turn.cos()), y: turn.sin() } * radius
  pose = Pose {
    at: middle + detour + Vector { y: size * (2.0 * (phase * 0.7).sin() - 58.0) },
    heading: -pi / 2.0 - side * turn + 0.05 * (phase * 0.5).sin(),
    size,
    curl: side * min(3.0 * to_go, 0.8),
    beat: phase * 3.0 - 14.0 * to_go,
    effort: 0.7 + 0.6 * to_go,
  }

  Swimmer { pose, depth: 1.0 - ease(age / 2.2), tag_at: middle + Vector { y: 88.0 * size } }
}
