// Red, green and blue, each from 0 to 255.
pub data Color { r: F64, g: F64, b: F64 }
pub Color is vector

pub fn rgb(hex: Int) -> Color {
  Color { r: F64((hex >> 16) & 0xff), g: F64((hex >> 8) & 0xff), b: F64(hex & 0xff) }
}

pub fn Color.mix(self, other: Color, fraction: F64) -> Color { self + (other - self) * fraction }

pub fn Color.css(self, alpha: F64 = 1.0) -> Text {
  "rgb({@r.round()} {@g.round()} {@b.round()} / {alpha.to_fixed(3)})"
}
