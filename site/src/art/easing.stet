// These map progress from 0 to 1 onto a smoother curve, and hold still outside that range.

pub fn ease(progress: F64) -> F64 {
  t = progress.clamp(0.0, 1.0)
  t * t * (3.0 - 2.0 * t)
}

pub fn ease_out(progress: F64) -> F64 { 1.0 - (1.0 - progress.clamp(0.0, 1.0)).powi(3) }
