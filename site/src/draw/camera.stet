// Which part of the stadium the canvas shows.
import ../rules/vector { Vector, at, ease }

// The width and height are in CSS pixels, and the scale is pixels to a meter.
pub data Camera { width: F64, height: F64, scale: F64, center_x: F64 }

// The camera stays close as she runs, then pulls back and comes to rest with the whole vault in
// view.
pub fn following(x: F64, width: F64, height: F64) -> Camera {
  wide = min(height / 7.1, width / 8.2)
  close = min(height / 6.3, width / 8.2)
  scale = close + (wide - close) * ease(x, -14.0, -4.0)
  ahead = x + 0.24 * width / scale
  Camera { width, height, scale, center_x: soft_min(ahead, -0.7) }
}

// The smaller of two numbers, with the corner rounded off over a few meters.
fn soft_min(a: F64, b: F64) -> F64 {
  overlap = max(0.0, 3.0 - (a - b).abs())
  min(a, b) - overlap * overlap / 12.0
}

// How far down the canvas the runway is.
pub fn Camera.ground(self) -> F64 { @height - max(0.85 * @scale, 0.11 * @height) }

pub fn Camera.left(self) -> F64 { @center_x - @width / 2.0 / @scale }
pub fn Camera.right(self) -> F64 { @center_x + @width / 2.0 / @scale }

pub fn Camera.to_screen(self, point: Vector) -> Vector {
  at((point.x - @left()) * @scale, @ground() - point.y * @scale)
}
