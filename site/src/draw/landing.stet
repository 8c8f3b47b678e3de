// The mat, the uprights and the bar. They're drawn a little from the side, so the bar has a far
// end that she passes in front of, and a near end that she passes behind.
import ../rules/pit { bar_x, mat_back, mat_front, mat_height }
import ../rules/vector { Vector, at, toward }
import ./brush { Brush }
import ./colors

// From the middle of the bar to its far end.
const depth = at(0.24, 0.17)

const upright_height = 5.6

// `falling` is the number of seconds since she hit it.
pub data Bar { height: F64, falling: F64 = 0.0 }

pub fn draw_far_side(brush: Brush, bar: Bar) {
  draw_upright(brush, depth, bar.height, "#6f75ad")
  draw_mat(brush)
  draw_half_bar(brush, bar, 1.0)
}

pub fn draw_near_side(brush: Brush, bar: Bar) {
  draw_half_bar(brush, bar, -1.0)
  draw_upright(brush, depth * -1.0, bar.height, "#c3c8f0")
}

fn draw_mat(brush: Brush) {
  (near, far) = (depth * -1.0, depth)
  (front, crest, back) =
    (at(mat_front, 0.4), at(mat_front + 1.0, mat_height), at(mat_back, mat_height))
  brush.shape([front + near, front + far, crest + far, crest + near], "#3f6fd8")
  brush.shape([crest + near, crest + far, back + far, back + near], "#4a80ec")
  brush.shape([back + near, back + far, at(mat_back, 0) + far, at(mat_back, 0) + near], "#1d347f")
  brush.shape(
    [at(mat_front, 0) + near, front + near, crest + near, back + near, at(mat_back, 0) + near],
    "#2848a8",
  )

  // The mat is cut away in front, to show the pole in the box.
  box = pit.box
  brush.shape(
    [at(-1.35, -0.2), at(-1.35, 0.0), at(-0.55, 0.54), at(0.42, 0.54), at(0.14, -0.2)],
    "#17245c",
  )
  brush.line([box + at(-1.2, 0.14), box + at(0.04, -0.03), box + at(0.12, 0.22)], 0.045, "#c3c8f0")
}

fn draw_upright(brush: Brush, offset: Vector, bar_height: F64, color: Str) {
  foot = at(bar_x, 0) + offset
  peg = foot + at(0, bar_height - 0.04)
  brush.line([foot, foot + at(0, upright_height)], 0.04, color)
  brush.line([foot, foot + at(0, 1.1)], 0.1, color)
  brush.line([peg, peg + at(0.09, 0)], 0.035, color)
}

// `side` is 1 for the far half, and -1 for the near one.
fn draw_half_bar(brush: Brush, bar: Bar, side: F64) {
  falling_time = (2.0 * (bar.height - mat_height) / 9.81).sqrt()
  time = min(bar.falling, falling_time)
  middle = at(bar_x + 0.5 * time, bar.height - 4.905 * time * time)
  half = toward(depth.angle() + 2.9 * time / falling_time) * (depth.length() * 1.25 * side)
  brush.line([middle, middle + half], 0.06, colors.chalk)
  brush.line([middle + half * 0.35, middle + half * 0.65], 0.062, "#ff4d4d")
}
