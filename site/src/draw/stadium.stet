// The backdrop: an evening sky, the far stand and the runway.
import browser
import ../rules/pit
import ../rules/vector { at }
import ./brush { Brush }
import ./camera { Camera }
import ./colors

const shirts: List<Text> = ["#413970", "#2b336a", "#5e3d67", "#5a5680", "#324972"]

// The far side of the stadium slides by this much more slowly than the runway.
const parallax = 0.3

pub fn draw(brush: Brush, camera: Camera) {
  brush.use_pixels()
  draw_sky(brush, camera)

  far = Camera { ..camera, center_x: camera.center_x * parallax }
  brush.use_meters(far)
  for i in cells(far, 9.0) { draw_floodlight(brush, F64(i) * 9.0 + 4.6) }
  draw_stand(brush, far)

  brush.use_meters(camera)
  draw_runway(brush, camera)
}

// The numbers of the evenly spaced things that could be in view.
fn cells(camera: Camera, spacing: F64) -> List<Int> {
  first = (camera.left() / spacing).floor().to_int_clamped() - 1
  count = ((camera.right() - camera.left()) / spacing).to_int_clamped() + 3
  List.filled_by(count, i => first + i)
}

// A number from 0 to 1 that looks random, and is the same in every frame.
fn scatter(index: Int, salt: Int) -> F64 {
  ((F64(index) * 12.9898 + F64(salt) * 78.233).sin() * 43758.5453).floor_mod(1.0)
}

fn draw_sky(brush: Brush, camera: Camera) {
  horizon = camera.ground() - 1.5 * camera.scale
  sky = brush.pen.create_linear_gradient(0, 0, 0, horizon)
  sky.add_color_stop(0, "#0c1033")
  sky.add_color_stop(0.5, "#232262")
  sky.add_color_stop(0.82, "#55357c")
  sky.add_color_stop(1, "#b9587c")
  brush.pen.fill_style = sky
  brush.pen.fill_rect(0, 0, camera.width, camera.height)
  for i in 0..46 {
    star = at(scatter(i, 1) * camera.width, scatter(i, 2) * horizon * 0.6)
    brush.faded(0.15 + 0.5 * scatter(i, 3), () => brush.disc(star, 0.9, colors.chalk))
  }
}

fn draw_floodlight(brush: Brush, x: F64) {
  lamp = at(x, 3.9)
  glow = brush.pen.create_radial_gradient(lamp.x, lamp.y, 0.1, lamp.x, lamp.y, 2.2)
  glow.add_color_stop(0, "rgb(255 236 205 / 0.4)")
  glow.add_color_stop(0.3, "rgb(255 220 205 / 0.1)")
  glow.add_color_stop(1, "rgb(255 220 205 / 0)")
  brush.pen.fill_style = glow
  brush.pen.fill_rect(lamp.x - 2.2, lamp.y - 2.2, 4.4, 4.4)
  brush.taper(at(x, 1.5), lamp, (0.045, 0.022), "#1b1a47")
  brush.box(lamp - at(0.33, 0.16), lamp + at(0.33, 0.16), "#1b1a47")
  for bulb in 0..8 {
    brush.disc(
      lamp + at(F64(bulb % 4) * 0.15 - 0.225, F64(bulb / 4) * 0.15 - 0.075),
      0.05,
      "#fff3dc",
    )
  }
}

fn draw_stand(brush: Brush, camera: Camera) {
  (left, right) = (camera.left(), camera.right())
  brush.box(at(left, 0.4), at(right, 1.72), "#191844")
  for seat in cells(camera, 0.16) {
    if seat.floor_mod(16) == 0 { continue }
    for row in 0..5 {
      luck = scatter(seat, row)
      if luck < 0.25 { continue }
      fan = at((F64(seat) + luck * 0.4) * 0.16, 0.8 + F64(row) * 0.18)
      brush.box(fan, fan + at(0.1, 0.07), shirts[(luck * 1000.0).to_int_clamped() % shirts.size])
      brush.box(fan + at(0.027, 0.078), fan + at(0.073, 0.128), "#5f4468")
    }
  }

  brush.box(at(left, 1.72), at(right, 1.78), "#100f33")
  brush.box(at(left, 0.4), at(right, 0.74), "#11123a")
}

fn draw_runway(brush: Brush, camera: Camera) {
  (left, right) = (camera.left(), camera.right())
  bottom = (camera.ground() - camera.height) / camera.scale
  brush.box(at(left, bottom), at(right, 0.5), "#133f4d")

  // The mown stripes lean away from the camera, which gives the grass its depth.
  for i in cells(camera, 3.0) {
    (from, to) = (F64(i) * 3.0, F64(i) * 3.0 + 1.5)
    lean = bottom * 0.8
    brush.shape(
      [at(from + 0.4, 0.5), at(to + 0.4, 0.5), at(to + lean, bottom), at(from + lean, bottom)],
      "#164856",
    )
  }

  end = pit.box.x + 0.2
  brush.box(at(left, -0.32), at(end, 0.22), "#9c4248")
  for edge in [-0.32, 0.22] {
    brush.line([at(left, edge), at(end, edge)], 0.025, "#e9cfd2")
  }
}
