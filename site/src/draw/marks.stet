// The cues that the player times things by: the marks on the runway, and the rings that close.
import ../rules/approach { Approach, Tap, plant_mark }
import ../rules/prompts { Ring }
import ../rules/vector { Vector, at, ramp }
import ./brush { Brush }
import ./camera { Camera }
import ./colors

// Her foot lands this far ahead of her center of mass.
const foot_ahead = 0.3

const mark_radius = 0.17

pub fn draw_marks(brush: Brush, approach: Approach, x: F64) {
  for mark in 0..=plant_mark {
    color = if mark == plant_mark { colors.bend } else { colors.speed }
    spot = at(approach.beat_x(mark) + foot_ahead, -0.04)
    distance = approach.beat_x(mark) - x
    brush.disc(spot, mark_radius, color)
    brush.disc(spot, mark_radius * 0.45, colors.chalk)
    if distance > 0.0 {
      radius = mark_radius + distance * 0.24
      brush.faded(ramp(distance, 5.0, 3.0), () => brush.ring(spot, radius, 0.055, color))
    }
  }
}

// Says how the latest tap went, just above her head. This draws in pixels.
pub fn draw_grade(brush: Brush, camera: Camera, approach: Approach, center: Vector) {
  for mark, tap in approach.taps {
    since = center.x - approach.beat_x(mark) - (tap?.error else 0.9)
    if since < 0.0 or since > 2.0 or center.y > 1.8 { continue }
    color = if tap?.is_good() == true { colors.lime } else { colors.chalk }
    spot = camera.to_screen(center + at(-0.2, 1.25 + since * 0.12))
    brush.faded(ramp(since, 2.0, 1.5), () => brush.text(grade(tap), spot, 20.0, color))
  }
}

fn grade(tap: Tap?) -> Str {
  given = tap else return "No tap"
  if given.quality() > 0.9 { return "Perfect" }
  if given.is_good() { return "Good" }
  if given.error < 0.0 { "Early" } else { "Late" }
}

expect [0.1, -0.5, -1.0, 1.0].map(error => grade(Tap { error }))
  == ["Perfect", "Good", "Early", "Late"]

// The ring closes on an arrow beside her, which shows which way to drag.
pub fn draw_ring(brush: Brush, ring: Ring, center: Vector) {
  (direction, opening) = match ring {
    :up(opening) => (at(0, 1), opening)
    :right(opening) => (at(1, 0), opening)
  }

  spot = center + at(-1.15, 0.55)
  is_due = opening == 0.0
  brush.disc(spot, 0.28, if is_due { colors.lime } else { "rgb(12 16 51 / 0.7)" })
  brush.ring(spot, 0.28 + opening * 0.6, 0.045, colors.lime)
  brush.arrow(
    spot - direction * 0.14,
    spot + direction * 0.14,
    0.05,
    if is_due { colors.night } else { colors.lime },
  )
}
