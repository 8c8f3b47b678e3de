// Puts the picture together, from the back to the front.
import ../rules/film { Frame }
import ../rules/pit
import ../rules/vault { Vault }
import ../rules/vector { Vector, at }
import ../words { meters }
import ./athlete
import ./brush { Brush }
import ./camera { Camera }
import ./colors
import ./landing { Bar }
import ./marks
import ./ribbon
import ../rules/playback
import ../rules/prompts
import ./stadium

pub fn draw(brush: Brush, vault: Vault, frame: Frame, ghost: Vault?) {
  view = camera.following(frame.center.x, brush.width, brush.height)
  falling = max(0.0, frame.seconds - (vault.moments.hit else frame.seconds))
  bar = Bar { height: F64(vault.bar) / 100.0, falling }

  stadium.draw(brush, view)
  marks.draw_marks(brush, vault.approach, frame.center.x)
  landing.draw_far_side(brush, bar)
  trail_start = min(frame.seconds, vault.moments.takeoff else frame.seconds) - 0.55
  ribbon.draw_trail(brush, vault.frames, trail_start, frame)
  if ghost is some(best) {
    brush.faded(0.4, () => brush.dashes(flight_path(best), 0.025, colors.ghost))
    athlete.draw_ghost(brush, playback.ghost_frame(best, vault, frame.seconds), best.gear)
  }

  // The label is behind her, for a miss that takes her through it.
  brush.use_pixels()
  brush.text(meters(vault.bar), label_spot(view, bar, frame), 15.0, colors.chalk)
  brush.use_meters(view)

  athlete.draw(brush, frame, vault.gear)
  landing.draw_near_side(brush, bar)
  if prompts.ring(vault) is some(ring) { marks.draw_ring(brush, ring, frame.center) }

  brush.use_pixels()
  marks.draw_grade(brush, view, vault.approach, frame.center)
}

// The middle of the bar's label, in pixels. She goes up on one side of the bar and comes down on
// the other, so it changes sides as she crosses.
fn label_spot(view: Camera, bar: Bar, frame: Frame) -> Vector {
  if frame.center.x < pit.bar_x - 0.2 {
    view.to_screen(at(pit.bar_x + 0.45, bar.height + 0.2)) + at(28, 0)
  } else {
    view.to_screen(at(pit.bar_x - 1.1, bar.height + 0.2)) - at(28, 0)
  }
}

fn flight_path(vault: Vault) -> List<Vector> {
  takeoff = vault.moments.takeoff else return []
  vault.frames.filter(frame => frame.seconds >= takeoff).map(frame => frame.center)
}
