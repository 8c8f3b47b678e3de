// The track that the pointer should follow. It fills as her body catches up.
import ../rules/drag { Drag }
import ../rules/vector { at }
import ./brush { Brush }
import ./colors

pub fn draw(brush: Brush, drag: Drag, progress: F64) {
  (start, corner, end) = (drag.track(0.0), drag.track(1.0), drag.track(2.0))
  brush.use_pixels()
  brush.line([start, corner, end], 26.0, "rgb(12 16 51 / 0.45)")
  brush.faded(0.7, () => {
    brush.arrow(start, corner + at(0, 22), 3.0, colors.chalk)
    brush.arrow(corner + at(14, 0), end, 3.0, colors.chalk)
  })

  brush.line([start, drag.track(min(progress, 1.0)), drag.track(progress)], 10.0, colors.lime)
  brush.ring(drag.pointer, 12.0, 2.5, colors.chalk)
}
