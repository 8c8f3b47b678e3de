// The ribbon of energy, in three strands: speed, bend and height. It trails from her in the
// stadium, and is laid out flat beneath it.
import ../rules/film { Energy, Frame }
import ../rules/stages { Stage }
import ../rules/vector { Vector, at, ramp }
import ./brush { Brush }
import ./colors

// The flat ribbon's full height stands for this many joules.
const full_joules = 4400.0

// The stages are named in a row this high, above the flat ribbon.
const label_height = 20.0
const label_size = 11.5
const label_gap = 6.0

const trail_meters_a_joule = 0.00011

// A slice across a ribbon: where it starts, and the step that one joule takes from there.
data Rib { start: Vector, joule: Vector, energy: Energy }

fn draw_strands(brush: Brush, ribs: [Rib]) {
  draw_strand(brush, ribs, colors.height, energy => (0.0, energy.height))
  draw_strand(brush, ribs, colors.bend, energy => (energy.height, energy.height + energy.bend))
  draw_strand(brush, ribs, colors.speed, energy => (energy.height + energy.bend, energy.in_play()))
}

fn draw_strand(brush: Brush, ribs: [Rib], color: Str, edges: fn(Energy) -> (F64, F64)) {
  near = ribs.map(rib => rib.start + rib.joule * edges(rib.energy).0)
  far = ribs.map(rib => rib.start + rib.joule * edges(rib.energy).1)
  brush.shape(near + far.reversed(), color)
}

// The frames from `since` up to the one that's showing.
fn recent(frames: [Frame], since: F64, now: Frame) -> List<Frame> {
  frames.filter(frame => since <= frame.seconds < now.seconds) + [now]
}

// The trail tapers to nothing at `since`.
pub fn draw_trail(brush: Brush, frames: [Frame], since: F64, now: Frame) {
  path = recent(frames, since, now)
  var ribs = List<Rib>()
  for i in 1..path.size {
    frame = path[i]
    step = frame.center - path[max(0, i - 3)].center
    if frame.energy.speed == 0.0 { break }
    taper = ramp(frame.seconds, path[0].seconds, path[0].seconds + 0.45)
    joule = step.unit().normal() * (trail_meters_a_joule * taper)
    start = frame.center - joule * (frame.energy.in_play() / 2.0)
    ribs.push(Rib { start, joule, energy: frame.energy })
  }

  brush.faded(0.85, () => draw_strands(brush, ribs))
}

// The top edge of another vault's flat ribbon, up to its landing.
pub fn draw_outline(brush: Brush, frames: [Frame]) {
  ribs = flat_ribs(brush, frames.filter(frame => frame.energy.speed > 0.0))
  brush.dashes(ribs.map(rib => rib.start + rib.joule * rib.energy.in_play()), 1.5, colors.chalk)
}

// What's still to come in a replay is drawn faintly.
pub fn draw_flat(brush: Brush, frames: [Frame], now: Frame) {
  brush.faded(0.25, () => draw_flat_strands(brush, frames))
  draw_flat_strands(brush, recent(frames, 0.0, now))
  draw_stages(brush, frames, now)
  x = now.along * brush.width
  brush.line([at(x, label_height), at(x, brush.height)], 2.0, colors.chalk)
}

fn draw_flat_strands(brush: Brush, frames: [Frame]) {
  ribs = flat_ribs(brush, frames)
  draw_strand(
    brush,
    ribs,
    colors.lost,
    energy => (energy.in_play(), energy.in_play() + energy.lost),
  )
  draw_strands(brush, ribs)
}

fn flat_ribs(brush: Brush, frames: [Frame]) -> List<Rib> {
  joule = at(0, (label_height - brush.height) / full_joules)
  frames.map(frame => Rib {
    start: at(frame.along * brush.width, brush.height),
    joule,
    energy: frame.energy,
  })
}

data Label { stage: Stage, middle: F64, width: F64 }

fn draw_stages(brush: Brush, frames: [Frame], now: Frame) {
  // She hasn't set off yet.
  if frames.size == 1 { return }

  var labels = List<Label>()
  for stage in Stage.all {
    first = frames.first_where(frame => frame.stage == stage) else continue
    last = frames.last_where(frame => frame.stage == stage) else continue
    (left, right) = (first.along * brush.width, last.along * brush.width)
    if stage != :run {
      brush.line([at(left, label_height), at(left, brush.height)], 1.0, "rgb(12 16 51 / 0.55)")
    }

    width = brush.text_width(stage.label, label_size) + label_gap
    labels.push(Label { stage, middle: (left + right) / 2.0, width })
  }

  spread(edit labels, brush.width)
  for label in labels {
    color = if label.stage == now.stage { colors.chalk } else { "#9a9fd0" }
    brush.text(label.stage.label, at(label.middle, label_height / 2.0), label_size, color)
  }
}

// A short stage can be narrower than its name, so the names are nudged apart, and off the ends.
fn spread(edit labels: [Label], ribbon_width: F64) {
  var edge = 0.0
  for edit label in labels {
    label.middle = max(label.middle, edge + label.width / 2.0)
    edge = label.middle + label.width / 2.0
  }

  edge = ribbon_width
  for i in reverse 0..labels.size {
    edit label = labels[i]
    label.middle = min(label.middle, edge - label.width / 2.0)
    edge = label.middle - label.width / 2.0
  }
}
