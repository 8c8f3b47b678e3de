import ../rules/gear { Gear, Pole }
import ../rules/technique { Technique }

test "the bar's label is clear of her all the way down from a clearance" {
  (width, height) = each((390.0, 448.0), (800.0, 272.0), (934.0, 562.0))
  gear = Gear { pole: each(Pole.all), grip: each(380, 420, 450) }
  steering = each(Technique {}, Technique { stride_error: 0.85 }, Technique { turn_lead: 0.2 })
  vault = technique.perform(steering, gear, 250)
  for centimeters in 250..=Int(vault.splits.reached) by 25 {
    for frame in vault.frames.filter(frame => frame.seconds >= vault.moments.peak) {
      view = camera.following(frame.center.x, width, height)
      label = label_spot(view, Bar { height: F64(centimeters) / 100.0 }, frame)
      for (from, to) in frame.joints().bones() {
        for share in [0.0, 0.5, 1.0] {
          // The label is 58 pixels by 12.
          gap = view.to_screen(from.blend(to, share)) - label
          expect gap.x.abs() > 29.0 or gap.y.abs() > 6.0
        }
      }
    }
  }
}
