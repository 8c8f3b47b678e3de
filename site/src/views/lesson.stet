// How to play. The step that the stadium is showing lights up.
import ../playhead
import ../rules/stages { Stage }

table instruction(stage: Stage) -> Str {
  :run   => "Tap as each ring closes on its mark, to build speed."
  :plant => "Press and hold on the pink mark. Her speed bends the pole."
  :swing => "Hang a moment, then drag up to lift her hips."
  :rise  => "Wait, as the pole straightens and the bend becomes height."
  :turn  => "Drag right to push off and wrap over the bar."
}

pub view Lesson() {
  live current = playhead.frame.stage

  <section class="lesson">
    <h2>"One motion, five stages"</h2>
    <dl>
      for stage in Stage.all {
        <div class.current={stage == @current}>
          <dt>{stage.label}</dt>
          <dd>{instruction(stage)}</dd>
        </div>
      }
    </dl>
    <p class="keys">"Or use the keys: Space to run and plant, then hold ↑ and →."</p>
    <p>
      "In practice nothing counts, and you set the bar. Retry a replay from the plant, the swing or "
      "the turn: she repeats it up to there, and then you take over. Or watch it again on other gear. "
      "Stop, or Escape, abandons a try."
    </p>
  </section>
}
