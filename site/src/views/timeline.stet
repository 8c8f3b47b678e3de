// The flat ribbon, with its legend and the replay's controls.
import browser
import icons { Icon }
import ../draw/brush
import ../draw/ribbon
import ../game
import ../playhead

const scrub_steps = 200

pub view Timeline() {
  live place = (playhead.frame.along * F64(scrub_steps)).round().to_int_clamped()

  <section class="timeline" aria-label="Energy">
    <header>
      // Stop is outside the stadium, where no tap or drag that's meant for her can land on it.
      if game.can_stop {
        <button class="stop" aria-keyshortcuts="Escape" on.click={game.stop()}>"Stop"</button>
      } else {
        <button
          class="ghost icon small"
          aria-label={if playhead.is_paused { "Play the replay" } else { "Pause the replay" }}
          disabled={game.mode != :replay}
          on.click={playhead.toggle_pause()}
        >
          <Icon name={if playhead.is_paused { icons.play } else { icons.pause }}/>
        </button>
      }
      <dl class="legend">
        <Account name="Speed" tone="speed" joules={playhead.frame.energy.speed}/>
        <Account name="Bend" tone="bend" joules={playhead.frame.energy.bend}/>
        <Account name="Height" tone="height" joules={playhead.frame.energy.height}/>
        <Account name="Lost" tone="lost" joules={playhead.frame.energy.lost}/>
      </dl>
      if game.visible_ghost is not none { <span class="ghost-key">"Ghost's total"</span> }
    </header>
    <div class="ribbon">
      <canvas
        id="ribbon"
        role="img"
        aria-label="Her energy through the vault, as speed, bend and height"
        on.mount={await paint(element)}
      ></canvas>
      if game.shown.ticks == 0 and game.mode == :ready {
        <p>"Her energy will be drawn here, as it moves between speed, bend and height."</p>
      }
      <input
        type="range"
        aria-label="Moment in the replay"
        min="0"
        max={scrub_steps}
        disabled={game.mode != :replay}
        value={@place}
        on.input={playhead.scrub(F64(value) / F64(scrub_steps))}
      />
    </div>
  </section>
}

view Account(name: Str, tone: Literal, joules: F64) {
  <div class={tone}>
    <dt>{name}</dt>
    <dd>"{joules.round().to_int_clamped().with_commas()} J"</dd>
  </div>
}

fn paint(canvas: HTMLCanvasElement) {
  loop {
    _ = await Window.next_frame()
    ready = brush.prepare(canvas) else continue
    ribbon.draw_flat(ready, game.shown.frames, playhead.frame)
    if game.visible_ghost is some(ghost) { ribbon.draw_outline(ready, ghost.frames) }
  }
}
