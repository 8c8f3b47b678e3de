// The stadium's canvas, and the words and the button that lie over it.
import browser
import ./scoreboard { Scoreboard }
import ../words { meters }
import ../draw/brush
import ../draw/scene
import ../draw/guide
import ../game
import ../pointer
import ../rules/prompts

pub view Stage() {
  <div class="stage" id="stage" tabindex="-1">
    <canvas
      id="scene"
      role="img"
      aria-label="The runway and the bar"
      class.live={game.mode != :replay}
      on.mount={await paint(element)}
      on.pointerdown={pointer.press(event)}
      // The page handles moves. This keeps a held pointer's coming, even from outside the window.
      on.pointermove={}
      on.pointerup={pointer.release(event)}
      on.pointercancel={pointer.release(event)}
    ></canvas>
    <Scoreboard/>
    if game.mode == :replay {
      <Caption/>
      // It takes the focus again on the way into practice, and on the way out.
      <Onward key={game.is_practice}/>
    } else {
      <Prompt/>
    }
  </div>
}

view Prompt() {
  live prompt = prompts.prompt(game.shown)

  <div class="prompt is-{@prompt.name}">
    <small>"Bar at {meters(game.shown.bar)}"</small>
    <strong>{@prompt.title}</strong>
    <span>
      {@prompt.hint}
      if not @prompt.key.is_empty() { <kbd>{@prompt.key}</kbd> }
    </span>
  </div>
}

view Caption() {
  <div class="prompt caption">
    if game.review is none {
      <strong>"The coach's vault"</strong>
      <span>"Watch her speed turn into height"</span>
    } else {
      <strong>
        if game.is_over { "Contest over" } else { "Replay" }
      </strong>
      <span>"The pale ghost is {ghost_name()}"</span>
    }
  </div>
}

fn ghost_name() -> Str {
  if game.ghost?.is_own != true { return "the coach's vault" }
  if game.review?.is_new_best() == true { "your previous best" } else { "your best vault" }
}

view Onward() {
  <button
    class="onward"
    autofocus
    on.click={
      game.get_ready()
      Window.focus("stage")
    }
  >
    if game.is_over { "New contest" } else { "Vault {meters(game.bar)}" }
  </button>
}

fn paint(canvas: HTMLCanvasElement) {
  loop {
    _ = await Window.next_frame()
    ready = brush.prepare(canvas) else continue
    scene.draw(ready, game.shown, game.frame, game.visible_ghost)
    if prompts.prompt(game.shown).is_steering and pointer.gesture is some(drag) {
      guide.draw(ready, drag, game.shown.progress())
    }
  }
}
