// The stadium's canvas, and the words and the buttons that lie over it.
import browser
import ./onward { Onward }
import ./scoreboard { Scoreboard }
import ../words { meters }
import ../draw/brush
import ../draw/scene
import ../draw/guide
import ../game
import ../playhead
import ../pointer
import ../rules/prompts

pub view Stage() {
  // While she waits, Tab can come back here, where Space sets her off.
  <div
    class="stage"
    id="stage"
    role="group"
    aria-label="Stadium"
    tabindex={if game.mode == :ready { 0 } else { -1 }}
  >
    <canvas
      id="scene"
      role="img"
      aria-label="The runway and the bar"
      class="is-{game.mode.name}"
      on.mount={await paint(element)}
      on.pointerdown={pointer.press(event)}
      // The page handles moves. This keeps a held pointer's coming, even from outside the window.
      on.pointermove={}
      on.pointerup={pointer.release(event)}
      on.pointercancel={pointer.forget_touch(event)}
    ></canvas>
    <Scoreboard/>
    if game.mode == :replay {
      <Caption/>
      // It takes the focus again on the way into practice, and on the way out.
      <Onward key={game.is_practice}/>
    } else {
      <Prompt/>
    }
  </div>
}

// A retry waits in mid-run, and asks nothing of her while she's watching.
fn current_prompt() -> prompts.Prompt {
  if game.mode == :ready { return :set_off }
  if game.is_watching and game.shown.verdict is none { :watch } else { prompts.prompt(game.shown) }
}

view Prompt() {
  live prompt = current_prompt()

  <div class="prompt is-{@prompt.name}">
    <small>"Bar at {meters(game.shown.bar)}"</small>
    <strong>{@prompt.title}</strong>
    <span>
      if game.is_watching and game.retry is some(retry) {
        {retry.kind.hint}
      } else {
        {@prompt.hint}
      }
      if not @prompt.key.is_empty() { <kbd>{@prompt.key}</kbd> }
    </span>
  </div>
}

view Caption() {
  <div class="prompt caption">
    if game.review is none {
      <strong>"The coach's vault"</strong>
      <span>"Watch her speed turn into height"</span>
    } else {
      <strong>
        if game.is_over { "Contest over" } else { "Replay" }
      </strong>
      <span>"The pale ghost is {ghost_name()}"</span>
    }
  </div>
}

fn ghost_name() -> Str {
  if game.ghost?.is_own != true { return "the coach's vault" }
  if game.review?.is_new_best() == true { "your previous best" } else { "your best vault" }
}

fn paint(canvas: HTMLCanvasElement) {
  loop {
    _ = await Window.next_frame()
    ready = brush.prepare(canvas) else continue
    scene.draw(ready, game.shown, playhead.frame, game.visible_ghost)
    if current_prompt().is_steering and pointer.gesture is some(drag) {
      guide.draw(ready, drag, game.shown.progress())
    }
  }
}
