// The stadium's canvas.
import browser
import ../draw/brush
import ../draw/scene
import ../game

pub view Stage() {
  <div class="stage">
    <canvas
      id="scene"
      role="img"
      aria-label="The runway and the bar"
      on.mount={await paint(element)}
    ></canvas>
  </div>
}

fn paint(canvas: HTMLCanvasElement) {
  loop {
    _ = await Window.next_frame()
    ready = brush.prepare(canvas) else continue
    scene.draw(ready, game.vault, game.frame)
  }
}
