import browser
import ./draw/brush
import ./draw/scene
import ./rules/coach

var demonstration = coach.demonstrate()

fn animate(canvas: HTMLCanvasElement) {
  start = await Window.next_frame()
  loop {
    seconds = ((await Window.next_frame()) - start) / 1000.0
    if brush.prepare(canvas) is some(ready) {
      scene.draw(ready, @demonstration, @demonstration.frame_at(seconds.floor_mod(9.0)))
    }
  }
}

view Page() {
  <main>
    <canvas
      id="scene"
      role="img"
      aria-label="The runway and the bar"
      on.mount={await animate(element)}
    ></canvas>
  </main>
}
