// A pole vaulting game. The rules are in rules/, the state is in game.stet, and the canvas
// drawings are in draw/.
import ./keys
import ./views/panel { Panel }
import ./views/stage { Stage }
import ./views/timeline { Timeline }

view Page() {
  <main class="game dark" on.keydown={keys.press(event)} on.keyup={keys.release(event)}>
    <Stage/>
    <Timeline/>
    <Panel/>
  </main>
}
