// The choice of pole and grip.
import ../game
import ../rules/gear { Gear, Grip, Pole, highest_grip, lowest_grip }
import ../words { meters, speed }

pub view Locker() {
  <fieldset class="locker" disabled={game.mode == :vaulting}>
    <legend><h2>"Pole and grip"</h2></legend>
    <div class="poles">
      for pole in Pole.all {
        <button
          aria-label="{pole.label}, {pole.feel}"
          aria-pressed={pole == game.chosen.pole}
          on.click={game.choose(Gear { ..game.chosen, pole })}
        >
          {pole.label}
          <small>{pole.feel}</small>
        </button>
      }
    </div>
    <div class="grip">
      <label for="grip">"Grip"</label>
      <input
        id="grip"
        type="range"
        min={lowest_grip}
        max={highest_grip}
        step="5"
        aria-valuetext={meters(game.chosen.grip)}
        value={Int(game.chosen.grip)}
        on.input={if Grip.of(value) is some(grip) { game.choose(Gear { ..game.chosen, grip }) }}
      />
      <output>{meters(game.chosen.grip)}</output>
    </div>
    <p id="needed">
      "Needs a run of about " <b>{speed(game.chosen.needed_speed())}</b> ". "
      if game.latest_review is some(review) { "Her last was {speed(review.run_speed)}. " }
      "Stiffer and higher can go further, if she's fast enough."
    </p>
  </fieldset>
}
