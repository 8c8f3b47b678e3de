// In practice, this takes the scorecard's place. It has the bar's height, and her last few vaults.
import ../game
import ../rules/practice { Practice, Setting, highest_setting, lowest_setting, setting_step }
import ../rules/vault { Vault }
import ../words { meters }

pub view Logbook(session: Practice) {
  <fieldset class="logbook" disabled={game.mode == :vaulting}>
    <legend><h2>"Bar and last vaults"</h2></legend>
    <div class="height">
      <label for="bar">"Bar"</label>
      <input
        id="bar"
        type="range"
        min={lowest_setting}
        max={highest_setting}
        step={setting_step}
        aria-valuetext={meters(session.bar)}
        value={session.bar}
        on.input={if Setting.of(value) is some(bar) { game.set_bar(bar) }}
      />
      <output>{meters(session.bar)}</output>
    </div>
    if session.vaults.is_empty() {
      <p>"Your last five practice vaults will be listed here. None of them counts."</p>
    } else {
      <ol>
        for place, replay in session.vaults key place {
          gear = replay.vault.gear
          <li>
            <button aria-pressed={place == session.place} on.click={game.pick(place)}>
              <span>"{gear.pole.label} at {meters(gear.grip)} "</span>
              <b>{outcome(replay.vault)}</b>
            </button>
          </li>
        }
      </ol>
    }
  </fieldset>
}

fn outcome(vault: Vault) -> Text {
  reached = vault.splits.reached
  if reached == 0 { "Never got past the bar" } else { "Good for {meters(reached)}" }
}
