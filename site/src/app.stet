// A pole vaulting game. The rules are in rules/, keeper.stet holds the state, game.stet has the
// controls, and the canvas drawings are in draw/.
import ./keeper
import ./keys
import ./pointer
import ./rules/energy { Ledger }
import ./rules/meet { Meet }
import ./rules/vault { Vault }
import ./saved
import ./sound { BrowserSpeaker, Speaker }
import ./sync
import ./views/panel { Panel }
import ./views/stage { Stage }
import ./views/timeline { Timeline }

with Speaker = BrowserSpeaker {}

// A vault's books are written only by its own ticks.
claim never uses Ledger.transfer except [Vault.new, Vault.tick]

// The meet is made once, as the page opens, so no handler can get around its rules with a new one.
claim never uses Meet.new except [keeper.meet]

// Only a saved vault is offered as the best from outside the contest, so a practice one can't be.
claim never uses Meet.recall except [sync.recall_saved_best]

// Nothing else can put another contest in the place of hers, and what's saved is always hers.
claim never uses Meet.resume except [sync.resume]
claim never uses saved.set_card except [keeper.change, sync.save_on_leaving]

// A vault is saved before its verdict only as the page goes.
claim never uses sync.save_on_leaving except [sync.count_vault_on_leaving]

// Records are added only by these two, whose callers have to prove that she isn't in practice.
claim never uses saved.add_to_records except [sync.record_last_attempt, sync.count_saved_vault]

view Page() {
  <main
    class="game dark"
    on.keydown={keys.press(event)}
    on.keyup={keys.release(event)}
    on.pointermove={pointer.move(event)}
  >
    <Stage/>
    <Timeline/>
    <Panel/>
  </main>
}
