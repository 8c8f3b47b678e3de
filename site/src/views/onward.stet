// The buttons that lead from a replay to the next vault.
import ../game
import ../rules/retry { Kind }
import ../words { meters }

pub view Onward() {
  live named = game.review?.weakest

  <div class="choices" class.practice={game.is_practice}>
    <button
      class="onward"
      class.leading={not game.is_practice or @named == :run}
      autofocus
      on.click={
        game.get_ready()
        Window.focus("stage")
      }
    >
      if game.is_over { "New contest" } else { <span>"Vault " <b>{meters(game.bar)}</b></span> }
    </button>
    if game.is_practice {
      for kind in Kind.all {
        is_open = kind.is_open(game.shown)
        <button
          class.leading={is_open and @named == kind.stage}
          disabled={not is_open}
          title={if is_open { none } else { "She never got upside down" }}
          on.click={
            game.try_again(kind)
            Window.focus("stage")
          }
        >
          {kind.label}
        </button>
      }
    }
  </div>
}
