// The figures in the stadium's corner, and the way into practice and out of it.
import ../game
import ../rules/contest { misses_allowed }
import ../saved
import ../words { meters }

pub view Scoreboard() {
  <div class="corner">
    <dl class="scoreboard">
      if game.is_practice {
        <div class="practice"><dt>"Practice"</dt><dd class="sr-only">"Nothing counts"</dd></div>
      } else {
        <Standing/>
      }
      if saved.highest_bar is some(highest) {
        <div>
          <dt>"Record"</dt>
          <dd id="record">{meters(highest)}</dd>
        </div>
      }
    </dl>
    <button disabled={game.mode == :vaulting} on.click={game.toggle_practice()}>
      if game.is_practice { "Back to the contest" } else { "Practice" }
    </button>
  </div>
}

view Standing() {
  live misses = game.contest.misses

  <div>
    <dt>"Misses"</dt>
    <dd>
      <span class="misses" role="img" aria-label="{@misses} of {misses_allowed} misses">
        for i in 0..misses_allowed { <span class.used={i < @misses}></span> }
      </span>
    </dd>
  </div>
  <div>
    <dt>"Cleared"</dt>
    <dd id="score">{game.contest.score.map(meters) else "–"}</dd>
  </div>
}
