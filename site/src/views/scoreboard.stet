// The figures in the stadium's corner.
import ../game
import ../rules/contest { misses_allowed }
import ../saved
import ../words { meters }

pub view Scoreboard() {
  live misses = game.contest.misses

  <dl class="scoreboard">
    <div>
      <dt>"Misses"</dt>
      <dd>
        <span class="misses" role="img" aria-label="{@misses} of {misses_allowed} misses">
          for i in 0..misses_allowed { <span class.used={i < @misses}></span> }
        </span>
      </dd>
    </div>
    <div>
      <dt>"Cleared"</dt>
      <dd id="score">{game.contest.score.map(meters) else "–"}</dd>
    </div>
    if saved.highest_bar is some(highest) {
      <div>
        <dt>"Record"</dt>
        <dd id="record">{meters(highest)}</dd>
      </div>
    }
  </dl>
}
