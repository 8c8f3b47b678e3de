// The panel beside the stadium.
import icons { Icon }
import ../game
import ../rules/contest { next_height }
import ../sound
import ../words { meters }
import ./lesson { Lesson }
import ./locker { Locker }
import ./logbook { Logbook }
import ./note { Note }

pub view Panel() {
  <aside class="panel">
    <header>
      <h1>"Bend " <span>"Toward the"</span> " Bar"</h1>
      <button
        class="ghost icon small"
        aria-label={if sound.is_muted { "Turn sound on" } else { "Turn sound off" }}
        on.click={sound.toggle()}
      >
        <Icon name={if sound.is_muted { icons.volume_x } else { icons.volume_2 }}/>
      </button>
    </header>
    <div class="news" aria-live="polite">
      if game.is_over { <Result/> }
      if game.review is some(review) {
        <Note
          review={review}
          rival={if game.ghost?.is_own == true { "your" } else { "the coach's" }}
        />
      } else {
        <Lesson/>
      }
    </div>
    <Locker/>
    if game.session is some(session) { <Logbook session={session}/> } else { <Scorecard/> }
    if game.review is not none {
      <details>
        <summary>"How to play"</summary>
        <Lesson/>
      </details>
    }
  </aside>
}

view Result() {
  <section class="result">
    <h2>"Three misses. Contest over"</h2>
    <p>
      if game.contest.score is some(score) {
        "You cleared {meters(score)}"
      } else {
        "No height cleared"
      }
    </p>
  </section>
}

view Scorecard() {
  <section class="scorecard">
    <header>
      <h2>"Scorecard"</h2>
      if game.contest.can_pass() {
        <button class="small" disabled={game.mode == :vaulting} on.click={game.pass()}>
          "Pass to {meters(next_height(game.contest.bar))}"
        </button>
      }
    </header>
    if game.contest.attempts.is_empty() {
      <p>"Only cleared bars count. Three misses in a row end the contest."</p>
    } else {
      <ol>
        for line in game.contest.scorecard() {
          <li class.cleared={line.marks.ends_with("O")}>
            "{meters(line.bar)} " <b>{line.marks}</b>
          </li>
        }
      </ol>
    }
  </section>
}
