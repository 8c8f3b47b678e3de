// The coaching note, with what each stage gained or lost against the ghost.
import ../rules/review { Review }
import ../rules/stages { Stage }
import ../words { meters }

pub view Note(review: Review, rival: Str) {
  live is_cleared = review.attempt.is_cleared()

  <section class="note" class.cleared={@is_cleared}>
    <h2>"{if @is_cleared { "Cleared" } else { "Missed" }} {meters(review.attempt.bar)}"</h2>
    <p class="summary">{summary(review, rival)}</p>
    if review.occasion is :retry(old_height) {
      <p class="change">{comparison(review.splits.reached, old_height)}</p>
    }
    <p class="advice">
      if review.weakest is some(stage) {
        <strong>"The {stage.name} lost most: {review.loss(stage)} cm."</strong>
        " {review.advice}"
      } else {
        <strong>"No stage fell behind the ghost."</strong>
      }
    </p>
    <Stages review={review}/>
  </section>
}

fn summary(review: Review, rival: Str) -> Text {
  best = "{rival} {meters(review.best.reached)}"
  if review.splits.reached == 0 { return "She never got past the bar. The ghost is {best}." }
  reach = "Good for {meters(review.splits.reached)}"
  if review.is_new_best() { return "{reach}, a new best! The ghost is {best}." }
  "{reach}. The ghost is {best}."
}

// A vault that's good for nothing never got past the bar.
fn comparison(height: Int, old_height: Int) -> Text {
  match (height, old_height) {
    (0, 0) => "This retry never got past the bar, and nor did the old vault."
    (0, _) => "This retry never got past the bar, though the old vault did."
    (_, 0) => "The old vault never got past the bar."
    _ if height > old_height => "It went {height - old_height} cm higher than the old vault."
    _ if height < old_height => "It went {old_height - height} cm lower than the old vault."
    else => "It went as high as the old vault."
  }
}

view Stages(review: Review) {
  // Small differences stay small, and large ones are scaled to fit.
  live widest = max(40, Stage.all.map(stage => review.loss(stage).abs()).max() else 0)

  <ul aria-label="Each stage against the ghost">
    for stage in Stage.all {
      loss = review.loss(stage)
      <li class.behind={loss > 0} class.weakest={review.weakest == stage}>
        <span>"{stage.label} "</span>
        <span class="track"><i style.width="{50.0 * F64(loss.abs()) / F64(@widest)}%"></i></span>
        <b>"{if loss > 0 { "−" } else if loss < 0 { "+" } else { "" }}{loss.abs()} cm"</b>
      </li>
    }
  </ul>
}
