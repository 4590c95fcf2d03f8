// What's shown beside the photo once a round is marked.
import ../drill { Review }
import ../hold
import ../rules/bib { spell }
import ../rules/pace { copying_pace }
import ./lineup_card { LineupCard }

pub view ReviewPanel(review: Review) {
  outcome = review.outcome
  strays = review.marks.strays().map(entry => spell(entry))

  <div class="review">
    <header>
      <hgroup role="status">
        if outcome.kind == :photo {
          <h2>"{outcome.tagged} of {outcome.bibs} tagged"</h2>
          <p>"{outcome.points} of {outcome.possible} points"</p>
        } else {
          <h2>"{outcome.tagged} of {outcome.bibs} copied"</h2>
          if copying_pace([outcome]) is some(pace) { <p>"{pace} digits a minute"</p> }
        }
      </hgroup>
      <button
        class="primary"
        on.touchstart={hold.ignore_early_touch(event)}
        on.click={drill.go_on()}
      >
        if drill.past.position() == 0 { "Report" } else { "Next" }
        <kbd aria-hidden="true" class="wide-only">"Enter"</kbd>
      </button>
    </header>
    if review.has_missed_enter {
      <p class="missed-enter muted">"You missed an Enter between two bibs. That costs nothing."</p>
    }
    <ul>
      for at, verdict in review.marks.verdicts key at {
        <LineupCard verdict={verdict} setting={review.setting}/>
      }
    </ul>
    if not strays.is_empty() {
      <p class="strays muted">"Matched to no bib: {strays.join(", ")}"</p>
    }
  </div>
}
