// How a finished batch went.
import ../rules/score { Score, bibs_in_batch }

// Nothing here is a button, so a second press of Enter, or of the keypad's, can't leave it.
pub view BatchResult(score: Score) {
  <section class="result" tabindex="-1" autofocus>
    <hgroup role="status">
      <h1>
        if score.passes() { "That batch passed." } else { "That batch didn't pass." }
      </h1>
      <p>{score.explanation()}</p>
    </hgroup>
    <dl class="stats">
      <div><dt>"Bibs tagged"</dt><dd>"{score.tagged} of {bibs_in_batch}"</dd></div>
      <div><dt>"Wrong tags"</dt><dd>"{score.wrong_tags}"</dd></div>
      <div><dt>"Time"</dt><dd>{score.time_label()}</dd></div>
      <div><dt>"Bibs an hour"</dt><dd>{score.bibs_an_hour().with_commas()}</dd></div>
    </dl>
  </section>
}
