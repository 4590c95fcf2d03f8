// How a finished batch went.
import icons { Icon }
import ../hold
import ../pictures/photo { Photo }
import ../rules/batch { Answered }
import ../rules/bib { Bib, Entry, answer_to, spell }
import ../rules/score { Score, bibs_in_batch }
import ../rules/tags { is_tagged, tag_of }
import ./batch_offer { BatchOffer }

// The offer doesn't take the focus, so a second press of Enter can't leave the result.
pub view BatchResult(score: Score, to_review: List<Answered>) {
  <section class="result" tabindex="-1" autofocus>
    <hgroup role="status">
      <h1>
        if score.passes() { "That batch passed." } else { "That batch didn't pass." }
      </h1>
      <p>{score.explanation()}</p>
    </hgroup>
    <dl class="stats">
      <div><dt>"Bibs tagged"</dt><dd>"{score.tagged} of {bibs_in_batch}"</dd></div>
      <div><dt>"Wrong tags"</dt><dd>"{score.wrong_tags}"</dd></div>
      <div><dt>"Time"</dt><dd>{score.time_label()}</dd></div>
      <div><dt>"Bibs an hour"</dt><dd>{score.bibs_an_hour().with_commas()}</dd></div>
    </dl>
    <BatchOffer
      label="Start another batch"
      disabled={hold.is_on}
      on.touchstart={hold.ignore_early_touch(event)}
    />
    if not to_review.is_empty() {
      <h2>"Photos with an untagged bib"</h2>
      <ul class="photos">
        for photo in to_review { <PhotoAgain photo={photo}/> }
      </ul>
    }
  </section>
}

view PhotoAgain(photo: Answered) {
  bibs = photo.bibs()

  <li class="panel again">
    <h3>"Photo {photo.position + 1}"</h3>
    <Photo runners={photo.runners}/>
    <dl>
      <div class="answers">
        <dt>"Right answers"</dt>
        for at, bib in bibs key at { <Answer bib={bib} entries={photo.entries}/> }
      </div>
      <div class="entries">
        <dt>"Your entries"</dt>
        for at, entry in photo.entries key at { <Typed entry={entry} bibs={bibs}/> }
      </div>
    </dl>
  </li>
}

view Answer(bib: Bib, entries: List<Entry>) {
  <dd>
    <b>{spell(answer_to(bib))}</b>" "
    if is_tagged(bib, entries) {
      <span class="success"><Icon name={icons.check}/>"Tagged"</span>
    } else {
      <span class="muted">"Untagged"</span>
    }
  </dd>
}

view Typed(entry: Entry, bibs: List<Bib>) {
  <dd>
    <b>{spell(entry)}</b>" "
    match tag_of(entry, bibs) {
      :wrong => <span class="danger"><Icon name={icons.x}/>"Wrong tag"</span>
      :safe => <span class="muted">"Safe"</span>
      :empty => <span class="muted">"Empty"</span>
    }
  </dd>
}
