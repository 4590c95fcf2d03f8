// The screen on which a round is played.
import ../drill
import ./viewfinder { Viewfinder }

pub view RoundScreen() {
  <section class="round">
    <Viewfinder/>
    <aside>
      if drill.stage is :marked(review) {
        <h2>"{review.outcome.tagged} of {review.outcome.bibs} tagged"</h2>
        <button class="primary" on.click={drill.go_on()}>"Next"</button>
      }
    </aside>
  </section>
}
