// The screen on which a round is played.
import ../drill
import ./review { ReviewPanel }
import ./viewfinder { Viewfinder }

pub view RoundScreen() {
  <section class="round">
    <Viewfinder/>
    <aside>
      if drill.stage is :marked(review) { <ReviewPanel review={review}/> }
    </aside>
  </section>
}
