// The screen on which a round is played.
import ../drill
import ./keypad { Keypad }
import ./review { ReviewPanel }
import ./viewfinder { Viewfinder }

pub view RoundScreen() {
  <section class="round">
    <Viewfinder/>
    <aside>
      if drill.stage is :marked(review) { <ReviewPanel review={review}/> } else { <Keypad/> }
    </aside>
  </section>
}
