// The screen on which a round is played.
import ../drill
import ./dials { Dials }
import ./keypad { Keypad }
import ./progress { Progress }
import ./review { ReviewPanel }
import ./viewfinder { Viewfinder }

pub view RoundScreen() {
  <section class="round">
    <Progress/>
    <Viewfinder/>
    <aside>
      if drill.stage is :marked(review) { <ReviewPanel review={review}/> } else { <Keypad/> }
    </aside>
    if drill.round.kind == :photo { <Dials/> }
  </section>
}
