// The screen on which a round is played.
import ../drill
import ./dials { Dials }
import ./keypad { CoverHint, Keypad }
import ./progress { Progress }
import ./review { ReviewPanel }
import ./viewfinder { Viewfinder }

pub view RoundScreen() {
  <section class="round">
    <Progress/>
    <Viewfinder/>
    <aside>
      if drill.stage is :marked(review) {
        <ReviewPanel review={review}/>
      } else {
        <Keypad
          can_type={drill.can_type}
          enter_label={if drill.slot_after_this is none { "Check" } else { "Next bib" }}
          on.command={drill.obey(value)}
        >
          if drill.round.kind == :photo {
            <CoverHint/>
            <li>"The photo goes as soon as you type."</li>
          }
        </Keypad>
      }
    </aside>
    if drill.round.kind == :photo { <Dials/> }
  </section>
}
