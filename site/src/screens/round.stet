// The screens on which a round and a batch are played.
import ../drill
import ../timed
import ./batch_result { BatchResult }
import ./dials { Dials }
import ./keypad { CoverHint, Keypad }
import ./progress { BatchProgress, Progress }
import ./review { ReviewPanel }
import ./viewfinder { BatchViewfinder, Viewfinder }

pub view RoundScreen() {
  <section class="round">
    <Progress/>
    <Viewfinder/>
    <aside>
      if drill.stage is :marked(review) {
        <ReviewPanel review={review}/>
      } else {
        <Keypad
          can_type={drill.can_type}
          enter_label={if drill.slot_after_this is none { "Check" } else { "Next bib" }}
          on.command={drill.obey(value)}
        >
          if drill.round.kind == :photo {
            <CoverHint/>
            <li>"The photo goes as soon as you type."</li>
          }
        </Keypad>
      }
    </aside>
    if drill.round.kind == :photo { <Dials/> }
  </section>
}

pub view BatchScreen() {
  batch = timed.batch else return

  if batch.score() is some(score) {
    <BatchResult score={score} to_review={batch.photos_to_review()}/>
  } else {
    <section class="round">
      <BatchProgress position={batch.position()}/>
      <BatchViewfinder batch={batch}/>
      <aside>
        <Keypad
          can_type={batch.is_running()}
          enter_label={if batch.typed.is_on_last_slot() { "Hand in" } else { "Next bib" }}
          on.command={timed.obey(value)}
        >
          <CoverHint/>
          <li><kbd>"Escape"</kbd>" hides the photo and stops the clock."</li>
        </Keypad>
      </aside>
    </section>
  }
}
