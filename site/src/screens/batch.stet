// The screen on which a batch is played, and then its result is shown.
import ../pictures/photo { Photo }
import ../rules/batch { Batch }
import ../timed
import ./batch_result { BatchResult }
import ./keypad { CoverHint, Keypad }
import ./play_area { PlayArea, Sidebar }
import ./progress { BatchProgress }
import ./viewfinder { Message, Slot, SlotRow, Viewfinder }

pub view BatchScreen() {
  batch = timed.batch else return

  if batch.score() is some(score) {
    <BatchResult score={score} to_review={batch.photos_to_review()}/>
  } else {
    <PlayArea>
      <BatchProgress position={batch.position()}/>
      <BatchViewfinder batch={batch}/>
      <Sidebar>
        <Keypad
          can_type={batch.is_running()}
          enter_label={if batch.typed.is_on_last_slot() { "Hand in" } else { "Next bib" }}
          on.command={timed.obey(value)}
        >
          <CoverHint/>
          <li><kbd>"Escape"</kbd>" hides the photo and stops the clock."</li>
        </Keypad>
      </Sidebar>
    </PlayArea>
  }
}

// The photo and its entries are here at once.
view BatchViewfinder(batch: Batch) {
  typed = batch.typed

  <Viewfinder class="batch">
    if batch.photo_in_view() is some(runners) {
      <Photo runners={runners}/>
      <SlotRow>
        for at in 0..typed.slots.size {
          <Slot
            typed={typed}
            at={at}
            can_type={true}
            on.choose={timed.obey(:move(at - typed.cursor))}
          />
        }
      </SlotRow>
    } else {
      <BatchPaused/>
    }
  </Viewfinder>
}

view BatchPaused() {
  <Message role="status">
    <h2>"Paused"</h2>
    <p>"The clock has stopped. You'll get the same photo back."</p>
    <button class="primary" on.click={timed.obey(:go_on)}>"Carry on"</button>
  </Message>
}
