// The screen on which a round of the drill is played.
import ../drill
import ../pictures/photo { Photo, crowd_width }
import ../rules/bib { answer_to, spell }
import ./dials { Dials }
import ./keypad { CoverHint, Keypad }
import ./play_area { PlayArea, Sidebar }
import ./progress { ShiftProgress }
import ./review { ReviewPanel }
import ./viewfinder { Message, Slot, SlotRow, Viewfinder }

pub view RoundScreen() {
  <PlayArea>
    <ShiftProgress/>
    <RoundViewfinder/>
    <Sidebar>
      if drill.stage is :marked(review) {
        <ReviewPanel review={review}/>
      } else {
        <Keypad
          can_type={drill.can_type}
          enter_label={if drill.slot_after_this is none { "Check" } else { "Next bib" }}
          on.command={drill.obey(value)}
        >
          if drill.round.kind == :photo {
            <CoverHint/>
            <li>"The photo goes as soon as you type."</li>
          }
        </Keypad>
      }
    </Sidebar>
    if drill.round.kind == :photo { <Dials/> }
  </PlayArea>
}

// A photo is flashed here, and then its bibs are typed.
view RoundViewfinder() {
  runners = drill.round.runners

  <Viewfinder
    class.copying={drill.round.kind == :copying}
    style.--crowd-width={crowd_width(runners.size)}
  >
    match drill.stage {
      :overtaken => <Overtaken/>
      _ if drill.round.kind == :copying => <Copying/>
      :focusing => <Focusing/>
      :viewing => {
        <Photo runners={runners}/>
        <div
          class="time-left"
          style.animation-duration="{drill.round.level.viewing_time().ms()}ms"
        ></div>
      }
      :paused => <RoundPaused/>
      :typing => <Recalling/>
      :marked(_) => <Photo runners={runners} is_uncovered={true}/>
    }
  </Viewfinder>
}

view Focusing() {
  level = drill.round.level

  <Message>
    <div class="brackets"></div>
    <p>"{level.crowd().with_noun("runner", "runners")}, {level.bib_length()} digits"</p>
  </Message>
}

view RoundPaused() {
  <Message>
    <h2>"Paused"</h2>
    <p>"That photo won't count. You'll get a new one."</p>
    <button class="primary" on.click={drill.start_round()}>"Carry on"</button>
  </Message>
}

view Overtaken() {
  <Message role="status">
    <h2>"That round didn't count"</h2>
    <p>"Another tab changed your saved shifts while it was open."</p>
    <button class="primary" on.click={drill.go_on()}>"Carry on"</button>
  </Message>
}

view Recalling() {
  <Message>
    <h2>"What did you see?"</h2>
    <SlotRow>
      for at in 0..drill.typed.slots.size { <RoundSlot at={at}/> }
    </SlotRow>
    <p>"Any order will do. Leave one empty if it's gone."</p>
  </Message>
}

view Copying() {
  <Message>
    <h2>"Fingers only: copy these numbers"</h2>
    <SlotRow>
      for at, runner in drill.round.runners key at {
        <div>
          <div class="to-copy">{spell(answer_to(runner.bib()))}</div>
          <RoundSlot at={at}/>
        </div>
      }
    </SlotRow>
    <p>"They won't go away. Type at your working pace."</p>
  </Message>
}

view RoundSlot(at: Int) {
  <Slot
    typed={drill.typed}
    at={at}
    can_type={drill.can_type}
    on.choose={drill.obey(:move(at - drill.typed.cursor))}
  />
}
