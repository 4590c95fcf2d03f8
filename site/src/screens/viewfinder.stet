// The frame in which a photo is flashed, and then its bibs are typed. In a batch it has both at
// once.
import ../drill
import ../pictures/photo { Photo, crowd_width }
import ../rules/batch { Batch }
import ../rules/bib { answer_to, spell }
import ../rules/draft { Draft }
import ../timed

pub view Viewfinder() {
  runners = drill.round.runners

  <div
    class="viewfinder"
    class.copying={drill.round.kind == :copying}
    style.--crowd-width={crowd_width(runners.size)}
  >
    match drill.stage {
      :overtaken => <Overtaken/>
      _ if drill.round.kind == :copying => <Copying/>
      :focusing => <Focusing/>
      :viewing => {
        <Photo runners={runners}/>
        <div
          class="time-left"
          style.animation-duration="{drill.round.level.viewing_time().ms()}ms"
        ></div>
      }
      :paused => <Paused/>
      :typing => <Slots/>
      :marked(_) => <Photo runners={runners} is_uncovered={true}/>
    }
  </div>
}

view Focusing() {
  level = drill.round.level

  <div class="message">
    <div class="brackets"></div>
    <p>"{level.crowd().with_noun("runner", "runners")}, {level.bib_length()} digits"</p>
  </div>
}

view Paused() {
  <div class="message">
    <h2>"Paused"</h2>
    <p>"That photo won't count. You'll get a new one."</p>
    <button class="primary" on.click={drill.start_round()}>"Carry on"</button>
  </div>
}

view Overtaken() {
  <div class="message" role="status">
    <h2>"That round didn't count"</h2>
    <p>"Another tab changed your saved shifts while it was open."</p>
    <button class="primary" on.click={drill.go_on()}>"Carry on"</button>
  </div>
}

view Slots() {
  <div class="message">
    <h2>"What did you see?"</h2>
    <div class="slots">
      for at in 0..drill.typed.slots.size { <RoundSlot at={at}/> }
    </div>
    <p>"Any order will do. Leave one empty if it's gone."</p>
  </div>
}

view Copying() {
  <div class="message">
    <h2>"Fingers only: copy these numbers"</h2>
    <div class="slots">
      for at, runner in drill.round.runners key at {
        <div>
          <div class="to-copy">{spell(answer_to(runner.bib()))}</div>
          <RoundSlot at={at}/>
        </div>
      }
    </div>
    <p>"They won't go away. Type at your working pace."</p>
  </div>
}

pub view BatchViewfinder(batch: Batch) {
  typed = batch.typed

  <div class="viewfinder batch">
    if batch.photo_in_view() is some(runners) {
      <Photo runners={runners}/>
      <div class="slots">
        for at in 0..typed.slots.size {
          <Slot
            typed={typed}
            at={at}
            can_type={true}
            on.choose={timed.obey(:move(at - typed.cursor))}
          />
        }
      </div>
    } else {
      <div class="message" role="status">
        <h2>"Paused"</h2>
        <p>"The clock has stopped. You'll get the same photo back."</p>
        <button class="primary" on.click={timed.obey(:go_on)}>"Carry on"</button>
      </div>
    }
  </div>
}

view RoundSlot(at: Int) {
  <Slot
    typed={drill.typed}
    at={at}
    can_type={drill.can_type}
    on.choose={drill.obey(:move(at - drill.typed.cursor))}
  />
}

view Slot(typed: Draft, at: Int, can_type: Bool, on.choose) {
  entry = spell(typed.slots.get(at) else return)

  <button
    class="plain slot"
    tabindex="-1"
    style.--keys={entry.size}
    aria-label="Entry {at + 1}: {if entry.is_empty() { "empty" } else { entry }}"
    aria-current={if can_type and at == typed.cursor { "true" }}
    on.click={on.choose()}
  >
    {entry}
  </button>
}
