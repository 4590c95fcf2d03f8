// How far a shift or a batch has got, as a mark for each round or photo.
import ../drill
import ../rules/dealing { photos_in_batch }
import ../rules/history { kind_of_round, shift_length }
import ../rules/outcome { Outcome }

fn grade(round: read Outcome?) -> Literal {
  played = round else return "ahead"
  if played.tagged == played.bibs { "all" } else if played.tagged > 0 { "some" } else { "none" }
}

pub view ShiftProgress() {
  position = drill.round.position
  done = if drill.stage is :marked(_) { position + 1 } else { position }
  played = drill.past.rounds().last_items(done).list()

  <div class="progress">
    <h1>"Round {position + 1} of {shift_length}"</h1>
    <div class="pips" aria-hidden="true">
      for at in 0..shift_length {
        <span
          class="pip {grade(played.get(at))}"
          class.current={at == position}
          class.copying={kind_of_round(at) == :copying}
        ></span>
      }
    </div>
  </div>
}

// These say nothing of how a photo went.
pub view BatchProgress(position: Int) {
  <div class="progress">
    <h1>"Photo {position + 1} of {photos_in_batch}"</h1>
    <div class="pips" aria-hidden="true">
      for at in 0..photos_in_batch {
        <span class="pip" class.done={at < position} class.current={at == position}></span>
      }
    </div>
  </div>
}
