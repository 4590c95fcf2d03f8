// The first screen, which says what the drill is.
import ../pictures/photo { Photo }
import ../rules/dealing { Runner }
import ./batch_offer { BatchOffer }
import ./examples { Examples }
import ./start_button { StartButton }
import ./unreadable_notice { UnreadableNotice }

const sample_crowd: List<Runner> = [
  Runner { number: [4, 8, 2, 1], wear: :crease(1), tilt: -9, look: 11 },
  Runner { number: [9, 5, 7, 3], wear: :cover(1), tilt: 6, look: 4 },
  Runner { number: [3, 0, 6, 5], wear: :pouch(2), tilt: 12, look: 26 },
]

pub view Home() {
  <UnreadableNotice/>
  <section class="hero">
    <div class="pitch">
      <h1>"Was it your eyes, your memory or your fingers?"</h1>
      <p>
        "A finish photo flashes up, and you key in the bibs, in any order. Each slip is traced to its cause, and the next photo is fitted to you."
      </p>
      <StartButton autofocus/>
      <small class="muted">
        "A shift is ten photos and two copying rounds, in about three minutes."
      </small>
    </div>
    <div class="print"><Photo runners={sample_crowd}/></div>
  </section>
  <div class="more"><BatchOffer/></div>
  <Examples/>
}
