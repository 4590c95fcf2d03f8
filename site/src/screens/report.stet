// What the rounds so far say about her eyes, her memory and her fingers.
import ../drill
import ../rules/diagnosis { Cause }
import ../rules/history { shift_length }
import ../rules/outcome { Outcome, copying_pace, digits_lost }
import ../rules/summary { main_causes, totals_of, worst_causes }
import ./cause_card { CauseCard }
import ./shift_chart { ShiftChart }
import ./start_button { StartButton }

pub view Report() {
  <section class="report" tabindex="-1" autofocus>
    if drill.past.shifts.last() is some(shift) {
      <p class="muted">
        if shift.rounds.size == shift_length {
          "Shift {shift.number} is done"
        } else {
          "Shift {shift.number}, after {shift.rounds.size} of {shift_length} rounds"
        }
      </p>
      <Findings rounds={shift.rounds}/>
      <ShiftChart rounds={shift.rounds}/>
    } else {
      <div class="empty">
        <h1>"Nothing to report yet"</h1>
        <p>"Tag a few photos, and this will show where your digits go."</p>
        <StartButton/>
      </div>
    }
  </section>
}

table advice(cause: Cause?) -> Str {
  some(:eyes)    => "Look twice at digits that are creased or half hidden. The ones that you mix up will come round more often."
  some(:memory)  => "Try saying each bib to yourself in pairs, as in “forty-eight, twenty-one”, and type the last one you read first."
  some(:fingers) => "You're reading well. The typing isn't timed, so slow down, and check each entry before Enter."
  else           => "The photos will keep getting harder until something gives."
}

fn headline(worst: [Cause]) -> Text {
  names = worst.map(cause => "your {cause.name}")
  match names.size {
    0 => "Your eyes, memory and fingers all held up."
    1 => "It was mostly {names[0]}."
    2 => "It was {names[0]} and {names[1]} equally."
    else => "It was all three equally."
  }
}

view Findings(rounds: List<Outcome>) {
  worst = worst_causes(rounds)

  <header>
    <hgroup>
      <h1>{headline(worst)}</h1>
      <p>{advice(worst.first().map(cause => cause))}</p>
    </hgroup>
    <StartButton/>
  </header>
  <Figures rounds={rounds}/>
  <div class="causes">
    for cause in main_causes { <CauseCard cause={cause} rounds={rounds}/> }
  </div>
}

view Figures(rounds: List<Outcome>) {
  totals = totals_of(rounds)

  <dl class="stats">
    <div><dt>"Bibs tagged"</dt><dd>"{totals.tagged} of {totals.bibs}"</dd></div>
    <div><dt>"Points"</dt><dd>"{totals.points} of {totals.possible}"</dd></div>
    <div>
      <dt>"Biggest perfect photo"</dt>
      <dd>
        if totals.biggest_photo is some(digits) { "{digits} digits" } else { "None yet" }
      </dd>
    </div>
    <div><dt>"Covers without a ?"</dt><dd>"{digits_lost(rounds, :cover)}"</dd></div>
    <div>
      <dt>"Digits copied a minute"</dt>
      <dd>
        if copying_pace(rounds) is some(pace) { "{pace}" } else { "Not yet" }
      </dd>
    </div>
  </dl>
}
