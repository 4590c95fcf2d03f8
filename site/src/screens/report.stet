// What the rounds so far say about her eyes, her memory and her fingers, and how her batches went.
import widgets/dialog
import widgets/tabs
import ../drill
import ../rules/batch_log { batches_kept }
import ../rules/diagnosis { Cause }
import ../rules/history { Shift, shift_length, shifts_kept }
import ../rules/outcome { Outcome, digits_lost }
import ../rules/pace { copying_pace }
import ../rules/summary { main_causes, totals_of, worst_causes }
import ../timed
import ./batch_offer { BatchOffer }
import ./batch_table { BatchTable }
import ./cause_card { CauseCard }
import ./shift_chart { ShiftChart }
import ./shift_table { ShiftTable }
import ./start_button { StartButton }
import ./unreadable_notice { UnreadableNotice }

type Span = latest_shift | all_shifts

pub view Report() {
  var span = Span.latest_shift
  live has_batches = not timed.log.scores.is_empty()

  <section class="report" tabindex="-1" autofocus>
    <UnreadableNotice/>
    if drill.past.shifts.last() is some(shift) {
      <tabs.Tabs
        id="span"
        aria-label="Report on"
        items={Span.all}
        selected={@span}
        on.select={@span = value}
      >
        view label(tab) {
          {if tab == :latest_shift { title_of(shift) } else { "All shifts" }}
        }
      </tabs.Tabs>
      <tabs.Panel id="span">
        <div class="report">
          if @span == :latest_shift {
            <Findings rounds={shift.rounds}/>
            <ShiftChart rounds={shift.rounds}/>
          } else {
            <Findings rounds={drill.past.rounds()}/>
            <ShiftTable shifts={drill.past.shifts}/>
          }
        </div>
      </tabs.Panel>
    } else {
      <div class="empty">
        <h1>
          if @has_batches { "No shifts yet" } else { "Nothing to report yet" }
        </h1>
        <p>"Tag a few photos in a shift, and this will show where your digits go."</p>
        <StartButton/>
      </div>
    }
    <BatchOffer/>
    if @has_batches { <BatchTable log={timed.log}/> }
    if @has_batches or not drill.past.shifts.is_empty() { <Footer/> }
  </section>
}

fn title_of(shift: Shift) -> Text {
  if shift.rounds.size == shift_length { return "Shift {shift.number}" }
  "Shift {shift.number} so far"
}

view Footer() {
  <footer>
    <p class="muted">
      "Your latest {shifts_kept} shifts and {batches_kept} batches are kept in this browser, and nowhere else."
    </p>
    <button class="ghost" on.click={await ask_to_start_over()}>"Start over"</button>
  </footer>
}

fn ask_to_start_over() {
  detail = "This erases all your shifts and batches, and puts the photos back to the first level."
  if await dialog.confirm("Start over?", detail: detail, accept: "Erase", is_destructive: true) {
    drill.start_over()
    timed.start_over()
  }
}

table advice(cause: Cause?) -> Str {
  some(:eyes)    => "Look twice at digits that are creased or half hidden. The ones that you mix up will come round more often."
  some(:memory)  => "Try saying each bib to yourself in pairs, as in “forty-eight, twenty-one”, and type the last one you read first."
  some(:fingers) => "Once the photo has gone there's no hurry, so read each entry back before you press Enter."
  some(:cover)   => "Type a question mark for each covered digit. A guess earns nothing, and keeps the photos from getting harder."
  else           => "The photos will keep getting harder until something gives."
}

fn headline(worst: [Cause], rounds: [Outcome]) -> Text {
  names = worst.map(cause => "your {cause.name}")
  match names.size {
    0 if digits_lost(rounds, :fingers) > 0 => "Your fingers slipped, but only in copying."
    0 => "Your eyes, memory and fingers all held up."
    1 => "It was mainly {names[0]}."
    2 => "It was {names[0]} and {names[1]} equally."
    else => "It was all three equally."
  }
}

view Findings(rounds: List<Outcome>) {
  worst = worst_causes(rounds)

  // If there's no worst cause, she may still have slipped in copying, or at a cover.
  to_work_on = (worst + [:fingers, :cover]).first_where(cause => digits_lost(rounds, cause) > 0)

  <header>
    <hgroup>
      <h1>{headline(worst, rounds)}</h1>
      <p>{advice(to_work_on)}</p>
    </hgroup>
    <StartButton/>
  </header>
  <Figures rounds={rounds}/>
  <div class="causes">
    for cause in main_causes { <CauseCard cause={cause} rounds={rounds}/> }
  </div>
}

view Figures(rounds: List<Outcome>) {
  totals = totals_of(rounds)

  <dl class="stats">
    <div><dt>"Bibs tagged"</dt><dd>"{totals.tagged} of {totals.bibs}"</dd></div>
    <div><dt>"Points"</dt><dd>"{totals.points} of {totals.possible}"</dd></div>
    <div>
      <dt>"Biggest perfect photo"</dt>
      <dd>
        if totals.biggest_photo is some(digits) { "{digits} digits" } else { "None yet" }
      </dd>
    </div>
    <div><dt>"Unmarked covers"</dt><dd>"{digits_lost(rounds, :cover)}"</dd></div>
    <div>
      <dt>"Digits copied a minute"</dt>
      <dd>
        if copying_pace(rounds) is some(pace) { "{pace}" } else { "Not yet" }
      </dd>
    </div>
  </dl>
}
