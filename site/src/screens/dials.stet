// The drill's settings for this photo, and once it's marked, how they change for the next.
import ../drill
import ../rules/bib { Digit }
import ../rules/level { Level }
import ../rules/wording { reason_for_change }

pub fn seconds_of(level: Level) -> Text {
  "{(F64(level.viewing_time().ms()) / 1000.0).to_fixed(1)} s"
}

fn listed(digits: [Digit]) -> Text {
  if digits.is_empty() { "None" } else { digits.map(digit => "{digit}").join(" ") }
}

pub view Dials() {
  round = drill.round
  is_marked = drill.stage is :marked(_)
  next = if is_marked { drill.past.level } else { round.level }
  next_practice = if is_marked { drill.past.digits_to_practice() } else { round.practice }

  <div class="settings">
    <dl>
      <Dial label="Runners" now="{round.level.crowd()}" next="{next.crowd()}"/>
      <Dial label="Digits each" now="{round.level.bib_length()}" next="{next.bib_length()}"/>
      <Dial label="Viewing time" now={seconds_of(round.level)} next={seconds_of(next)}/>
      <Dial label="Extra practice" now={listed(round.practice)} next={listed(next_practice)}/>
    </dl>
    if drill.stage is :marked(review) {
      <p class="reason muted">{reason_for_change(round.level, next, review.outcome.slips)}</p>
    }
  </div>
}

view Dial(label: Str, now: Str, next: Str) {
  <div class="dial">
    <dt>{label}</dt>
    <dd>
      if next != now { <span class="was">"{now} → "</span> }
      <span class.changed={next != now}>{next}</span>
    </dd>
  </div>
}
