// The report on one cause: how many digits it lost, and how.
import ../pictures/key_map { KeyMap }
import ../rules/diagnosis { Cause }
import ../rules/outcome { Outcome, digits_keyed, digits_lost, of_kind }
import ../rules/summary { extra_keys, findings, latest_keyboard, mix_ups, wrong_keys }
import ./lineup_card { CauseIcon }

table lost_as(cause: Cause) -> Str {
  :eyes    => "misseen"
  :memory  => "forgotten"
  :fingers => "mistyped"
  :cover   => "unmarked"
}

pub view CauseCard(cause: Cause, rounds: List<Outcome>) {
  lost = digits_lost(of_kind(rounds, :photo), cause)

  <article class="cause-card panel cause-{cause.name}">
    <h2><CauseIcon cause={cause}/>"Your {cause.name}"</h2>
    <p class="lost">
      <strong>"{lost}"</strong>
      " {if lost == 1 { "digit" } else { "digits" }} {lost_as(cause)} in photos"
    </p>
    <ul class="findings">
      for finding in findings(rounds, cause) {
        <li>
          <span>"{finding.topic} "</span>
          <b>"{finding.digits}"</b>
          <span class="share" style.width="{100 * finding.digits / lost}%"></span>
        </li>
      }
    </ul>
    if cause == :eyes { <Misreadings rounds={rounds}/> }
    if cause == :fingers { <Fingerwork rounds={rounds}/> }
  </article>
}

view Misreadings(rounds: List<Outcome>) {
  <ul class="mix-ups">
    for mix_up in mix_ups(rounds, :eyes).first_items(6) key (mix_up.shown, mix_up.typed) {
      <li>
        <b>"{mix_up.shown}"</b>" read as "<b>"{mix_up.typed}"</b>
        if mix_up.times > 1 { " ×{mix_up.times}" }
      </li>
    }
  </ul>
}

fn how_copying_went(copies: [Outcome]) -> Text {
  extras = extra_keys(copies)
  mistyped = digits_lost(copies, :fingers) - extras
  ending = if extras == 0 { "" } else { ", and hit {extras.with_noun("extra key", "extra keys")}" }
  "In plain copying, you mistyped {mistyped} of {digits_keyed(copies)} digits{ending}."
}

view Fingerwork(rounds: List<Outcome>) {
  keyboard = latest_keyboard(rounds) else return
  copies = of_kind(rounds, :copying)
  slips = wrong_keys(rounds, keyboard)

  <div class="fingerwork">
    <KeyMap keyboard={keyboard} wrong_keys={slips}/>
    <div class="notes muted">
      if not slips.is_empty() {
        <p>"Arrows point to the keys you hit, in photos or copying."</p>
      }
      if copies.is_empty() {
        <p>"A copying round will measure your fingers alone."</p>
      } else {
        <p>{how_copying_went(copies)}</p>
      }
    </div>
  </div>
}
