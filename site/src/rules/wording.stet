// Lays out and explains a verdict for the tagger.
import ./bib { answer_to, spell }
import ./diagnosis { Cause, Setting, Slip, diagnose }
import ./level { Level }
import ./lineup { is_shifted_hand }
import ./marking { Verdict }
import ./round_kind { RoundKind }

// One step of a lineup, with what the bib had above what she typed. Either may be empty.
pub data Column { shown: Text, typed: Text, is_right: Bool, cause: Cause? }

pub fn columns(verdict: Verdict, setting: Setting) -> List<Column> {
  slips = diagnose(verdict, setting)
  var laid_out = List<Column>(), slips_used = 0
  for step in verdict.steps {
    is_right = step.is_right()
    cause = if is_right { none } else { slips.get(slips_used)?.cause }
    if not is_right { slips_used += 1 }
    laid_out.push(Column {
      shown: spell(answer_to(step.places())),
      typed: spell(step.symbols()),
      is_right,
      cause,
    })
  }

  laid_out
}

pub data Remark { cause: Cause, sentence: Text }

// A missed bib or a shifted hand gets one remark, and not one for each digit.
pub fn remarks(verdict: Verdict, setting: Setting) -> List<Remark> {
  if is_shifted_hand(verdict.steps, setting.keyboard) {
    return [Remark { cause: :fingers, sentence: "Your hand was one key along." }]
  }

  slips = diagnose(verdict, setting)
  slips.first_items(if verdict.entry is none { 1 } else { slips.size })
    .map(slip => Remark { cause: slip.cause, sentence: explain(slip, setting.kind) })
}

fn explain(slip: Slip, kind: RoundKind) -> Text {
  shown = spell(answer_to(slip.step.places()))
  typed = spell(slip.step.symbols())
  is_fingers = slip.cause == :fingers
  is_habit = is_fingers and kind == :photo
  match slip.pattern {
    :lookalike | :unrelated if is_fingers => "You typed {typed} for {shown}."
    :lookalike => "{shown} looks like {typed}."
    :unrelated => "{typed} is nothing like {shown}, in shape or on the keys."
    :hard_to_read => "The {shown} was creased or partly hidden, but could be read."
    :misread_or_neighbor if is_habit =>
      "{typed} is next to {shown}, and you slip like that when copying."
    :neighbor | :misread_or_neighbor if is_fingers => "{typed} is the key next to {shown}."
    :neighbor | :misread_or_neighbor =>
      "{shown} can pass for {typed}. Their keys touch too, but copying hasn't shown that habit."
    :swap if is_habit => "{shown} became {typed}, and you swap keys when copying."
    :swap => "{shown} became {typed}: the order was swapped."
    :traded_places => "The {shown} changed places with the {typed}."
    :left_out => "The {shown} was left out."
    :missed_bib => "No entry came close to this bib."
    :brushed_key => "A finger bounced or caught an extra {typed}."
    :added => "There was no {typed} there."
    :unmarked_cover if typed.is_empty() => "It still needed a question mark."
    :unmarked_cover => "It needed a question mark. A guess earns nothing, even a lucky one."
  }
}

// Says how the next photo will differ from this one, and why.
pub fn reason_for_change(before: Level, after: Level, slips: [Slip]) -> Text {
  var changes = List<Text>()
  if after.load() > before.load() { changes.push("more digits to hold") }
  if after.load() < before.load() { changes.push("fewer digits to hold") }
  if after.glance > before.glance { changes.push("more time for each digit") }
  if after.glance < before.glance { changes.push("less time for each digit") }
  if changes.is_empty() { return "The next photo is just as hard." }
  is_from_this_photo = after == before.after(slips)
  why = if is_from_this_photo { how_it_went(slips) } else { "Another tab has changed the level" }
  "{why}, so the next photo has {changes.join(" and ")}."
}

fn how_it_went(slips: [Slip]) -> Str {
  if slips.any(slip => slip.pattern == :missed_bib) { return "A whole bib got away" }
  match (slips.any(slip => slip.cause == :eyes), slips.any(slip => slip.cause == :memory)) {
    (true, true) => "Your eyes and your memory both slipped"
    (true, false) => "Your eyes slipped"
    (false, true) => "Your memory slipped"
    (false, false) => if slips.is_empty() { "That was clean" } else { "Only your fingers slipped" }
  }
}
