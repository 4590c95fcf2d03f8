// Puts each slip down to the eyes, the memory or the fingers.
import json { Json }
import ./bib { Bib, Digit, Entry, Place, Symbol }
import ./keyboards { Keyboard }
import ./lineup { Step, is_shifted_hand }
import ./lookalikes { look_alike }
import ./marking { Verdict, is_matched_as_shifted, mark }
import ./round_kind { RoundKind }

// `cover` is for a covered digit that didn't get its question mark, which is none of the others.
pub table Cause | label: Str {
  eyes          | "Misseen"
  memory        | "Forgotten"
  fingers       | "Wrong key"
  cover         | "Covered"
}

pub Cause is Json

// What a slip looks like, before anything is made of it.
pub type Pattern =
  | lookalike
  | hard_to_read
  | neighbor
  | misread_or_neighbor
  | unrelated
  | swap
  | traded_places
  | left_out
  | missed_bib
  | brushed_key
  | added
  | unmarked_cover

pub Pattern is Json

pub data Slip { step: Step, pattern: Pattern, cause: Cause }
pub Slip is Json

// How many digits this slip spoiled or added.
pub fn Slip.digits(self) -> Int {
  if @step is :swapped(_, _) { 2 } else { 1 }
}

// The slips that her fingers have been seen to make by themselves, in copying rounds.
pub data Habits { hits_neighbors: Bool = false, swaps_keys: Bool = false }

pub data Setting { kind: RoundKind, keyboard: Keyboard, habits: Habits = Habits {} }

pub fn diagnose(verdict: Verdict, setting: Setting) -> List<Slip> {
  // Each step that isn't right is one slip. A number that wasn't copied says nothing of the
  // fingers.
  spec is_skipped = setting.kind == :copying and verdict.entry is none
  claim if is_skipped {
    result.is_empty()
  } else {
    result.map(slip => slip.step) == verdict.steps.filter(step => not step.is_right())
  }

  // Copying measures the fingers alone.
  claim if setting.kind == :copying {
    every slip in result { slip.cause == :fingers }
  }

  // In a photo, each slip gets the cause that README.md's table gives it.
  claim if setting.kind == :photo {
    result.map(slip => slip.cause) == due_causes(verdict, setting, verdict.steps.size)
  }

  claim if setting.kind == :photo and verdict.entry is not none {
    every slip in result { is_fair(slip, verdict, setting) }
  }

  // The level and her habits go by these patterns.
  claim every slip in result { has_true_pattern(slip, verdict, setting.keyboard) }
  claim if is_shifted_hand(verdict.steps, setting.keyboard) and verdict.entry is not none {
    every slip in result { slip.cause == :fingers and slip.pattern == :neighbor }
  }

  if setting.kind == :copying and verdict.entry is none { return [] }
  var slips = List<Slip>()
  for at, step in verdict.steps {
    if step.is_right() { continue }
    pattern = pattern_at(at, verdict, setting)

    // This keeps the proof of the causes quick.
    prove cause_of(pattern, :photo, setting.habits) == due_cause(verdict, at, setting)
    slips.push(Slip { step, pattern, cause: cause_of(pattern, setting.kind, setting.habits) })
  }

  slips
}

// An entry that's matched as a shifted hand is never blamed on her eyes or her memory. Each of its
// digits is a neighboring key, whatever the kind of round, the wear, the lookalikes or her habits.
pub proof fn shifted_hand_is_the_fingers(bibs: [Bib], entries: [Entry], setting: Setting) {
  claim if mark(bibs, entries, setting.kind, setting.keyboard) returns marks {
    every verdict in marks.verdicts {
      if is_matched_as_shifted(verdict, marks.entries, setting.keyboard) {
        every slip in diagnose(verdict, setting) {
          slip.cause == :fingers and slip.pattern == :neighbor
        }
      }
    }
  }
}

// The causes of the slips among a photo's first `count` steps.
spec fn due_causes(verdict: Verdict, setting: Setting, count: Int) -> [Cause] {
  range_list(0, count)
    .filter(at => not verdict.steps[at].is_right())
    .map(at => due_cause(verdict, at, setting))
}

// This is README.md's table. It's kept apart from the patterns, so that it can check them.
spec fn due_cause(verdict: Verdict, at: Int, setting: Setting) -> Cause {
  if verdict.entry is none or verdict.steps[at].has_traded_places(verdict.steps) { return :memory }
  if is_shifted_hand(verdict.steps, setting.keyboard) { return :fingers }
  match verdict.steps[at] {
    :typed(:covered, _) | :dropped(:covered) => :cover
    :typed(:clear(shown), :digit(typed)) =>
      wrong_digit_cause(shown, typed, look_alike(shown, typed), setting)
    :typed(:obscured(shown), :digit(typed)) => wrong_digit_cause(shown, typed, true, setting)
    :typed(:obscured(_), :question_mark) | :dropped(:obscured(_)) => :eyes
    :typed(:clear(_), :question_mark) | :dropped(:clear(_)) => :memory
    :swapped(_, _) => if setting.habits.swaps_keys { :fingers } else { :memory }
    :extra(key) => {
      before = verdict.steps[..at].flat_map(step => step.symbols())
      after = verdict.steps[at + 1..].flat_map(step => step.symbols())
      is_brushed = (before.last() is some(other) and is_at_or_beside(key, other, setting.keyboard))
        or (after.first() is some(other) and is_at_or_beside(key, other, setting.keyboard))
      if is_brushed { :fingers } else { :memory }
    }
  }
}

spec fn wrong_digit_cause(
  shown: Digit,
  typed: Digit,
  could_be_misread: Bool,
  setting: Setting,
) -> Cause {
  match (could_be_misread, setting.keyboard.are_neighbors(shown, typed)) {
    (true, true) => if setting.habits.hits_neighbors { :fingers } else { :eyes }
    (true, false) => :eyes
    (false, true) => :fingers
    (false, false) => :memory
  }
}

spec fn is_at_or_beside(key: Symbol, other: Symbol, keyboard: Keyboard) -> Bool {
  match (key, other) {
    (:digit(a), :digit(b)) => a == b or keyboard.are_neighbors(a, b)
    else => key == other
  }
}

// The wrong cause would send her to practice the wrong thing.
spec fn is_fair(slip: Slip, verdict: Verdict, setting: Setting) -> Bool {
  if slip.step.has_traded_places(verdict.steps) { return slip.cause == :memory }
  is_cover = slip.step is :typed(:covered, _) | :dropped(:covered)
  is_doubtful = slip.step is :typed(:obscured(_), _) | :dropped(:obscured(_))
    or (slip.step is :typed(:clear(shown), :digit(typed)) and look_alike(shown, typed))
  is_next_key = hits_next_key(slip, setting.keyboard)

  match slip.cause {
    :cover => is_cover
    // Her eyes aren't blamed for a plain digit, nor her memory where there's another reason.
    :eyes => is_doubtful
    :memory => not is_cover and not is_doubtful and not is_next_key
    // This makes the next photo harder, so it takes a key or a hand that's to blame, or a habit.
    :fingers => slip.step is :extra(_)
      or (is_next_key and (not is_doubtful or setting.habits.hits_neighbors))
      or (is_next_key and is_shifted_hand(verdict.steps, setting.keyboard))
      or (slip.step is :swapped(_, _) and setting.habits.swaps_keys)
  }
}

spec fn has_true_pattern(slip: Slip, verdict: Verdict, keyboard: Keyboard) -> Bool {
  if verdict.entry is none { return slip.pattern == :missed_bib }
  if slip.step.has_traded_places(verdict.steps) { return slip.pattern == :traded_places }
  slip.pattern != :missed_bib
    and (slip.pattern == :swap) == (slip.step is :swapped(_, _))
    and (slip.pattern is :neighbor | :misread_or_neighbor) == hits_next_key(slip, keyboard)
}

spec fn hits_next_key(slip: Slip, keyboard: Keyboard) -> Bool {
  slip.step is :typed(:clear(shown) | :obscured(shown), :digit(typed))
    and keyboard.are_neighbors(shown, typed)
}

table cause_of(pattern: Pattern, kind: RoundKind, habits: Habits) -> Cause {
  _                           | :copying | _                                   => :fingers
  :neighbor or :brushed_key   | _        | _                                   => :fingers
  :misread_or_neighbor        | _        | Habits { hits_neighbors: true, .. } => :fingers
  :swap                       | _        | Habits { swaps_keys: true, .. }     => :fingers
  :lookalike or :hard_to_read | _        | _                                   => :eyes
  :misread_or_neighbor        | _        | _                                   => :eyes
  :unmarked_cover             | _        | _                                   => :cover
  _                           | _        | _                                   => :memory
}

fn pattern_at(at: Int, verdict: Verdict, setting: Setting) -> Pattern {
  keyboard = setting.keyboard
  if verdict.entry is none { return :missed_bib }
  if is_shifted_hand(verdict.steps, keyboard) { return :neighbor }
  if verdict.steps[at].has_traded_places(verdict.steps) { return :traded_places }
  match verdict.steps[at] {
    :typed(:covered, _) | :dropped(:covered) => :unmarked_cover
    :typed(:clear(shown), :digit(typed)) => mix_up_pattern(shown, typed, false, keyboard)
    :typed(:obscured(shown), :digit(typed)) => mix_up_pattern(shown, typed, true, keyboard)
    :typed(:obscured(_), _) | :dropped(:obscured(_)) => :hard_to_read
    :typed(_, _) | :dropped(_) => :left_out
    :swapped(_, _) => :swap
    :extra(symbol) => {
      is_brushed = typed_beside(at, verdict.steps).any(other => are_close(symbol, other, keyboard))
      if is_brushed { :brushed_key } else { :added }
    }
  }
}

fn mix_up_pattern(shown: Digit, typed: Digit, is_obscured: Bool, keyboard: Keyboard) -> Pattern {
  match (keyboard.are_neighbors(shown, typed), look_alike(shown, typed), is_obscured) {
    (true, false, false) => :neighbor
    (true, _, _) => :misread_or_neighbor
    (false, true, _) => :lookalike
    (false, false, true) => :hard_to_read
    (false, false, false) => :unrelated
  }
}

// The symbols that were typed just before and just after this step.
fn typed_beside(at: Int, steps: [Step]) -> List<Symbol> {
  before = steps[..at].flat_map(step => step.symbols())
  after = steps[at + 1..].flat_map(step => step.symbols())
  before.last_items(1).list() + after.first_items(1).list()
}

// A finger can bounce on one key, or catch two that touch.
fn are_close(one: Symbol, other: Symbol, keyboard: Keyboard) -> Bool {
  one == other or (one is :digit(a) and other is :digit(b) and keyboard.are_neighbors(a, b))
}
