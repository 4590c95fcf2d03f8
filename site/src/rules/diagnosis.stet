// Puts each slip down to the eyes, the memory or the fingers.
import json { Json }
import ./bib { Digit, Place, Symbol }
import ./likeness { Keyboard, look_alike }
import ./lineup { Step }
import ./marking { RoundKind, Verdict }

// `cover` is for a covered digit that didn't get its question mark, which is none of the others.
pub table Cause | label: Str {
  eyes          | "Misseen"
  memory        | "Forgotten"
  fingers       | "Wrong key"
  cover         | "Covered"
}

pub Cause is Json

// What a slip looks like, before anything is made of it.
pub type Pattern =
  | lookalike
  | hard_to_read
  | neighbor
  | misread_or_neighbor
  | unrelated
  | swap
  | left_out
  | missed_bib
  | brushed_key
  | added
  | unmarked_cover

pub Pattern is Json

pub data Slip { step: Step, pattern: Pattern, cause: Cause }
pub Slip is Json

// How many digits this slip spoiled or added.
pub fn Slip.digits(self) -> Int {
  if @step is :swapped(_, _) { 2 } else { 1 }
}

// The digit that was shown and the one that was typed for it, if that's what this slip was.
pub fn Slip.mix_up(self) -> (Digit, Digit)? {
  :typed(place, symbol) = @step else return none
  (try place.answer().to_digit(), try symbol.to_digit())
}

// The slips that her fingers have been seen to make by themselves, in copying rounds.
pub data Habits { hits_neighbors: Bool = false, swaps_keys: Bool = false }

pub data Setting { kind: RoundKind, keyboard: Keyboard, habits: Habits = Habits {} }

pub fn diagnose(verdict: Verdict, setting: Setting) -> List<Slip> {
  // Each step that isn't right is one slip. A number that wasn't copied says nothing of the
  // fingers.
  spec is_skipped = setting.kind == :copying and verdict.entry is none
  claim if is_skipped {
    result.is_empty()
  } else {
    result.map(slip => slip.step) == verdict.steps.filter(step => not step.is_right())
  }

  // Copying measures the fingers alone.
  claim if setting.kind == :copying {
    every slip in result { slip.cause == :fingers }
  }

  if setting.kind == :copying and verdict.entry is none { return [] }
  var slips = List<Slip>()
  for at, step in verdict.steps {
    if step.is_right() { continue }
    pattern = pattern_at(at, verdict, setting.keyboard)
    slips.push(Slip { step, pattern, cause: cause_of(pattern, setting.kind, setting.habits) })
  }

  slips
}

table cause_of(pattern: Pattern, kind: RoundKind, habits: Habits) -> Cause {
  _                           | :copying | _                                   => :fingers
  :neighbor or :brushed_key   | _        | _                                   => :fingers
  :misread_or_neighbor        | _        | Habits { hits_neighbors: true, .. } => :fingers
  :swap                       | _        | Habits { swaps_keys: true, .. }     => :fingers
  :lookalike or :hard_to_read | _        | _                                   => :eyes
  :misread_or_neighbor        | _        | _                                   => :eyes
  :unmarked_cover             | _        | _                                   => :cover
  _                           | _        | _                                   => :memory
}

fn pattern_at(at: Int, verdict: Verdict, keyboard: Keyboard) -> Pattern {
  if verdict.entry is none { return :missed_bib }
  match verdict.steps[at] {
    :typed(:covered, _) | :dropped(:covered) => :unmarked_cover
    :typed(:clear(shown), :digit(typed)) => mix_up_pattern(shown, typed, false, keyboard)
    :typed(:obscured(shown), :digit(typed)) => mix_up_pattern(shown, typed, true, keyboard)
    :typed(:obscured(_), _) | :dropped(:obscured(_)) => :hard_to_read
    :typed(_, _) | :dropped(_) => :left_out
    :swapped(_, _) => :swap
    :extra(symbol) => {
      is_brushed = typed_beside(at, verdict.steps).any(other => are_close(symbol, other, keyboard))
      if is_brushed { :brushed_key } else { :added }
    }
  }
}

fn mix_up_pattern(shown: Digit, typed: Digit, is_obscured: Bool, keyboard: Keyboard) -> Pattern {
  match (keyboard.are_neighbors(shown, typed), look_alike(shown, typed), is_obscured) {
    (true, false, false) => :neighbor
    (true, _, _) => :misread_or_neighbor
    (false, true, _) => :lookalike
    (false, false, true) => :hard_to_read
    (false, false, false) => :unrelated
  }
}

// The symbols that were typed just before and just after this step.
fn typed_beside(at: Int, steps: [Step]) -> List<Symbol> {
  before = steps[..at].flat_map(step => step.symbols())
  after = steps[at + 1..].flat_map(step => step.symbols())
  before.last_items(1).list() + after.first_items(1).list()
}

// A finger can bounce on one key, or catch two that touch.
fn are_close(one: Symbol, other: Symbol, keyboard: Keyboard) -> Bool {
  one == other or (one is :digit(a) and other is :digit(b) and keyboard.are_neighbors(a, b))
}
