// What's kept of each round, and the figures that are worked out from several.
import json { Json }
import ./bib { Digit }
import ./diagnosis { Cause, Habits, Pattern, Setting, Slip, diagnose }
import ./keyboards { Keyboard }
import ./level { Level }
import ./marking { Marks }
import ./round_kind { RoundKind }

pub data Outcome {
  kind: RoundKind,
  level: Level,
  keyboard: Keyboard,
  bibs: u8,
  tagged: u8,
  points: u8,
  possible: u8,
  // The places of the bibs that got an entry, which are all that she had a chance to mistype.
  keyed: u8,
  slips: List<Slip>,
  // How long a copying round took. Photos aren't timed, and nor were an older version's rounds.
  microseconds: Size? = none,
  // Only those older rounds have this, and nothing reads it. If a save dropped it, storage would
  // keep a copy of the old history, which "Start over" doesn't erase.
  key_gap_ms: u16? = none,
}

pub Outcome is Json

pub fn Outcome.new(
  marks: Marks,
  setting: Setting,
  level: Level,
  microseconds: Size? = none,
) -> Outcome {
  // What's kept is what was marked.
  claim result.kind == setting.kind and result.keyboard == setting.keyboard
  claim result.bibs == marks.verdicts.size
    and result.tagged == marks.verdicts.count(verdict => verdict.is_tagged())
  claim result.level == level and result.possible == marks.verdicts.sum(verdict => verdict.bib.size)
  claim result.points == marks.verdicts.sum(verdict => verdict.points())
  claim result.slips == marks.verdicts.flat_map(verdict => diagnose(verdict, setting))

  verdicts = marks.verdicts
  Outcome {
    kind: setting.kind,
    level,
    keyboard: setting.keyboard,
    bibs: u8(verdicts.size),
    tagged: u8(verdicts.count(verdict => verdict.is_tagged())),
    points: u8(verdicts.sum(verdict => verdict.points())),
    possible: u8(verdicts.sum(verdict => verdict.bib.size)),
    keyed: u8(verdicts.sum(verdict => if verdict.entry is none { 0 } else { verdict.bib.size })),
    slips: verdicts.flat_map(verdict => diagnose(verdict, setting)),
    microseconds,
  }
}

pub fn of_kind(rounds: [Outcome], kind: RoundKind) -> List<Outcome> {
  rounds.filter(round => round.kind == kind)
}

pub fn slips_in(rounds: [Outcome]) -> List<Slip> { rounds.flat_map(round => round.slips) }

pub fn digits_lost(rounds: [Outcome], cause: Cause) -> Int {
  slips_in(rounds).sum(slip => if slip.cause == cause { slip.digits() } else { 0 })
}

pub fn digits_keyed(rounds: [Outcome]) -> Int { rounds.sum(round => Int(round.keyed)) }

pub fn habits_in(rounds: [Outcome]) -> Habits {
  claim result.hits_neighbors == is_habit(rounds, [:neighbor, :misread_or_neighbor])
  claim result.swaps_keys == is_habit(rounds, [:swap])

  Habits {
    hits_neighbors: copying_explains(rounds, [:neighbor, :misread_or_neighbor]),
    swaps_keys: copying_explains(rounds, [:swap]),
  }
}

// If she makes a slip at least half as often in copying as in photos, then her fingers alone
// account for most of those in photos.
fn copying_explains(rounds: [Outcome], patterns: [Pattern]) -> Bool {
  claim result == is_habit(rounds, patterns)

  // No number of slips in photos is taken for a habit of the fingers, unless copying has shown it.
  claim if result {
    any round in rounds {
      round.kind == :copying and any slip in round.slips { patterns.has(slip.pattern) }
    }
  }

  (copies, photos) = (of_kind(rounds, :copying), of_kind(rounds, :photo))
  in_copies = slips_in(copies).count(slip => patterns.has(slip.pattern))
  in_photos = slips_in(photos).count(slip => patterns.has(slip.pattern))
  prove in_copies == times_made(rounds, :copying, patterns)
  prove in_photos == times_made(rounds, :photo, patterns)
  prove digits_keyed(copies) == chances_to_slip(rounds, :copying)
  prove digits_keyed(photos) == chances_to_slip(rounds, :photo)
  in_copies > 0 and 2 * in_copies * digits_keyed(photos) >= in_photos * digits_keyed(copies)
}

// She has made such a slip in copying, and at least half as often for each digit as in photos.
spec fn is_habit(rounds: [Outcome], patterns: [Pattern]) -> Bool {
  (in_copying, in_photos) =
    (times_made(rounds, :copying, patterns), times_made(rounds, :photo, patterns))
  in_copying > 0
    and 2 * in_copying * chances_to_slip(rounds, :photo)
      >= in_photos * chances_to_slip(rounds, :copying)
}

spec fn times_made(rounds: [Outcome], kind: RoundKind, patterns: [Pattern]) -> Int {
  rounds
    .filter(round => round.kind == kind)
    .flat_map(round => round.slips)
    .count(slip => patterns.has(slip.pattern))
}

spec fn chances_to_slip(rounds: [Outcome], kind: RoundKind) -> Int {
  rounds.filter(round => round.kind == kind).sum(round => Int(round.keyed))
}

// How often each of the ten digits was on either side of a misreading or a wrong key.
pub fn trouble_by_digit(rounds: [Outcome]) -> [Int; 10] {
  var counts = [0; 10]
  for slip in slips_in(rounds) {
    if slip.cause != :memory and slip.step.mix_up() is some((shown, typed)) {
      counts[shown] += 1
      counts[typed] += 1
    }
  }

  counts
}

// The digits that need practice most, which are at most four, in counting order.
pub fn weak_digits(rounds: [Outcome]) -> List<Digit> {
  claim result.size <= 4
  claim every digit in result { trouble_by_digit(rounds)[digit] > 0 }

  // A digit that gave trouble is passed over only for four that gave at least as much.
  claim every passed_over: Digit {
    if trouble_by_digit(rounds)[passed_over] > 0 and not result.has(passed_over) {
      result.size == 4 and every digit in result {
        trouble_by_digit(rounds)[digit] >= trouble_by_digit(rounds)[passed_over]
      }
    }
  }

  trouble = trouble_by_digit(rounds)
  var digits = List<Digit>()
  for digit in 0..10 {
    invariant every done: Digit {
      if done < digit and trouble[done] > 0 { digits.has(done) }
    }

    if trouble[digit] > 0 { digits.push(digit) }
  }

  digits.sorted_by(digit => -trouble[digit]).first_items(4).sorted()
}
