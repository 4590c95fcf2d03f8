// The figures of a report, for any run of rounds.
import ./bib { Digit }
import ./diagnosis { Cause, Slip }
import ./keyboards { Keyboard }
import ./lookalikes { look_alike }
import ./outcome { Outcome, digits_lost, of_kind, slips_in }

pub const main_causes: List<Cause> = [:eyes, :memory, :fingers]

// The causes that lost the most digits in photos. There are several in a tie, and none if none lost
// any.
pub fn worst_causes(rounds: [Outcome]) -> List<Cause> {
  photos = of_kind(rounds, :photo)
  most = main_causes.map(cause => digits_lost(photos, cause)).max()
  main_causes.filter(cause => digits_lost(photos, cause) == most and most != 0)
}

pub data Finding { key topic: Text, digits: Int }

// Splits the digits that a cause lost in photos by the kind of slip, with the commonest first.
pub fn findings(rounds: [Outcome], cause: Cause) -> List<Finding> {
  var digits = Map<Text, Int>()
  for slip in slips_in(of_kind(rounds, :photo)) {
    if slip.cause == cause { digits.get_or_insert(topic_of(slip), 0) += slip.digits() }
  }

  digits
    .map((topic, count) => Finding { topic, digits: count })
    .sorted_by(finding => (-finding.digits, finding.topic[..]))
}

fn topic_of(slip: Slip) -> Str {
  is_lookalike = slip.step.mix_up() is some((shown, typed)) and look_alike(shown, typed)
  match slip.pattern {
    :neighbor | :misread_or_neighbor if slip.cause == :fingers => "Neighboring keys"
    :swap | :traded_places => "Swapped order"
    _ if is_lookalike => "Lookalike digits"
    :lookalike | :hard_to_read | :neighbor | :misread_or_neighbor => "Creased or partly hidden"
    :left_out => "Left out"
    :missed_bib => "In bibs that got away"
    :unrelated | :added => "Made up"
    :brushed_key => "Extra keys"
    :unmarked_cover => "No question mark"
  }
}

pub data MixUp { shown: Digit, typed: Digit, times: Int }

// Which digits this cause turned into which, with the commonest first.
pub fn mix_ups(rounds: [Outcome], cause: Cause) -> List<MixUp> {
  var times = Map<(Digit, Digit), Int>()
  for slip in slips_in(rounds) {
    if slip.cause == cause and slip.step.mix_up() is some(pair) {
      times.get_or_insert(pair, 0) += 1
    }
  }

  times
    .map((pair, count) => MixUp { shown: pair.0, typed: pair.1, times: count })
    .sorted_by(mix_up => (-mix_up.times, mix_up.shown, mix_up.typed))
}

// A round in which no bib got an entry may have had no keys at all, so it's the last resort.
pub fn latest_keyboard(rounds: [Outcome]) -> Keyboard? {
  rounds.last_where(round => round.keyed > 0)?.keyboard else rounds.last()?.keyboard
}

// The slips from one key to its neighbor that she made on this keyboard, in any kind of round.
pub fn wrong_keys(rounds: [Outcome], keyboard: Keyboard) -> List<MixUp> {
  mix_ups(rounds.filter(round => round.keyboard == keyboard), :fingers)
    .filter(mix_up => keyboard.are_neighbors(mix_up.shown, mix_up.typed))
}

// The keys that she hit over and above the digits that were shown.
pub fn extra_keys(rounds: [Outcome]) -> Int {
  slips_in(rounds).count(slip => slip.step is :extra(_))
}

pub data Totals {
  bibs: Int,
  tagged: Int,
  points: Int,
  possible: Int,
  // The most digits in a photo whose every bib she tagged.
  biggest_photo: Int?,
}

pub fn totals_of(rounds: [Outcome]) -> Totals {
  photos = of_kind(rounds, :photo)
  Totals {
    bibs: photos.sum(photo => Int(photo.bibs)),
    tagged: photos.sum(photo => Int(photo.tagged)),
    points: photos.sum(photo => Int(photo.points)),
    possible: photos.sum(photo => Int(photo.possible)),
    biggest_photo: photos
      .filter(photo => photo.tagged == photo.bibs)
      .map(photo => Int(photo.possible))
      .max(),
  }
}

// What became of each digit of a round: none for one that earned its point, or else why it didn't.
pub fn fates(round: Outcome) -> List<Cause?> {
  var all = List<Cause?>()
  all.grow_by(round.points, none)
  for slip in round.slips.sorted_by(slip => Int(slip.cause)) {
    all.grow_by(slip.step.places().size, slip.cause)
  }

  all
}
