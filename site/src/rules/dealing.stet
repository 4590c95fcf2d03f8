// Makes up the photos, and the numbers to copy.
import random { Rng }
import ./bib { Bib, Digit, Place, answer_to }
import ./level { Level }

// What's wrong with a bib, and at which place. A pouch hides the feet of that digit and the next.
pub type Wear = smooth | crease(Int) | pouch(Int) | cover(Int)

// `look` picks the runner's clothes, face and stride, and `tilt` is the bib's, in degrees.
pub data Runner { number: List<Digit>, wear: Wear = :smooth, tilt: Int = 0, look: Size = 0 }

// The bib as the photo shows it. Both the drawing and the marking are made from this.
pub fn Runner.bib(self) -> Bib {
  claim result.size == @number.size
  claim every at, digit in @number {
    if @wear == :cover(at) { result[at] == :covered } else { result[at].answer() == :digit(digit) }
  }

  List.filled_by(@number.size, at => place_of(@number[at], at, @wear))
}

pub fn bibs_on(runners: [Runner]) -> List<Bib> { runners.map(runner => runner.bib()) }

fn place_of(digit: Digit, at: Int, wear: Wear) -> Place {
  match wear {
    :cover(place) if at == place => :covered
    :crease(place) if at == place => :obscured(digit)
    :pouch(place) if at == place or at - 1 == place => :obscured(digit)
    else => :clear(digit)
  }
}

// What's under a cover makes no difference to the bib, and so none to its marks.
pub proof fn covered_digit_is_unknown(runner: Runner, other_number: List<Digit>) {
  require other_number.size == runner.number.size
  require every at, digit in runner.number {
    other_number[at] == digit or runner.wear == :cover(at)
  }

  claim Runner { ..runner, number: other_number }.bib() == runner.bib()
}

const most_tilt = 16

pub fn deal_photo(edit rng: Rng, level: Level, practice: [Digit]) -> List<Runner> {
  claim is_photo_of(result, level.crowd(), level.bib_length())

  deal_runners(edit rng, level.crowd(), level.bib_length(), practice)
}

pub const photos_in_batch = 12

// Every batch is as hard as the next, so no level or practice digit has a part in it.
pub fn deal_batch(edit rng: Rng) -> List<List<Runner>> {
  claim is_batch(result)

  List.filled_by(photos_in_batch, at => deal_runners(edit rng, 1 + at % 4, 3 + at / 4, []))
}

pub spec fn is_batch(photos: [List<Runner>]) -> Bool {
  crowds = [1, 2, 3, 4, 1, 2, 3, 4, 1, 2, 3, 4]
  lengths = [3, 3, 3, 3, 4, 4, 4, 4, 5, 5, 5, 5]
  photos.size == 12 and every at, photo in photos { is_photo_of(photo, crowds[at], lengths[at]) }
}

// No two bibs read the same, so an entry that's right is right for just one.
spec fn is_photo_of(runners: [Runner], crowd: Int, length: Int) -> Bool {
  runners.size == crowd
    and (every runner in runners { runner.number.size == length })
    and every later in 0..runners.size {
      every earlier in 0..later { read_differently(runners[earlier], runners[later]) }
    }
}

fn deal_runners(edit rng: Rng, crowd: Int, length: Int, practice: [Digit]) -> List<Runner> {
  claim is_photo_of(result, crowd, length)

  var runners = List<Runner>()
  for number in deal_numbers(edit rng, crowd, length, practice) {
    runners.push(Runner {
      number,
      wear: deal_wear(edit rng, number.size),
      tilt: rng.between(-most_tilt, most_tilt),
      look: Size(rng.below(1_000_000)),
    })
  }

  runners
}

spec fn read_differently(one: Runner, other: Runner) -> Bool {
  answer_to(one.bib()) != answer_to(other.bib())
}

// Only one place of a bib is covered, so if that hides the difference at one end, the other shows.
proof fn one_end_shows(one: Runner, other: Runner) {
  about read_differently(one, other)
  claim if one.number.size >= 2 and differ_at_both_ends(one.number, other.number) {
    read_differently(one, other)
  }
}

pub fn deal_copying(edit rng: Rng, practice: [Digit]) -> List<Runner> {
  deal_numbers(edit rng, 4, 5, practice).map(number => Runner { number })
}

fn deal_wear(edit rng: Rng, length: Int) -> Wear {
  match rng.below(4) {
    0 => :crease(rng.below(length))
    1 => :pouch(rng.below(length - 1))
    2 => :cover(rng.below(length))
    else => :smooth
  }
}

// No two numbers begin or end alike, so no two bibs read the same, whatever is covered.
fn deal_numbers(edit rng: Rng, count: Int, length: Int, practice: [Digit]) -> List<List<Digit>> {
  require count >= 0 and length >= 2
  claim result.size == count and are_distinct_numbers(result, length)

  var numbers = List<List<Digit>>()
  for _ in 0..count {
    numbers.push(deal_number(edit rng, length, practice, numbers))
  }

  numbers
}

spec fn are_distinct_numbers(numbers: [List<Digit>], length: Int) -> Bool {
  length >= 2
    and (every number in numbers { number.size == length and number[0] != 0 })
    and every later in 0..numbers.size {
      every earlier in 0..later { differ_at_both_ends(numbers[earlier], numbers[later]) }
    }
}

spec fn differ_at_both_ends(one: [Digit], other: [Digit]) -> Bool {
  one.first() != other.first() and one.last() != other.last()
}

fn deal_number(
  edit rng: Rng,
  length: Int,
  practice: [Digit],
  others: [List<Digit>],
) -> List<Digit> {
  require length >= 2
  claim result.size == length and result[0] != 0
  claim every other in others { differ_at_both_ends(other, result) }

  var firsts: List<Digit> = [0], lasts = List<Digit>()
  for other in others {
    firsts.push(other[0])
    lasts.push(other[other.size - 1])
  }

  var number: List<Digit> = [deal_digit(edit rng, practice, firsts)]
  for _ in 2..length { number.push(deal_digit(edit rng, practice, [])) }
  number.push(deal_digit(edit rng, practice, lasts))
  number
}

fn deal_digit(edit rng: Rng, practice: [Digit], barred: [Digit]) -> Digit {
  claim not barred.has(result)

  pool = pool_of(practice, barred)
  pool[rng.below(pool.size)]
}

// A digit that needs practice is three times as likely as another.
fn pool_of(practice: [Digit], barred: [Digit]) -> List<Digit> {
  claim every digit: Digit {
    result.count(other => other == digit) == chances(digit, practice, barred)
  }

  var pool = List<Digit>()
  for digit in 0..10 {
    invariant every done: Digit {
      pool.count(other => other == done)
        == if done < digit { chances(done, practice, barred) } else { 0 }
    }

    if not barred.has(digit) {
      pool.grow_by(if practice.has(digit) { 3 } else { 1 }, digit)
    }
  }

  pool
}

spec fn chances(digit: Digit, practice: [Digit], barred: [Digit]) -> Int {
  if barred.has(digit) { 0 } else if practice.has(digit) { 3 } else { 1 }
}
