// Makes up the photos, and the numbers to copy.
import random { Rng }
import ./bib { Bib, Digit, Place }
import ./level { Level }

// What's wrong with a bib, and at which place. A pouch hides the feet of that digit and the next.
pub type Wear = smooth | crease(Int) | pouch(Int) | cover(Int)

// `look` picks the runner's clothes, face and stride, and `tilt` is the bib's, in degrees.
pub data Runner { number: List<Digit>, wear: Wear = :smooth, tilt: Int = 0, look: Size = 0 }

// The bib as the photo shows it. Both the drawing and the marking are made from this.
pub fn Runner.bib(self) -> Bib {
  claim result.size == @number.size
  claim every at, digit in @number {
    if @wear == :cover(at) { result[at] == :covered } else { result[at].answer() == :digit(digit) }
  }

  List.filled_by(@number.size, at => place_of(@number[at], at, @wear))
}

fn place_of(digit: Digit, at: Int, wear: Wear) -> Place {
  match wear {
    :cover(place) if at == place => :covered
    :crease(place) if at == place => :obscured(digit)
    :pouch(place) if at == place or at - 1 == place => :obscured(digit)
    else => :clear(digit)
  }
}

// What's under a cover makes no difference to the bib, and so none to its marks.
pub proof fn covered_digit_is_unknown(runner: Runner, other_number: List<Digit>) {
  require other_number.size == runner.number.size
  require every at, digit in runner.number {
    other_number[at] == digit or runner.wear == :cover(at)
  }

  claim Runner { ..runner, number: other_number }.bib() == runner.bib()
}

const most_tilt = 16

pub fn deal_photo(edit rng: Rng, level: Level, practice: [Digit]) -> List<Runner> {
  deal_numbers(edit rng, level.crowd(), level.bib_length(), practice).map(number => Runner {
    number,
    wear: deal_wear(edit rng, number.size),
    tilt: rng.between(-most_tilt, most_tilt),
    look: Size(rng.below(1_000_000)),
  })
}

pub fn deal_copying(edit rng: Rng, practice: [Digit]) -> List<Runner> {
  deal_numbers(edit rng, 4, 5, practice).map(number => Runner { number })
}

fn deal_wear(edit rng: Rng, length: Int) -> Wear {
  match rng.below(4) {
    0 => :crease(rng.below(length))
    1 => :pouch(rng.below(length - 1))
    2 => :cover(rng.below(length))
    else => :smooth
  }
}

// No two numbers begin or end alike, so no two bibs read the same, whatever is covered.
fn deal_numbers(edit rng: Rng, count: Int, length: Int, practice: [Digit]) -> List<List<Digit>> {
  var numbers = List<List<Digit>>()
  for _ in 0..count {
    var firsts: List<Digit> = [0], lasts = List<Digit>()
    for other in numbers {
      firsts.push(other[0])
      lasts.push(other[length - 1])
    }

    var number: List<Digit> = [deal_digit(edit rng, practice, firsts)]
    for _ in 2..length { number.push(deal_digit(edit rng, practice, [])) }
    number.push(deal_digit(edit rng, practice, lasts))
    numbers.push(number)
  }

  numbers
}

// A digit that needs practice is three times as likely as another.
fn deal_digit(edit rng: Rng, practice: [Digit], barred: [Digit]) -> Digit {
  var pool = List<Digit>()
  for digit in 0..=9 {
    if not barred.has(digit) {
      pool.grow_by(if practice.has(digit) { 3 } else { 1 }, digit)
    }
  }

  pool[rng.below(pool.size)]
}
