import ./marking { mark }
import ./notation { bib_of }

fn worn(wear: Wear) -> Bib { Runner { number: [4, 8, 2, 1], wear }.bib() }

expect worn(:smooth) == bib_of("4821")
expect worn(:crease(1)) == bib_of("4~821")
expect worn(:pouch(2)) == bib_of("48~2~1")
expect worn(:cover(0)) == bib_of("?821")

test "a photo fits its level, and can be tagged in full" (
  seed: u32,
  level: Level,
  practice: List<Digit>,
) {
  var rng = random.new(seed)
  runners = deal_photo(edit rng, level, practice)
  expect runners.size == level.crowd()
  expect runners.all(runner => runner.number.size == level.bib_length() and runner.number[0] != 0)

  bibs = runners.map(runner => runner.bib())
  answers = bibs.map(bib => answer_to(bib))
  expect Set.of(answers).size == runners.size
  expect mark(bibs, answers.reversed(), :photo, :top_row).verdicts
    .all(verdict => verdict.is_tagged())
}

test "numbers to copy are plain" (seed: u32) {
  var rng = random.new(seed)
  numbers = deal_copying(edit rng, [])
  expect numbers.size == 4
  expect numbers.all(runner => runner.bib().count(place => place is :clear(_)) == 5)
}

test "digits that need practice come up far more often" {
  var rng = random.new(1), counts = [0; 10]
  for _ in 0..500 {
    for digit in deal_photo(edit rng, Level {}, [3, 8]).flat_map(runner => runner.number) {
      counts[digit] += 1
    }
  }

  for other in [0, 1, 2, 4, 5, 6, 7, 9] { expect 0 < 2 * counts[other] < min(counts[3], counts[8]) }
}

test "a digit that needs practice comes up three times as often, in photos and in copying" {
  is_photo = each(true, false)
  var rng = random.new(1), counts = [0; 10]
  for _ in 0..2000 {
    runners = if is_photo {
      deal_photo(edit rng, Level { rung: 9 }, [3, 8])
    } else {
      deal_copying(edit rng, [3, 8])
    }

    // The ends are left out, since some digits are barred there.
    for digit in runners.flat_map(runner => runner.number[1..4].list()) { counts[digit] += 1 }
  }

  // Each of the 14 chances in the pool should get a 14th of these 24,000 digits.
  expect counts.map(count => (count * 14 + 12_000) / 24_000) == [1, 1, 1, 3, 1, 1, 1, 1, 3, 1]
}

fn many_runners() -> List<Runner> {
  var rng = random.new(1), runners = List<Runner>()
  for _ in 0..500 { runners.extend(deal_photo(edit rng, Level {}, [])) }
  runners
}

test "bibs are tilted both ways, by up to 16 degrees" {
  expect Set.of(many_runners().map(runner => runner.tilt))
    == Set.of(List.filled_by(33, at => at - 16))
}

test "each kind of wear comes up at each place that it fits, and nowhere else" {
  expect Set.of(many_runners().map(runner => runner.wear)) == Set.of([
    Wear.smooth,
    :crease(0),
    :crease(1),
    :crease(2),
    :pouch(0),
    :pouch(1),
    :cover(0),
    :cover(1),
    :cover(2),
  ])
}

test "any place of the longest bib may be covered, and by each kind of cover" {
  var rng = random.new(1), covers = Set<(Int, Int)>()
  for _ in 0..200 {
    for runner in deal_photo(edit rng, Level { rung: 9 }, []) {
      if runner.wear is :cover(at) { covers.add((at, runner.look % 3)) }
    }
  }

  expect covers.size == 5 * 3
}

test "a batch has 1 to 4 runners of three digits, then of four and of five" (seed: u32) {
  var rng = random.new(seed)
  expect deal_batch(edit rng)
      .map(photo => photo.map(runner => "{runner.number.size}").join(""))
      .join(" ")
    == "3 33 333 3333 4 44 444 4444 5 55 555 5555"
}

test "a batch's bibs are tilted and worn as the drill's are, and no digit is favored" {
  var rng = random.new(1), runners = List<Runner>()
  for _ in 0..500 {
    runners.extend(deal_batch(edit rng).flat_map(photo => photo))
  }

  short = runners.filter(runner => runner.number.size == 3)
  expect Set.of(short.map(runner => runner.tilt)) == Set.of(many_runners().map(other => other.tilt))
  expect Set.of(short.map(runner => runner.wear)) == Set.of(many_runners().map(other => other.wear))
  for digit in 0..10 {
    expect 1350 < runners.count(runner => runner.number[1] == digit) < 1650
  }
}
