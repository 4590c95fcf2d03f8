import random
import ./bib { answer_to, spell }

fn new_batch(seed: u32, now: MonotonicTime) -> Batch {
  var rng = random.new(seed)
  Batch(edit rng, now)
}

// Enters each bib of the photo in view rightly, from the last runner to the first.
fn tag_photo(edit batch: Batch, now: MonotonicTime) {
  runners = batch.photo_in_view() else panic("no photo is in view")
  for runner in reverse runners {
    for symbol in answer_to(runner.bib()) { batch.press(symbol) }
    batch.go_on(now)
  }
}

test "a batch can always be tagged in full, and has no score until it's over" (seed: u32) {
  start = Clock.monotonic()
  var batch = new_batch(seed, start)
  for photo in 1..=12 {
    expect batch.score() is none
    tag_photo(edit batch, start + 5s * photo)
  }

  expect batch.score() == Score { tagged: 30, wrong_tags: 0, microseconds: 60_000_000 }
  expect batch.photos_to_review().is_empty() and batch.photo_in_view() is none
}

test "Enter works from 0.4 s after a photo appears, or comes back" {
  start = Clock.monotonic()
  var batch = new_batch(1, start)
  batch.go_on(start + 399_999us)
  expect batch.position() == 0
  batch.go_on(start + 400ms)
  expect batch.position() == 1
  batch.pause(start + 500ms)
  batch.go_on(start + 600ms)
  batch.go_on(start + 999ms)
  expect batch.is_running() and batch.typed.cursor == 0
  batch.go_on(start + 1s)
  expect batch.typed.cursor == 1
}

type Tenths = Int where 0 <= it <= 6
type Move = seven | sevens | erase | back | enter | escape | wait(Tenths)

// This is written from README.md's rules, and counts time in tenths of a second.
data Model {
  photo: Int = 0,
  entries: List<Text> = [""],
  cursor: Int = 0,
  is_paused: Bool = false,
  in_view_for: Int = 0,
  clock: Int = 0,
  handed_in: List<List<Text>> = [],
}

// Her entries that aren't empty, once each missed Enter has used up an empty one.
fn Model.after_splitting(self) -> List<Text> {
  length = 3 + @photo / 4
  var kept = List<Text>()
  for entry in @entries {
    if entry.size == 2 * length {
      kept.extend([Text(entry[..length]), Text(entry[length..])])
    } else if entry != "" {
      kept.push(entry)
    }
  }

  if kept.size <= @entries.size { kept } else { @entries.filter(entry => entry != "") }
}

fn Model.make(edit self, move: Move) {
  if @photo == 12 { return }
  if @is_paused {
    if move == :enter { (@is_paused, @in_view_for) = (false, 0) }
    return
  }

  match move {
    :seven => if @entries[@cursor].size < 10 { @entries[@cursor].add("7") }
    :sevens => for _ in 0..3 + @photo / 4 { @make(:seven) }
    :erase if not @entries[@cursor].is_empty() =>
      @entries[@cursor].truncate(@entries[@cursor].size - 1)
    :erase | :back => @cursor = max(@cursor - 1, 0)
    :escape => @is_paused = true
    :wait(tenths) => (@clock, @in_view_for) = (@clock + tenths, @in_view_for + tenths)
    :enter if @in_view_for < 4 => return
    :enter if @cursor + 1 < @entries.size => @cursor += 1
    :enter => {
      @handed_in.push(@after_splitting())
      @photo += 1
      (@entries, @cursor, @in_view_for) = (List.filled(@photo % 4 + 1, Text()), 0, 0)
    }
  }
}

test "whatever she does, a batch agrees with a plain model" (seed: u32, moves: List<Move>) {
  var now = Clock.monotonic()
  var batch = new_batch(seed, now), model = Model {}

  // Her moves are repeated, with some Enters that are sure to count, until the batch is over.
  while model.photo < 12 {
    for move in moves + [:enter, :wait(4), :enter, :enter, :enter, :enter] {
      model.make(move)
      match move {
        :seven => batch.press(:digit(7))
        :sevens => for _ in 0..3 + batch.position() / 4 { batch.press(:digit(7)) }
        :erase => batch.erase()
        :back => batch.move_to(batch.typed.cursor - 1)
        :enter => batch.go_on(now)
        :escape => batch.pause(now)
        :wait(tenths) => now = now + 100ms * tenths
      }

      expect batch.position() == model.photo and batch.time(now) == 100ms * model.clock
      expect (batch.photo_in_view() is none) == (model.is_paused or model.photo == 12)
      if model.photo < 12 {
        expect batch.typed.slots.map(spell) == model.entries and batch.typed.cursor == model.cursor
        expect batch.photos_to_review().is_empty()
      }
    }
  }

  expect batch.answered.map(photo => photo.entries.map(spell).filter(entry => entry != ""))
    == model.handed_in

  // Every wrong tag is in a photo that's shown again.
  expect batch.score()?.wrong_tags == batch.photos_to_review().sum(photo => photo.wrong_tags())
  expect batch.score()?.microseconds == 100_000 * model.clock
}
