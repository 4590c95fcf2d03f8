// The state of the timed batch, and all that a tagger can do to it.
import random
import storage
import ./away { wait_until_away }
import ./drill  // Only the claims on `obey` name it.
import ./hold
import ./keys { Command }
import ./navigation
import ./rules/batch { Batch }
import ./rules/batch_log { BatchLog }
import ./rules/score { Score }

// These are saved apart from the shifts, since any change to those stops an open round counting.
live saved = storage.slot("bib-numbers-at-a-glance-batches", BatchLog())
pub live log = @saved.value
pub live is_unreadable = @saved.is_unreadable

pub var batch: Batch? = none

pub live is_playing = navigation.screen == :batch and @batch?.is_over() == false

// Which entry she's in, or none if there are no entries on show.
pub live cursor: Int? = if @is_playing and @batch is some(batch) and batch.is_running() {
  batch.typed.cursor
} else {
  none
}

// This is the only way to the batch's screen, so one that she has left is never seen again.
pub fn start() {
  claim never uses Storage

  var rng = random.new(Random.bytes(8).load_le64(0))
  @batch = Batch(edit rng, Clock.monotonic())
  navigation.go_to(:batch)
}

pub fn start_over() { @saved.set(BatchLog()) }

task pause_when_away {
  loop {
    await wait_until_away()
    obey(:pause)
  }
}

pub fn obey(command: Command) {
  // A batch never adds to her shifts or erases them, and saves nothing until it's finished.
  claim never uses drill.hand_in
  claim never uses drill.start_over
  claim never uses Storage.set except [finish]

  if not @is_playing { return }
  edit playing = @batch else return
  now = Clock.monotonic()
  match command {
    :press(symbol, _) => playing.press(symbol)
    :erase => playing.erase()
    :go_on => playing.go_on(now)
    :move(slots) | :tab(slots) => playing.move_to(playing.typed.cursor + slots)
    :pause => playing.pause(now)
  }

  if playing.score() is some(score) { finish(score) }
}

fn finish(score: Score) {
  @saved.change(latest => latest.add(score))
  hold.begin()
  Window.scroll("html", 0, 0)
}
