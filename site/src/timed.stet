// The state of the timed batch, and all that a tagger can do to it.
import random
import storage
import ./drill
import ./keys { Command }
import ./rules/batch { Batch }
import ./rules/batch_log { BatchLog }
import ./rules/score { Score }

// These are saved apart from the shifts, since any change to those stops an open round counting.
live saved = storage.slot("bib-numbers-at-a-glance-batches", BatchLog())
pub live log = @saved.value
pub live is_unreadable = @saved.is_unreadable

pub var batch: Batch? = none

pub live is_playing = drill.screen == :batch and @batch?.is_over() == false
pub live has_entries_on_show = @is_playing and @batch?.is_running() == true

// This is the only way to the batch's screen, so one that she has left is never seen again.
pub fn start() {
  claim never uses Storage

  var rng = random.new(Random.bytes(8).load_le64(0))
  @batch = Batch(edit rng, Clock.monotonic())
  drill.go_to(:batch)
}

pub fn start_over() { @saved.set(BatchLog()) }

task pause_when_away {
  loop {
    await drill.wait_until_away()
    obey(:pause)
  }
}

pub fn obey(command: Command) {
  // A batch never adds to her shifts or erases them, and saves nothing until it's finished.
  claim never uses drill.hand_in
  claim never uses drill.start_over
  claim never uses Storage.set except [finish]

  if not @is_playing { return }
  edit playing = @batch else return
  now = Clock.monotonic()
  match command {
    :press(symbol, _) => playing.press(symbol)
    :erase => playing.erase()
    :go_on => playing.go_on(now)
    :move(slots) | :tab(slots) => playing.move_to(playing.typed.cursor + slots)
    :pause => playing.pause(now)
  }

  if playing.score() is some(score) { finish(score) }
}

fn finish(score: Score) {
  @saved.change(latest => latest.add(score))
  Window.scroll("html", 0, 0)
}
