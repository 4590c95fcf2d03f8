// A timed batch as it's played: which photo is up, what has been typed, and the clock.
import random { Rng }
import ./bib { Bib, Entry, Symbol }
import ./dealing { Runner, bibs_on, deal_batch, is_batch, photos_in_batch }
import ./double_press { hold_time }
import ./draft { Draft }
import ./missed_enter { split_missed_enters }
import ./score { Score }
import ./tags { count_tagged, count_wrong_tags }

// A photo that has been handed in, with an entry for each runner, which may be empty.
pub data Answered { key position: Int, runners: List<Runner>, entries: List<Entry> }

pub fn Answered.bibs(self) -> List<Bib> { bibs_on(@runners) }

pub fn Answered.tagged(self) -> Int { count_tagged(@bibs(), @entries) }

pub fn Answered.wrong_tags(self) -> Int { count_wrong_tags(@bibs(), @entries) }

// The photos are private, so a view can only get one from `photo_in_view` or `photos_to_review`.
pub type Batch {
  photos: List<List<Runner>>,
  answered: List<Answered> = [],
  pub readonly typed: Draft,
  // When the photo last appeared, or none while the clock is stopped.
  shown_at: MonotonicTime?,
  // What the clock read then.
  earlier_time: Duration = 0s,
}
  claim is_batch(@photos) and @answered.size <= photos_in_batch
  claim every at, photo in @answered {
    photo.position == at and photo.runners == @photos[at] and photo.entries.size == @photos[at].size
  }
  claim if @answered.size < photos_in_batch {
    @typed.slots.size == @photos[@answered.size].size
  } else {
    @shown_at is none
  }

pub fn Batch.new(edit rng: Rng, now: MonotonicTime) -> Batch {
  claim result.position() == 0 and result.shown_at == now and result.time(now) == 0s

  photos = deal_batch(edit rng)
  Batch { typed: Draft(photos[0].size), photos, shown_at: now }
}

// How many photos have been handed in.
pub fn Batch.position(self) -> Int { @answered.size }

pub fn Batch.is_over(self) -> Bool { @answered.size == photos_in_batch }

pub fn Batch.is_running(self) -> Bool { @shown_at is not none }

fn Batch.time(self, now: MonotonicTime) -> Duration {
  if @shown_at is some(then) { @earlier_time + (now - then) } else { @earlier_time }
}

pub fn Batch.photo_in_view(self) -> List<Runner>? {
  claim result == if @is_running() { @photos.get(@position()) } else { none }

  if @is_running() { @photos[@position()] } else { none }
}

// No photo can be had while the clock stands still, until the batch is over.
pub proof fn clock_runs_while_a_photo_shows(
  batch: Batch,
  now: MonotonicTime,
  later: MonotonicTime,
) {
  // A Duration stops growing at some 36,000 years, and this is far short of that.
  require 0s <= batch.time(now) < 1_000_000h and now < later
  claim (batch.photo_in_view() is none) == (batch.time(later) == batch.time(now))
  claim batch.is_over() or batch.photos_to_review().is_empty()
}

pub fn Batch.press(edit self, symbol: Symbol) {
  claim only_types(old self, self)

  if @is_running() { @typed.add(symbol) }
}

pub fn Batch.erase(edit self) {
  claim only_types(old self, self)

  if @is_running() { @typed.erase() }
}

pub fn Batch.move_to(edit self, slot: Int) {
  claim only_types(old self, self)

  if @is_running() { @typed.move_to(slot) }
}

// Nothing changes but the entries, and those only while the clock runs.
spec fn only_types(before: Batch, after: Batch) -> Bool {
  (after.photos, after.answered) == (before.photos, before.answered)
    and (after.shown_at, after.earlier_time) == (before.shown_at, before.earlier_time)
    and (before.is_running() or after.typed == before.typed)
}

pub fn Batch.pause(edit self, now: MonotonicTime) {
  claim not @is_running() and @time(now) == old @time(now)
  claim (@photos, @answered, @typed) == old (@photos, @answered, @typed)

  @earlier_time = @time(now)
  @shown_at = none
}

// This is what Enter does.
pub fn Batch.go_on(edit self, now: MonotonicTime) {
  spec before = old self
  claim @photos == before.photos and @time(now) == before.time(now)
  claim @is_running() == not @is_over()

  // After a pause, she has the same photo and entries.
  claim if not before.is_running() { @answered == before.answered and @typed == before.typed }

  // A photo that appears is safe from Enter for 0.4 s.
  claim if @is_running() and (not before.is_running() or @position() != before.position()) {
    @shown_at == now
  }

  claim if before.shown_at is some(then) and now - then < 400ms { self == before }

  // After that, Enter in the last entry hands in just what she typed, with any missed Enter
  // split, and nothing else does. The bibs have three digits, and one more every fourth photo.
  spec hands_in = before.shown_at is some(then)
    and now - then >= 400ms
    and before.typed.cursor == before.typed.slots.size - 1
  spec entries = split_missed_enters(before.typed.slots, 3 + before.position() / 4)
  claim @answered.map(photo => photo.entries)
    == before.answered.map(photo => photo.entries) + if hands_in { [entries] } else { [] }

  if @is_over() { return }
  appeared_at = @shown_at else {
    @shown_at = now
    return
  }

  if now - appeared_at < hold_time { return }
  if @typed.is_on_last_slot() { @hand_in(now) } else { @move_to(@typed.cursor + 1) }
}

fn Batch.hand_in(edit self, now: MonotonicTime) {
  require not @is_over()

  @pause(now)
  position = @position()
  runners = @photos[position]
  entries = @typed.with_missed_enters_split(bibs_on(runners)).slots
  @answered.push(Answered { position, runners, entries })
  next = @photos.get(position + 1) else return
  @typed = Draft(next.size)
  @shown_at = now
}

pub fn Batch.score(self) -> Score? {
  claim (result is none) == (@position() < 12)
  claim if result is some(score) {
    score.tagged == @answered.sum(photo => photo.tagged())
      and score.wrong_tags == @answered.sum(photo => photo.wrong_tags())
      and score.microseconds == @earlier_time.micros()
  }

  if not @is_over() { return none }
  Score {
    tagged: @answered.sum(photo => photo.tagged()),
    wrong_tags: @answered.sum(photo => photo.wrong_tags()),
    microseconds: @earlier_time.micros(),
  }
}

pub fn Batch.photos_to_review(self) -> List<Answered> {
  claim if @position() < 12 { result.is_empty() }
  claim if @position() == 12 {
    every photo in @answered { result.has(photo) == (photo.tagged() < photo.runners.size) }
  }

  if not @is_over() { return [] }
  @answered.filter(photo => photo.tagged() < photo.runners.size)
}
