// The state of the drill, and all that a tagger can do to it.
import random
import storage
import ./away { wait_until_away }
import ./hold
import ./keys { Command }
import ./navigation
import ./rules/bib { Digit, Symbol }
import ./rules/dealing { Runner, bibs_on, deal_copying, deal_photo }
import ./rules/diagnosis { Setting }
import ./rules/draft { Draft }
import ./rules/history { History, Overtaken, kind_of_round }
import ./rules/keyboards { Keyboard }
import ./rules/level { Level }
import ./rules/marking { Marks, mark }
import ./rules/outcome { Outcome }
import ./rules/pace { Stopwatch }
import ./rules/round_kind { RoundKind }

const focusing_time = 900ms

pub type Stage = focusing | viewing | paused | typing | marked(Review) | overtaken

pub data Round {
  position: Int = 0,
  kind: RoundKind = :photo,
  level: Level = Level {},
  practice: List<Digit> = [],
  runners: List<Runner> = [],
  dealt_from: History = History(),
  was_unreadable: Bool = false,
} where kind == kind_of_round(dealt_from.position())

pub data Review { marks: Marks, setting: Setting, outcome: Outcome, has_missed_enter: Bool }

live saved = storage.slot("bib-numbers-at-a-glance", History())
pub live past = @saved.value
pub live is_unreadable = @saved.is_unreadable

pub var stage = Stage.paused
pub var round = Round {}
pub var typed = Draft(1)

// The keys that the latest digit was typed on.
var keyboard = Keyboard.top_row
var stopwatch = Stopwatch()

live is_on_screen = navigation.screen == :round
pub live can_type = @is_on_screen and @stage is :viewing | :typing

// Which entry she's in, or none if there are no entries on show.
pub live cursor: Int? = if @is_on_screen and @stage == :typing { @typed.cursor } else { none }

// Where Enter goes, or none if it hands the round in. A bib may be left out, but a number to copy
// can't.
pub live slot_after_this: Int? = match @round.kind {
  :photo => if @typed.is_on_last_slot() { none } else { @typed.cursor + 1 }
  :copying => @typed.first_empty_slot()
}

live is_flashing = @is_on_screen and @stage is :focusing | :viewing

// This always deals afresh, so no photo is flashed twice.
pub fn start_round() {
  // A tab that was frozen may not have heard of what another one saved.
  @saved.read_again()

  var rng = random.new(Random.bytes(8).load_le64(0))
  practice = @past.digits_to_practice()
  kind = kind_of_round(@past.position())
  runners = match kind {
    :photo => deal_photo(edit rng, @past.level, practice)
    :copying => deal_copying(edit rng, practice)
  }

  @typed = Draft(runners.size)
  @stopwatch = Stopwatch()
  @round = Round {
    position: @past.position(),
    kind,
    level: @past.level,
    practice,
    runners,
    dealt_from: @past,
    was_unreadable: @is_unreadable,
  }

  @stage = if kind == :photo { :focusing } else { :typing }
  navigation.go_to(:round)
}

pub fn start_over() { @saved.set(History()) }

task flash_photo {
  run while @is_flashing

  await sleep(focusing_time)
  @stage = :viewing
  await sleep(@round.level.viewing_time())
  @stage = :typing
}

fn pause() {
  if @is_flashing { @stage = :paused }
}

// A photo that she had no chance to see mustn't count against her.
task pause_when_away {
  loop {
    await wait_until_away()
    pause()
  }
}

pub fn obey(command: Command) {
  @stopwatch.note_key(command is :press(_, _), Clock.monotonic())
  match command {
    :press(symbol, source) => press(symbol, source)
    :erase => erase()
    :go_on => go_on()
    :move(slots) | :tab(slots) => move_to(@typed.cursor + slots)
    :pause => pause()
  }
}

// The first key takes the photo away, or she could copy from it.
fn press(symbol: Symbol, source: Keyboard) {
  if not @can_type { return }
  @stage = :typing
  if symbol is :digit(_) { @keyboard = source }
  @typed.add(symbol)
}

fn erase() {
  if @stage == :typing { @typed.erase() }
}

fn move_to(slot: Int) {
  if @stage == :typing { @typed.move_to(slot) }
}

// This is what Enter does.
pub fn go_on() {
  match @stage {
    :focusing | :viewing => return
    :paused => start_round()
    :typing => if @slot_after_this is some(slot) { move_to(slot) } else { hand_in() }
    :marked(_) => if not hold.is_on { play_on() }
    :overtaken => if not hold.is_on { catch_up() }
  }
}

fn play_on() {
  if @past.position() == 0 { navigation.go_to(:report) } else { start_round() }
}

// Another tab may have finished the shift, or started over and left nothing to report.
fn catch_up() {
  if @past.shifts.is_empty() { start_round() } else { play_on() }
}

fn hand_in() {
  setting = Setting { kind: @round.kind, keyboard: @keyboard, habits: @past.habits() }
  bibs = bibs_on(@round.runners)
  handed_in = if setting.kind == :photo { @typed.with_missed_enters_split(bibs) } else { @typed }
  has_missed_enter = handed_in.slots != @typed.slots
  marks = mark(bibs, handed_in.entries(), setting.kind, setting.keyboard)
  microseconds: Size? = if setting.kind == :copying { Size(@stopwatch.time.micros()) } else { none }
  outcome = Outcome(marks, setting, @round.level, microseconds)
  is_kept = keep(outcome, @round)
  review = Review { marks, setting, outcome, has_missed_enter }
  @stage = if is_kept { :marked(review) } else { :overtaken }
  hold.begin()
}

// Returns false, and writes nothing, if the saved history has changed since the round was dealt.
fn keep(outcome: Outcome, played: Round) -> Bool {
  proved require outcome.kind == played.kind

  // An empty history stands in for one that can't be read, so comparing them wouldn't show this.
  @saved.read_again()
  if @is_unreadable != played.was_unreadable { return false }

  dealt_from = played.dealt_from
  @saved.change(history => history.add_if_unchanged(dealt_from, copy outcome)) catch Overtaken(_) {
    return false
  }

  true
}
