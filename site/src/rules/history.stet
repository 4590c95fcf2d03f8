// The rounds that have been played, in shifts, and the level that they've led to.
import json { Json }
import ./bib { Digit }
import ./diagnosis { Habits }
import ./level { Level }
import ./outcome { Outcome, habits_in, weak_digits }
import ./round_kind { RoundKind }

pub const shift_length = 12
pub const shifts_kept = 20

// The third and ninth rounds of a shift are for copying.
pub fn kind_of_round(position: Int) -> RoundKind {
  if position is 2 | 8 { :copying } else { :photo }
}

pub data Shift { key number: Int, rounds: List<Outcome> }
pub Shift is Json

// This isn't a claim on the type, since shifts that older versions saved may break it, and those
// still have to be read.
spec fn is_in_order(rounds: [Outcome]) -> Bool {
  every at, round in rounds { (round.kind == :copying) == (at + 1 == 3 or at + 1 == 9) }
}

pub proof fn finished_shift_has_ten_photos(shift: Shift) {
  require is_in_order(shift.rounds) and shift.rounds.size == shift_length
  claim shift.rounds.count(round => round.kind == :photo) == 10
}

pub type History { pub readonly level: Level = Level {}, pub readonly shifts: List<Shift> = [] }
  claim every shift in @shifts { 1 <= shift.rounds.size <= shift_length }

pub History is Json

pub fn History.new() -> History { History {} }

// How many rounds of the shift that's under way are done. It's 0 between shifts.
pub fn History.position(self) -> Int { (@shifts.last()?.rounds.size else 0) % shift_length }

pub fn History.add(edit self, take round: Outcome) {
  proved require round.kind == kind_of_round(@position())

  // The round is kept, and copying leaves the level alone.
  claim @shifts.last()?.rounds.last() == old round
  claim @level
    == if (old round).kind == :photo { (old @level).after((old round).slips) } else { old @level }

  // A shift begins just when the one before has its twelve rounds.
  spec begins_shift = ((old @shifts).last()?.rounds.size else 12) == 12
  claim (@shifts.last()?.rounds.size == 1) == begins_shift

  // A shift has copying as rounds 3 and 9, and photos as the rest.
  claim if begins_shift or is_in_order((old @shifts)[(old @shifts).size - 1].rounds) {
    is_in_order(@shifts[@shifts.size - 1].rounds)
  }

  // No earlier round is lost, but for the oldest shift's when a 21st begins.
  spec dropped = if begins_shift and (old @shifts).size >= 20 { 1 } else { 0 }
  claim @shifts.flat_map(shift => shift.rounds)
    == (old @shifts)[dropped..].flat_map(shift => shift.rounds) + [old round]

  if round.kind == :photo { @level = @level.after(round.slips) }
  if @position() > 0 {
    @shifts[@shifts.size - 1].rounds.push(round)
    return
  }

  number = (@shifts.last()?.number else 0) + 1
  if @shifts.size >= shifts_kept { _ = @shifts.remove(0) }
  @shifts.push(Shift { number, rounds: [round] })
}

// The history has changed since a round was dealt, so that round's kind and level may not fit it.
pub data Overtaken {}

pub fn History.add_if_unchanged(edit self, dealt_from: History, take round: Outcome) {
  proved require round.kind == kind_of_round(dealt_from.position())
  claim fails == (old self != dealt_from)
  claim if fails { identical(self, old self) } else { @shifts.last()?.rounds.last() == old round }

  if self != dealt_from { fail Overtaken {} }
  @add(round)
}

pub fn History.rounds(self) -> List<Outcome> { @shifts.flat_map(shift => shift.rounds) }

// Fingers change slowly and slip seldom, so they're judged over three shifts.
pub fn History.habits(self) -> Habits { habits_in(@rounds().last_items(3 * shift_length)) }

// A digit stops being practiced once it has gone a shift's length without trouble.
pub fn History.digits_to_practice(self) -> List<Digit> {
  weak_digits(@rounds().last_items(shift_length))
}
