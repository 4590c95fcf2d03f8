// Where the digits' keys are on a top row and on a number pad, and which are neighbors.
import json { Json }
import ./bib { Digit }

pub table Keyboard | label: Str {
  top_row          | "top row"
  number_pad       | "number pad"
}

pub Keyboard is Json

// Where a key is, counted in keys from the top left.
pub data Key { row: Int, column: Int, width: Int = 1 }

pub fn Keyboard.key(self, digit: Digit) -> Key {
  match self {
    :top_row => Key { row: 0, column: (digit + 9) % 10 }
    :number_pad if digit == 0 => Key { row: 3, column: 0, width: 2 }
    :number_pad => Key { row: 2 - (digit - 1) / 3, column: (digit - 1) % 3 }
  }
}

// Two keys are neighbors if they share an edge.
pub fn Keyboard.are_neighbors(self, a: Digit, b: Digit) -> Bool {
  claim result == any way: Direction { is_one_along(self, a, b, way) }

  (one, other) = (@key(a), @key(b))
  if one.row == other.row {
    return one.column + one.width == other.column or other.column + other.width == one.column
  }

  (one.row - other.row).abs() == 1
    and one.column < other.column + other.width
    and other.column < one.column + one.width
}

pub type Direction = left | right | up | down

// Which way a finger went from the key that was meant, or none if it didn't hit a neighbor.
pub fn Keyboard.direction(self, meant: Digit, hit: Digit) -> Direction? {
  claim every way: Direction { (result == way) == is_one_along(self, meant, hit, way) }

  if not @are_neighbors(meant, hit) { return none }
  (from, to) = (@key(meant), @key(hit))
  if to.row < from.row { return :up }
  if to.row > from.row { return :down }
  if to.column < from.column { :left } else { :right }
}

// Whether `hit` is the next key that way from `meant`, as they're found on a desk.
pub spec fn is_one_along(keyboard: Keyboard, meant: Digit, hit: Digit, way: Direction) -> Bool {
  match way {
    :right => is_right_of(keyboard, meant, hit)
    :left => is_right_of(keyboard, hit, meant)
    :up => is_above(keyboard, meant, hit)
    :down => is_above(keyboard, hit, meant)
  }
}

spec fn is_right_of(keyboard: Keyboard, key: Digit, next: Digit) -> Bool {
  match keyboard {
    :top_row => (1 <= key <= 8 and next == key + 1) or (key == 9 and next == 0)
    :number_pad => key is 1 | 2 | 4 | 5 | 7 | 8 and next == key + 1
  }
}

spec fn is_above(keyboard: Keyboard, key: Digit, next: Digit) -> Bool {
  keyboard == :number_pad and ((1 <= key <= 6 and next == key + 3) or (key == 0 and next is 1 | 2))
}
