fn meaning(key: Str, code: Str = "") -> Command? { command_for(KeyEvent { key, code }) }

test "a digit says which keys it came from" {
  expect meaning("7", "Digit7") == :press(:digit(7), :top_row)
  expect meaning("7", "Numpad7") == :press(:digit(7), :number_pad)
}

test "the number pad works with Num Lock off" {
  expect meaning("ArrowLeft", "Numpad4") == :press(:digit(4), :number_pad)
  expect meaning("Delete", "NumpadDecimal") == :press(:question_mark, :number_pad)
}

test "a hand needn't leave the number pad" {
  expect meaning("/", "NumpadDivide") is some(:press(:question_mark, _))
  expect meaning("-", "NumpadSubtract") == :erase
  expect meaning("Enter", "NumpadEnter") == :go_on
}

test "the browser keeps its own shortcuts" {
  expect command_for(KeyEvent { key: "1", ctrl: true }) is none
  expect command_for(KeyEvent { key: "-", meta: true }) is none
  expect command_for(KeyEvent { key: "ArrowLeft", alt: true }) is none
  expect command_for(KeyEvent { key: "Tab", ctrl: true }) is none
  expect command_for(KeyEvent { key: "Tab", alt: true }) is none
  expect meaning("F5") is none
}

test "every key that README.md names does what it says" {
  for key in ["?", "/", "*", "."] { expect meaning(key) is some(:press(:question_mark, _)) }
  for key in ["Enter", " ", "+"] { expect meaning(key) == :go_on }
  for key in ["Backspace", "Delete", "-"] { expect meaning(key) == :erase }
  expect meaning("+", "NumpadAdd") == :go_on
  expect meaning("*", "NumpadMultiply") is some(:press(:question_mark, _))
}

test "a question mark may need AltGr" {
  expect command_for(KeyEvent { key: "?", ctrl: true, alt: true })
    is some(:press(:question_mark, _))
}

// A French keyboard has its minus on the 6, a Czech one its plus on the 1, and a Swedish one its
// plus beside the 0.
test "on any layout, no key at or beside the top row's digits erases or ends a bib" {
  for code in List.filled_by(10, digit => "Digit{digit}") + ["Backquote", "Minus"] {
    for byte in 33..127 {
      expect meaning("{Char(u8(byte))}", code) is none | some(:press(_, _))
    }
  }
}

fn with_shift(key: Str, code: Str) -> Command? { command_for(KeyEvent { key, code, shift: true }) }

test "on a US keyboard, Shift that's held after a question mark doesn't spoil the next digits" {
  expect with_shift("?", "Slash") is some(:press(:question_mark, _))
  expect with_shift("%", "Digit5") == :press(:digit(5), :top_row)
  expect with_shift("*", "Digit8") == :press(:digit(8), :top_row)
}

test "on any layout, a top row key with Shift gives its digit, unless it types ? or / or a digit" {
  for digit in 0..=9 {
    for key in List.filled_by(95, at => "{Char(u8(32 + at))}") + ["Dead", "§", "№"] {
      symbol = match key {
        "?" | "/" => Symbol.question_mark
        else => Symbol.digit(key.parse_digits(10) else digit)
      }

      expect with_shift(key, "Digit{digit}") == :press(symbol, :top_row)
    }
  }
}

test "Shift changes nothing on the number pad" {
  pad = [
    ("*", "Multiply"), ("/", "Divide"), ("-", "Subtract"), ("+", "Add"), ("Enter", "Enter"),
    ("Delete", "Decimal"), ("Clear", "5"), ("8", "8"),
  ]
  for (key, name) in pad {
    expect meaning(key, "Numpad{name}") is not none
    expect with_shift(key, "Numpad{name}") == meaning(key, "Numpad{name}")
  }
}

test "the browser keeps its shortcuts that have Shift and a digit" {
  expect command_for(KeyEvent { key: "%", code: "Digit5", shift: true, meta: true }) is none
  expect command_for(KeyEvent { key: "%", code: "Digit5", shift: true, ctrl: true }) is none
}
