// What each key of a real keyboard means during a round or a batch.
import ./rules/bib { Digit, Symbol }
import ./rules/keyboards { Keyboard }

pub type Command = press(Symbol, Keyboard) | erase | go_on | move(by: Int) | tab(by: Int) | pause

pub fn command_for(event: KeyEvent) -> Command? {
  // Some keyboards need AltGr, which is reported as Ctrl and Alt, for a question mark.
  if event.meta or event.ctrl != event.alt { return none }

  // With Num Lock off, the pad's keys have names such as "End", but their codes are the same.
  if event.code.strip_prefix("Numpad") is some(name) {
    if digit_named(name) is some(digit) { return :press(:digit(digit), :number_pad) }
    if name == "Decimal" { return :press(:question_mark, :number_pad) }
  }

  if digit_named(event.key) is some(digit) { return :press(:digit(digit), :top_row) }

  // Shift may still be down from a question mark.
  if event.shift and event.key is not "?" | "/" and event.code.strip_prefix("Digit") is some(name) {
    return :press(:digit(try digit_named(name)), :top_row)
  }

  match event.key {
    "?" | "/" | "*" | "." => :press(:question_mark, :top_row)
    "-" | "+" if is_by_top_row_digits(event.code) => none
    "Backspace" | "Delete" | "-" => :erase
    "Enter" | " " | "+" => :go_on
    "ArrowLeft" => :move(-1)
    "ArrowRight" => :move(1)
    "Tab" => :tab(if event.shift { -1 } else { 1 })
    "Escape" => :pause
    else => none
  }
}

// A finger that's aimed at a digit can land on these, which mustn't erase or end a bib.
fn is_by_top_row_digits(code: Str) -> Bool {
  code.starts_with("Digit") or code is "Backquote" | "Minus"
}

fn digit_named(name: Str) -> Digit? { Digit.of(try name.parse_digits(10)) }
