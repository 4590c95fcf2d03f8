// Tests write bibs and entries as text.
import ./bib { Bib, Entry, Place, Symbol }
import ./diagnosis { Setting }
import ./keyboards { Keyboard }
import ./level { Level }
import ./marking { mark }
import ./outcome { Outcome }
import ./round_kind { RoundKind }

// In "4~8?", the 4 is clear, the 8 is obscured and the last place is covered.
pub fn bib_of(text: Str) -> Bib {
  var places = List<Place>(), is_obscured = false
  for byte in text.bytes {
    if byte == '?' { places.push(:covered) }
    if byte.to_digit(10) is some(digit) {
      places.push(if is_obscured { :obscured(digit) } else { :clear(digit) })
    }

    is_obscured = byte == '~'
  }

  places
}

pub fn entry_of(text: Str) -> Entry {
  text.bytes.map(byte => if byte.to_digit(10) is some(digit) {
    Symbol.digit(digit)
  } else {
    Symbol.question_mark
  })
}

pub fn bibs_of(text: Str) -> List<Bib> { text.words().list().map(word => bib_of(word)) }

pub fn entries_of(text: Str) -> List<Entry> { text.words().list().map(word => entry_of(word)) }

pub fn round_of(
  shown: Str,
  typed: Str,
  kind: RoundKind = :photo,
  keyboard: Keyboard = :top_row,
) -> Outcome {
  marks = mark(bibs_of(shown), entries_of(typed), kind, keyboard)
  Outcome(marks, Setting { kind, keyboard }, Level {})
}
