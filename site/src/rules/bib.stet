// Bibs as a photo shows them, and entries as a tagger types them.
import json { Json }

pub type Digit = Int where 0 <= it <= 9

// What a photo shows at one place of a bib. An obscured digit is creased or partly covered, and can
// still be read. A covered place holds no digit, so nothing that marks an entry can know what's
// under the cover.
pub type Place = clear(Digit) | obscured(Digit) | covered
pub Place is Json

pub type Bib = List<Place>

pub type Symbol = digit(Digit) | question_mark
pub Symbol is Json

pub type Entry = List<Symbol>

// What a tagger should type for this place.
pub fn Place.answer(self) -> Symbol {
  claim (result == :question_mark) == (self == :covered)
  claim every digit: Digit {
    (result == :digit(digit)) == (self == :clear(digit) or self == :obscured(digit))
  }

  match self {
    :clear(digit) | :obscured(digit) => :digit(digit)
    :covered => :question_mark
  }
}

pub fn answer_to(bib: Bib) -> Entry {
  claim result.size == bib.size and every at, place in bib { result[at] == place.answer() }

  bib.map(place => place.answer())
}

pub fn Symbol.to_digit(self) -> Digit? {
  if self is :digit(digit) { digit } else { none }
}

pub fn Symbol.label(self) -> Text {
  if self is :digit(digit) { "{digit}" } else { "?" }
}

pub fn spell(entry: Entry) -> Text { entry.map(symbol => symbol.label()).join("") }
