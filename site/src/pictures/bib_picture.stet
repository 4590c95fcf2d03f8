// A bib, drawn around the origin. Its digits are strokes and not text, so that a crease or a pouch
// hides the same part of them whatever fonts the device has.
import ../rules/bib { Place }
import ../rules/dealing { Runner }

// Each digit is 16 wide and 34 high, from its top left corner.
const strokes: List<Text> = [
  "M0 8a8 8 0 0 1 16 0v18a8 8 0 0 1 -16 0z",
  "M2 7l8 -7v34",
  "M0 8a8 8 0 0 1 16 0c0 7 -10 15 -16 26h16",
  "M1 6a7.3 7.6 0 1 1 6.5 9.5a8.5 9.2 0 1 1 -7.5 12.5",
  "M12 34v-34l-12 23h17",
  "M15 0h-13l-1 15c6 -5 15 -2 15 8v3a8 8 0 0 1 -16 1",
  "M15 4c-4 -7 -15 -5 -15 5v17a8 8 0 0 0 16 0v-4a8 8 0 0 0 -16 0",
  "M0 0h16l-11 34",
  "M8 15.5a7 7.7 0 1 1 .1 0a8 9.2 0 1 1 -.2 0z",
  "M1 30c4 7 15 5 15 -5v-17a8 8 0 0 0 -16 0v4a8 8 0 0 0 16 0",
]

const pitch = 24.0

// Short numbers are printed larger.
table print_size(length: Int) -> F64 {
  ..=3 => 1.32
  4    => 1.18
  else => 1.0
}

fn left_of(at: Int, length: Int) -> F64 { (F64(at) - F64(length) / 2.0) * pitch + 4.0 }

pub view BibPicture(runner: Runner, band: Literal, is_uncovered: Bool) {
  length = runner.number.size

  <g class="bib" transform="rotate({runner.tilt})">
    <rect x="-66" y="-42" width="136" height="90" rx="6" fill="#0003"/>
    <rect class="paper" x="-68" y="-45" width="136" height="90" rx="6" fill="#fffdf6"/>
    <path d="M-68 -30v-9q0 -6 6 -6h124q6 0 6 6v9z" fill={band}/>
    <path d="M-60 -38h.1M60 -38h.1M-61 39h.1M61 39h.1" stroke="#b9b4a8" stroke-width="5"/>
    <g transform="translate(0 5) scale({print_size(length)}) translate(0 -17)">
      for at, place in runner.bib() key at {
        <g class="place" transform="translate({left_of(at, length)} 0)">
          <Printed place={place} is_creased={runner.wear == :crease(at)}/>
          if place == :covered {
            if is_uncovered { <path class="under-cover" d={strokes[runner.number[at]]}/> }
            <g class="covering" opacity={if is_uncovered { 0.4 } else { 1.0 }}>
              <Cover look={runner.look}/>
            </g>
          }
        </g>
      }
      if runner.wear is :pouch(at) { <Pouch left={left_of(at, length)}/> }
    </g>
  </g>
}

// A covered digit isn't drawn at all, so no edge of it can show.
view Printed(place: Place, is_creased: Bool) {
  digit = place.answer().to_digit() else return

  if is_creased {
    <path class="crease" d="M-4 -8l12 -1l13 51l-13 1z" fill="#0002"/>
    <path
      class="digit"
      d={strokes[digit]}
      transform="translate(4 -2) skewX(-7) skewY(18) scale(.8 .98)"
    />
    <path d="M-2 27l21 -17" stroke="#fffdf6" stroke-width="1.6"/>
    <path d="M-2 29l21 -17" stroke="#0003" stroke-width="1"/>
  } else {
    <path class="digit" d={strokes[digit]}/>
  }
}

view Cover(look: Int) {
  match look % 3 {
    0 => {
      // This is a strip of tape.
      <path d="M-2 -14l4 2l4 -3l4 3l4 -3l4 2v61l-4 -2l-4 3l-4 -3l-4 3l-4 -2z" fill="#e0457b"/>
      <path d="M4 -8v50M12 -8v50" stroke="#fff5" stroke-width="1.5" stroke-dasharray="3 4"/>
    }
    1 => {
      // This is an energy gel.
      <path d="M4 -18h8v7l7 6v47h-22v-47l7 -6z" fill="#f5a300"/>
      <path d="M-3 34h22v8h-22zM4 -18h8v4h-8z" fill="#b95f00"/>
      <path d="M11 2l-9 14h5l-2 12l9 -15h-5z" fill="#fff"/>
    }
    else => {
      // This is a splash of mud.
      <path
        d="M0 -6q4 -9 10 -4q9 -1 8 9q4 6 0 12q4 8 0 15q3 12 -4 13v7q-3 5 -5 0v-5q-12 3 -11 -8q-3 -7 0 -13q-4 -8 0 -14q-3 -8 2 -12z"
        fill="#7a5233"
      />
      <path d="M21 -10h.1M-5 -11h.1M1 46h.1M6 6h.1M11 24h.1" stroke="#5d3c22" stroke-width="3.5"/>
    }
  }
}

// The pouch hides the lowest quarter of two digits, which leaves enough to tell any from the rest.
view Pouch(left: F64) {
  <g class="pouch" transform="translate({left} 0)">
    <rect x="-5" y="27" width="50" height="24" rx="7" fill="#33607a"/>
    <path d="M1 35h38" stroke="#cfe3ee" stroke-width="1.5" stroke-dasharray="2 2"/>
    <path d="M33 35v7" stroke="#ffd23f" stroke-width="3"/>
  </g>
}
