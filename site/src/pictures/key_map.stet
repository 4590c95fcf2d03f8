// Her keyboard, with an arrow from each key that she aimed at to the one that she hit.
import ../rules/bib { Digit }
import ../rules/keyboards { Keyboard }
import ../rules/summary { MixUp }

const key_size = 40.0

fn center(digit: Digit, keyboard: Keyboard) -> (F64, F64) {
  key = keyboard.key(digit)
  ((F64(key.column) + F64(key.width) / 2.0) * key_size, (F64(key.row) + 0.5) * key_size)
}

// An arrow lies across the edge between its keys. It keeps to its right, to leave room for one that
// comes the other way.
fn placement(mix_up: MixUp, keyboard: Keyboard) -> Text {
  (from, to) = (keyboard.key(mix_up.shown), keyboard.key(mix_up.typed))
  y = F64(from.row + to.row + 1) / 2.0 * key_size
  right_column = F64(max(from.column, to.column))
  if from.row == to.row {
    "translate({right_column * key_size} {y}) rotate({if to.column > from.column { 0 } else { 180 }})"
  } else {
    "translate({(right_column + 0.5) * key_size} {y}) rotate({if to.row > from.row { 90 } else { 270 }})"
  }
}

fn describe(keyboard: Keyboard, wrong_keys: [MixUp]) -> Text {
  if wrong_keys.is_empty() {
    return "No neighboring keys were hit on the {keyboard.label}"
  }

  slips = wrong_keys.map(mix_up => "{mix_up.typed} for {mix_up.shown}")
  "On the {keyboard.label}, you hit {slips.join(", ")}"
}

pub view KeyMap(keyboard: Keyboard, wrong_keys: List<MixUp>) {
  <svg
    class="key-map"
    class.pad={keyboard == :number_pad}
    viewBox={if keyboard == :number_pad { "0 0 120 160" } else { "0 0 400 40" }}
    role="img"
    aria-label={describe(keyboard, wrong_keys)}
  >
    for digit in 0..=9 {
      (x, y) = center(digit, keyboard)
      width = F64(keyboard.key(digit).width) * key_size - 4.0
      <g
        transform="translate({x} {y})"
        class.missed={wrong_keys.any(mix_up => mix_up.shown == digit)}
      >
        <rect x={-width / 2.0} y="-18" width={width} height="36" rx="6"/>
        <text y="6">"{digit}"</text>
      </g>
    }
    for mix_up in wrong_keys key (mix_up.shown, mix_up.typed) {
      <path
        class="arrow"
        d="M-10 7h10v-4l10 7l-10 7v-4h-10z"
        transform={placement(mix_up, keyboard)}
      />
    }
  </svg>
}
