// Which digits are close in shape.
import ./bib { Digit }

// These share most of their strokes, so a fold or a blur can turn one into the other.
const lookalikes = [
  (0, 6), (0, 8), (0, 9), (1, 7), (2, 7), (3, 5), (3, 8), (3, 9), (4, 9), (5, 6), (6, 8), (8, 9),
]

pub fn look_alike(a: Digit, b: Digit) -> Bool { lookalikes.has((min(a, b), max(a, b))) }

pub proof fn lookalikes_go_both_ways(a: Digit, b: Digit) {
  claim look_alike(a, b) == look_alike(b, a) and not look_alike(a, a)
}
