// Reads a digit by its shape, as a tagger does, and not by looking it up in the page's own strokes.
import test_tabs { BrowserTab, css }
import vectors { vec2 }
import ./ink { Point, ink_of, transformed }

// Each of these fills a digit's box, which is 16 wide and 34 high.
const shapes = [
  ".###. ..#.. .###. .###. ...#. .#### .###. ##### .###. .###.",
  "#...# .##.. #...# #...# ..##. #.... #...# ....# #...# #...#",
  "#...# #.#.. #...# ....# ..##. #.... #.... ...#. #...# #...#",
  "#...# ..#.. ....# ...#. .#.#. ####. #.... ...#. .#.#. #...#",
  "#...# ..#.. ...#. ..##. .#.#. ....# ####. ...#. .###. .####",
  "#...# ..#.. ..#.. ....# ##### ....# #...# ..#.. #...# ....#",
  "#...# ..#.. .#... ....# ...#. ....# #...# ..#.. #...# ....#",
  "#...# ..#.. .#... #...# ...#. #...# #...# .#... #...# #...#",
  ".###. ..#.. ##### .###. ...#. .###. .###. .#... .###. .###.",
]

fn dots_of(digit: Int) -> List<Point> {
  var dots = List<Point>()
  for y, row in shapes {
    for x in 0..5 {
      if row[6 * digit + x] == '#' { dots.push(vec2(4.0 * F64(x), 4.25 * F64(y))) }
    }
  }

  dots
}

fn stays_near(points: [Point], others: [Point]) -> Bool {
  points.all(point => others.any(other => (point - other).length() < 4.0))
}

// A crease may bend a digit, so long as right is still mostly right, and down mostly down.
fn is_upright(transform: Str) -> Bool {
  corners = transformed([vec2(0.0, 0.0), vec2(1.0, 0.0), vec2(0.0, 1.0)], transform)
  (right, down) = (corners[1] - corners[0], corners[2] - corners[0])
  right.x > right.y.abs() and down.y > down.x.abs()
}

// The digit that this path draws, or none if it's like no digit, or is turned or mirrored.
pub fn digit_drawn(tab: BrowserTab, selector: Str) -> Int? {
  if not is_upright(tab.attribute(css(selector), "transform") else "") { return none }
  ink = ink_of(try tab.attribute(css(selector), "d"))
  List.filled_by(10, dots_of).find_where(dots => stays_near(ink, dots) and stays_near(dots, ink))
}
