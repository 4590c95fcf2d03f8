// Follows an SVG path to the points that it inks. It knows just the commands that digits need.
import vectors { Vec2, vec2 }

pub type Point = Vec2<F64>

const half_turn = 3.141592653589793
const samples = 12

fn numbers_in(text: Str) -> List<F64> {
  text.words().list().map(word => word.to_float() else panic("{word} is no number"))
}

fn along(place_at: fn(F64) -> Point) -> List<Point> {
  List.filled_by(samples + 1, at => place_at(F64(at) / F64(samples)))
}

fn line(from: Point, to: Point) -> List<Point> { along(t => from + (to - from) * t) }

fn curve(a: Point, b: Point, c: Point, d: Point) -> List<Point> {
  along(t => {
    u = 1.0 - t
    a * (u * u * u) + b * (3.0 * u * u * t) + c * (3.0 * u * t * t) + d * (t * t * t)
  })
}

fn arc(from: Point, to: Point, radii: Point, is_large: Bool, is_clockwise: Bool) -> List<Point> {
  // This works in units that make the ellipse a circle, which grows if the ends are too far apart.
  half = vec2((to.x - from.x) / radii.x, (to.y - from.y) / radii.y) * 0.5
  radius = max(half.length(), 1.0)
  depth = (radius * radius - half.length() * half.length()).sqrt() / half.length()
  center = half + vec2(-half.y, half.x) * (if is_large == is_clockwise { -depth } else { depth })
  short_way = 2.0 * (half.length() / radius).asin()
  sweep = if is_large { 2.0 * half_turn - short_way } else { short_way }
  along(t => {
    point = center - turned(center, (if is_clockwise { sweep } else { -sweep }) * t)
    from + vec2(point.x * radii.x, point.y * radii.y)
  })
}

fn turned(point: Point, angle: F64) -> Point {
  vec2(point.x * angle.cos() - point.y * angle.sin(), point.x * angle.sin() + point.y * angle.cos())
}

pub fn ink_of(path: Str) -> List<Point> {
  var ink = List<Point>(), start = vec2(0.0, 0.0), rest = path
  while not rest.is_empty() {
    end = 1 + (rest.bytes[1..].find_where(byte => byte is 'A'..='Z' | 'a'..='z') else rest.size - 1)
    pen = ink.last() else start
    match (rest[..1], numbers_in(rest[1..end])) {
      ("M", [x, y]) => {
        start = vec2(x, y)
        ink.push(start)
      }
      ("h", [x]) => ink.append(line(pen, pen + vec2(x, 0.0)))
      ("v", [y]) => ink.append(line(pen, pen + vec2(0.0, y)))
      ("l", [x, y]) => ink.append(line(pen, pen + vec2(x, y)))
      ("c", [x1, y1, x2, y2, x, y]) =>
        ink.append(curve(pen, pen + vec2(x1, y1), pen + vec2(x2, y2), pen + vec2(x, y)))
      ("a", [rx, ry, _, large, clockwise, x, y]) =>
        ink.append(arc(pen, pen + vec2(x, y), vec2(rx, ry), large == 1.0, clockwise == 1.0))
      ("z", []) => ink.append(line(pen, start))
      else => panic("{rest[..end]} isn't a command that's known here")
    }

    rest = rest[end..]
  }

  ink
}

fn radians(degrees: F64) -> F64 { degrees * half_turn / 180.0 }

// Where the ink goes under a `transform` attribute.
pub fn transformed(take ink: List<Point>, transform: Str) -> List<Point> {
  for call in reverse transform.split(')').list() {
    (name, some(arguments)) = call.trim().cut('(') else continue
    numbers = numbers_in(arguments)
    ink = ink.map(point => match (name, numbers) {
      ("translate", [x, y]) => point + vec2(x, y)
      ("scale", [times]) => point * times
      ("scale", [x, y]) => vec2(point.x * x, point.y * y)
      ("rotate", [angle]) => turned(point, radians(angle))
      ("rotate", [angle, x, y]) => turned(point - vec2(x, y), radians(angle)) + vec2(x, y)
      ("skewX", [angle]) => vec2(point.x + point.y * radians(angle).tan(), point.y)
      ("skewY", [angle]) => vec2(point.x, point.y + point.x * radians(angle).tan())
      else => panic("{call}) isn't a transform that's known here")
    })
  }

  ink
}
