// The lines that a pen makes, and a short way to write them down.
import shading { Vec2, vec2 }

// The points that the pen passes between touching the paper and leaving it, joined by straight
// lines.
pub type Stroke = List<Vec2>

pub data Bounds { low: Vec2, high: Vec2 }

pub fn Bounds.around(strokes: [Stroke]) -> Bounds {
  var low = vec2(1e9, 1e9), high = vec2(-1e9, -1e9)
  for stroke in strokes {
    for point in stroke { (low, high) = (low.min(point), high.max(point)) }
  }

  Bounds { low, high }
}

pub fn Bounds.center(self) -> Vec2 { @low.mix(@high, 0.5) }

// Reads a path such as "0,0 2,5 4,0 | 8,0; 1,2 3,2". The pen curves smoothly through the points,
// turns a corner at a bar, and lifts at a semicolon. Paths are only written in this program's
// source, so a bad one is a bug.
pub fn parse(path: Str) -> List<Stroke> {
  var strokes = List<Stroke>()
  for written_stroke in path.split(';') {
    var stroke = List<Vec2>()
    for written_curve in written_stroke.split('|') {
      var knots = List<Vec2>()
      if stroke.pop() is some(corner) { knots.push(corner) }
      for word in written_curve.words() { knots.push(parse_point(word)) }
      stroke.append(curve_through(knots))
    }

    strokes.push(stroke)
  }

  strokes
}

fn parse_point(word: Str) -> Vec2 {
  (x, some(y)) = word.cut(',') else panic("a point has no comma")
  vec2(F32(x.to_float() else panic("bad x")), F32(y.to_float() else panic("bad y")))
}

const points_per_span = 6

// A Catmull-Rom spline, which leaves each knot parallel to the line between that knot's neighbors.
fn curve_through(knots: [Vec2]) -> Stroke {
  var points = knots[..1].map(knot => knot)
  for k in 1..knots.size {
    (from, to) = (knots[k - 1], knots[k])
    leaving = from + (to - knots[max(k - 2, 0)]) / 5.5
    arriving = to - (knots[min(k + 1, knots.size - 1)] - from) / 5.5
    for step in 1..=points_per_span {
      t = F32(step) / F32(points_per_span)
      middle = leaving.mix(arriving, t)
      points.push(from.mix(leaving, t).mix(middle, t).mix(middle.mix(arriving.mix(to, t), t), t))
    }
  }

  points
}

// A place on a stroke, and the way that the pen was going there.
pub data Station { at: Vec2, heading: Vec2 }

// Evenly spaced places along a stroke, from its start. Even a dot has one.
pub fn stations(stroke: [Vec2], spacing: F32) -> List<Station> {
  var found = List<Station>(), ahead: F32 = 0
  for k in 1..stroke.size {
    span = stroke[k] - stroke[k - 1]
    heading = span.normalize_or_zero()
    while ahead < span.length() {
      found.push(Station { at: stroke[k - 1] + heading * ahead, heading })
      ahead += spacing
    }

    ahead -= span.length()
  }

  if found.is_empty() and stroke.first() is some(at) {
    found.push(Station { at, heading: vec2(1, 0) })
  }

  found
}
