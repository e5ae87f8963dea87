// Draws a smooth curve through a few points, as a batten does on a lofting floor.
import ./banded { Matrix }
import ./polyline { Point }

// Returns a cubic spline through the points, with `steps` pieces from each to the next. Each end
// follows the circle through the three points there, since a rib doesn't straighten at its ends.
// Returns none if the points give no direction somewhere, as when they double straight back.
pub fn through(points: [Point], steps: Int) -> List<Point>? {
  require points.size >= 2, steps >= 1

  draw(points, _ => steps)
}

// The same curve in at least `pieces` pieces, for points that may be unevenly spaced. Each span
// gets an equal share of them, or its share by length if that's more.
pub fn finely_through(points: [Point], pieces: Size) -> List<Point>? {
  require points.size >= 2, pieces >= 1

  length = polyline.length(points)
  equal_share = pieces.ceil_div(points.size - 1)
  draw(points, chord => (F64(pieces) * chord / length).ceil().to_int_clamped(equal_share, pieces))
}

fn draw(points: [Point], steps_for: fn(F64) -> Int) -> List<Point>? {
  slopes = try slopes_at(points)
  var line: List<Point> = [points[0]]
  for at in 1..points.size {
    chord = (points[at] - points[at - 1]).length()
    steps = steps_for(chord)
    for step in 1..=steps {
      ahead = F64(step) / F64(steps)
      behind = 1.0 - ahead
      bulge = (slopes[at - 1].scale(behind) - slopes[at].scale(ahead)).scale(chord * ahead * behind)
      line.push(points[at - 1].mix(points[at], ahead * ahead * (3.0 - 2.0 * ahead)) + bulge)
    }
  }

  if line.all(point => point.is_finite()) { line } else { none }
}

// The curve's derivative at each point, by distance along the chords, that leaves no jump in its
// curvature.
fn slopes_at(points: [Point]) -> List<Point>? {
  last = points.size - 1
  var matrix = Matrix(points.size, 1), right_side = List.filled(points.size, Point.zero())
  for at in 1..=last {
    chord = points[at] - points[at - 1]
    weight = 1.0 / chord.length()
    matrix.add(at, at - 1, weight)
    for end in [at - 1, at] {
      matrix.add(end, end, 2.0 * weight)
      right_side[end] += chord.scale(3.0 * weight * weight)
    }
  }

  // The slopes at the ends are known, so they move to the right side of their neighbors' equations.
  start = end_slope(points, 0, points[1] - points[0])
  finish = end_slope(points, last, points[last] - points[last - 1])
  right_side[1] -= start.scale(matrix.at(1, 0))
  right_side[last - 1] -= finish.scale(matrix.at(last, last - 1))
  for (end, slope) in [(0, start), (last, finish)] {
    matrix.hold(end)
    right_side[end] = slope
  }

  xs = try (copy matrix).solve(right_side.map(side => side.x))
  ys = try matrix.solve(right_side.map(side => side.y))
  List.filled_by(points.size, at => Point { x: xs[at], y: ys[at] })
}

// Its size is the one with which a cubic best follows a circular arc.
fn end_slope(points: [Point], end: Int, chord: Point) -> Point {
  tangent = polyline.tangent(points, end)
  tangent.scale(2.0 / (1.0 + tangent.dot(polyline.unit(chord))))
}
