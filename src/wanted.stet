// The curve that the rib's outside face should have.
import vectors { vec2 }
import ./inches
import ./job { Points, Side }
import ./polyline { Point }
import ./spline
import ./thinning

// The outside is always on the left of `line`. If it was on the right of the builder's points, the
// line is their mirror image, which is the same rib turned over.
pub data Wanted { line: List<Point>, length: F64, outside: Side }

// Why no curve can be drawn.
pub type Flaw = too_few_points | not_smooth

// Draws the curve through the points that are kept. Unless it's given, the outside is the side that
// the curve bulges toward.
pub fn through(points: Points, outside: Side?) -> Wanted {
  kept = thinning.kept(points)
  if kept.size < 3 { fail Flaw.too_few_points }

  first = vec2(inches.to_float(points[0].0), inches.to_float(points[0].1))
  given = points.map(((x, y)) => vec2(inches.to_float(x), inches.to_float(y)) - first)
  line = spline.finely_through(kept.map(at => given[at]), 4000) else fail Flaw.not_smooth
  side = outside else bulging_side(line)
  Wanted {
    line: if side == :left { line } else { line.map(point => vec2(point.x, -point.y)) },
    length: polyline.length(line),
    outside: side,
  }
}

// Goes by the sign of the area between the line and its chord. The line starts at the origin.
fn bulging_side(line: [Point]) -> Side {
  var area = 0.0
  for at in 1..line.size { area += line[at - 1].cross(line[at]) }
  if area > 0.0 { :right } else { :left }
}
