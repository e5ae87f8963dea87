// The curve that the rib's outside face should have.
import vectors { vec2 }
import ./inches { Distance }
import ./job { Points, Side }
import ./polyline { Point }
import ./spline
import ./thinning

// A curve in this many straight pieces is within a few millionths of an inch of a usual rib.
pub const fine_pieces = 4000

// The outside is always on the left of `line`. If it was on the right of the builder's points, the
// line is their mirror image, which is the same rib turned over.
pub data Wanted {
  line: List<Point>,
  length: F64,
  outside: Side,
  points: List<GivenPoint>,
  points_kept: Size,
}

// One of the builder's points, kept or not. It's numbered from 1, and is moved and mirrored along
// with the line. `off` is its distance from the line, which is 0 if it was kept.
pub data GivenPoint { number: Int, position: Point, off: Distance }

// The first of them, in a tie.
pub fn Wanted.furthest_point(self) -> GivenPoint {
  claim every point in @points { point.off <= result.off }

  @points.max_by(point => point.off) else panic("a curve has points")
}

// Why no curve can be drawn.
pub type Flaw = too_few_points | not_smooth

// Draws the curve through the points that are kept. Unless it's given, the outside is the side that
// the curve bulges toward.
pub fn through(points: Points, outside: Side?) -> Wanted {
  claim if succeeds { result.points.size == points.size }
  claim if succeeds {
    result.points_kept == thinning.kept(points).size and result.points_kept >= 3
  }

  kept = kept_points(points)
  if kept.size < 3 { fail Flaw.too_few_points }

  line = spline.finely_through(from_first(kept), fine_pieces) else fail Flaw.not_smooth
  side = outside else bulging_side(line)
  drawn = with_outside_on_left(line, side)
  Wanted {
    line: drawn,
    length: polyline.length(line),
    outside: side,
    points: measured_from(drawn, with_outside_on_left(from_first(points), side)),
    points_kept: kept.size,
  }
}

pub proof fn only_kept_points_shape_the_curve(points: Points, others: Points, outside: Side?) {
  require identical(kept_points(points), kept_points(others))

  claim if through(points, outside) returns curve {
    if through(others, outside) returns same {
      identical(same.line, curve.line) and same.outside == curve.outside
    }
  }
}

fn kept_points(points: Points) -> List<(Distance, Distance)> {
  thinning.kept(points).map(at => points[at])
}

// In inches, with the first at the origin.
fn from_first(points: [(Distance, Distance)]) -> List<Point> {
  first = vec2(inches.to_float(points[0].0), inches.to_float(points[0].1))
  points.map(((x, y)) => vec2(inches.to_float(x), inches.to_float(y)) - first)
}

fn with_outside_on_left(points: [Point], outside: Side) -> List<Point> {
  if outside == :left { copy points } else { points.map(point => vec2(point.x, -point.y)) }
}

fn measured_from(line: [Point], points: [Point]) -> List<GivenPoint> {
  distances = polyline.distances_to(line, points)
  List.filled_by(points.size, at => GivenPoint {
    number: at + 1,
    position: points[at],
    off: inches.nearest(distances[at]),
  })
}

// Goes by the sign of the area between the line and its chord. The line starts at the origin.
fn bulging_side(line: [Point]) -> Side {
  var area = 0.0
  for at in 1..line.size { area += line[at - 1].cross(line[at]) }
  if area > 0.0 { :right } else { :left }
}
