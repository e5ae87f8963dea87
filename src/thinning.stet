// Chooses the points that the curve is drawn through.
//
// Offsets are only good to a sixteenth, so the direction from one point to a close one is mostly
// their rounding. A curve through both would have a wave in it.
import vectors { vec2 }
import ./inches { Distance }
import ./job { Points }

// Distances here are in millionths, as the points are, so that one of exactly an inch is exact.
const inch = 1e6

fn distance(from: (Distance, Distance), to: (Distance, Distance)) -> F64 {
  vec2(F64(to.0 - from.0), F64(to.1 - from.1)).length()
}

// Two points are close if they're less than this far apart.
fn least_spacing(points: Points) -> F64 {
  var length = 0.0
  for at in 1..points.size { length += distance(points[at - 1], points[at]) }

  // The most that rounding can have added is taken off, since exactly a twentieth isn't close.
  min(inch, length / 20.0 * (1.0 - F64(points.size) * F64.epsilon()))
}

// Returns the positions of the points that are kept, in order.
pub fn kept(points: Points) -> List<Size> {
  claim result.size >= 2 and result[0] == 0 and result[result.size - 1] == points.size - 1
  claim every at in 1..result.size { result[at - 1] < result[at] }

  // Two are too few for a curve, so no curve goes from a point to one that's close to it.
  claim result.size == 2 or are_apart(points, result, least_spacing(points))
  claim if none_is_close(points, least_spacing(points)) { result.size == points.size }

  spacing = least_spacing(points)
  last = points.size - 1
  var chosen: List<Size> = [0]
  for at in 1..last {
    invariant are_apart(points, chosen, spacing)
    invariant if none_is_close(points, spacing) { chosen.size == at and chosen[at - 1] == at - 1 }

    if not is_close(points, chosen[chosen.size - 1], at, spacing) { chosen.push(at) }
  }

  while chosen.size > 1 and is_close(points, chosen[chosen.size - 1], last, spacing) {
    invariant are_apart(points, chosen, spacing)
    invariant if none_is_close(points, spacing) {
      chosen.size == last and chosen[last - 1] == last - 1
    }

    _ = chosen.pop()
  }

  prove are_apart(points, chosen, spacing)
  prove chosen.size == 1 or not is_close(points, chosen[chosen.size - 1], last, spacing)
  chosen.push(last)
  prove chosen.size == 2 or are_apart(points, chosen, spacing)
  prove identical(spacing, least_spacing(points))
  chosen
}

fn is_close(points: Points, from: Size, to: Size, spacing: F64) -> Bool {
  distance(points[from], points[to]) < spacing
}

spec fn are_apart(points: Points, chosen: [Size], spacing: F64) -> Bool {
  every at in 1..chosen.size { not is_close(points, chosen[at - 1], chosen[at], spacing) }
}

spec fn none_is_close(points: Points, spacing: F64) -> Bool {
  every at in 1..points.size { not is_close(points, at - 1, at, spacing) }
}
