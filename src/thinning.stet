// Chooses the points that the curve is drawn through.
//
// Offsets are only good to a sixteenth, so the direction from one point to a close one is mostly
// their rounding. A curve through both would have a wave in it.
import vectors { vec2 }
import ./inches { Distance }
import ./job { Points }

// Distances here are in millionths, as the points are, so that one of exactly an inch is exact.
const inch = 1e6

fn distance(from: (Distance, Distance), to: (Distance, Distance)) -> F64 {
  vec2(F64(to.0 - from.0), F64(to.1 - from.1)).length()
}

// Two points are close if they're less than this far apart.
fn least_spacing(points: Points) -> F64 {
  var length = 0.0
  for at in 1..points.size { length += distance(points[at - 1], points[at]) }

  // The most that rounding can have added is taken off, since exactly a twentieth isn't close.
  min(inch, length / 20.0 * (1.0 - F64(points.size) * F64.epsilon()))
}

// Returns the positions of the points that are kept, in order.
pub fn kept(points: Points) -> List<Size> {
  spacing = least_spacing(points)
  last = points.size - 1
  var chosen: List<Size> = [0]
  for at in 1..last {
    if not is_close(points, chosen[chosen.size - 1], at, spacing) { chosen.push(at) }
  }

  while chosen.size > 1 and is_close(points, chosen[chosen.size - 1], last, spacing) {
    _ = chosen.pop()
  }

  chosen.push(last)
  chosen
}

fn is_close(points: Points, from: Size, to: Size, spacing: F64) -> Bool {
  distance(points[from], points[to]) < spacing
}
