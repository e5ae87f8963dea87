// Geometry of a line that's given by closely spaced points. Every line has at least two.
import parallel
import vectors { Vec2, vec2 }

pub type Point = Vec2<F64>

// The angle from one direction to another, counterclockwise, in radians.
pub fn angle_between(from: Point, to: Point) -> F64 { from.cross(to).atan2(from.dot(to)) }

pub fn direction(angle: F64) -> Point { vec2(angle.cos(), angle.sin()) }

// Scales to a length of 1. A zero vector gives NaNs, which no check on a shape accepts.
pub fn unit(vector: Point) -> Point { vector.scale(1.0 / vector.length()) }

// The distance along the line to each of its points.
pub fn distances(line: [Point]) -> List<F64> {
  var along: List<F64> = [0.0]
  for i in 1..line.size { along.push(along[i - 1] + (line[i] - line[i - 1]).length()) }
  along
}

pub fn length(line: [Point]) -> F64 { distances(line)[line.size - 1] }

// The angle that the line turns through at a point between its ends. Left is positive.
pub fn turn(line: [Point], at: Int) -> F64 {
  angle_between(line[at] - line[at - 1], line[at + 1] - line[at])
}

// One over the radius at a point between the line's ends, with the sign of `turn`.
pub fn curvature(line: [Point], at: Int) -> F64 { 2.0 * turn(line, at) / reach_at(line, at) }

// The length of the two pieces that meet at a point.
fn reach_at(line: [Point], at: Int) -> F64 {
  (line[at] - line[at - 1]).length() + (line[at + 1] - line[at]).length()
}

// The unit vector that's square to the line at a point, on its left.
pub fn normal(line: [Point], at: Int) -> Point {
  if line.size == 2 { return unit(line[1] - line[0]).perpendicular() }

  // The tangent of the circle through three neighboring points.
  middle = at.clamp(1, line.size - 2)
  before = line[middle] - line[middle - 1]
  after = line[middle + 1] - line[middle]
  ahead = unit(before.scale(after.length_squared()) + after.scale(before.length_squared()))
  if at == middle { return ahead.perpendicular() }

  // A circle meets a chord at the same angle at both of its ends.
  chord = unit(if at < middle { before } else { after })
  (chord.scale(2.0 * chord.dot(ahead)) - ahead).perpendicular()
}

// The unit vector that's along the line at a point.
pub fn tangent(line: [Point], at: Int) -> Point { -normal(line, at).perpendicular() }

// The parallel line at a distance to the left.
pub fn offset(line: [Point], distance: F64) -> List<Point> {
  List.filled_by(line.size, at => line[at] + normal(line, at).scale(distance))
}

// Returns `steps + 1` evenly spaced points, over the distance `span` from the line's start. Where
// the line is too short, its last piece is extended.
pub fn resample(line: [Point], span: F64, steps: Int) -> List<Point> {
  along = distances(line)
  var points = List<Point>(), piece = 1
  for step in 0..=steps {
    distance = span * F64(step) / F64(steps)
    while piece < line.size - 1 and along[piece] < distance { piece += 1 }
    share = (distance - along[piece - 1]) / (along[piece] - along[piece - 1])
    points.push(line[piece - 1].mix(line[piece], share))
  }

  points
}

// Carries the line straight on by `distance`, in as many pieces as it has points.
pub fn extended(line: [Point], distance: F64) -> List<Point> {
  if distance == 0.0 { return copy line }
  end = line[line.size - 1]
  piece = unit(end - line[line.size - 2]).scale(distance / F64(line.size))
  line + List.filled_by(line.size, at => end + piece.scale(F64(at + 1)))
}

// Multiplies every bend by its own factor, and keeps every length and the first piece.
//
// A joint stands for half of each of its pieces. `factor_for` gets its curvature, and how far that
// varies either way along them.
pub fn scale_bends(line: [Point], factor_for: fn(F64, F64) -> F64) -> List<Point> {
  turns = List.filled_by(line.size - 2, joint => turn(line, joint + 1))
  bends = List.filled_by(turns.size, joint => 2.0 * turns[joint] / reach_at(line, joint + 1))
  var points = copy line[..2], swing = 0.0
  for joint, bend in bends {
    (before, after) = (bends[max(joint - 1, 0)], bends[min(joint + 1, bends.size - 1)])
    range = max(bend, max(before, after)) - min(bend, min(before, after))
    swing += (factor_for(bend, range / 4.0) - 1.0) * turns[joint]
    at = joint + 1
    points.push(points[at] + (line[at + 1] - line[at]).rotate(direction(swing)))
  }

  points
}

// How far a point is from the nearest part of the piece that starts at `line[at]`.
pub fn distance_to_piece(line: [Point], at: Int, point: Point) -> F64 {
  (from, piece) = (point - line[at], line[at + 1] - line[at])
  along = from.dot(piece)
  if along <= 0.0 { return from.length() }
  if along >= piece.length_squared() { return (from - piece).length() }
  from.cross(piece).abs() / piece.length()
}

// How far each point is from the nearest place on the line.
pub fn distances_to(line: [Point], points: [Point]) -> List<F64> {
  along = distances(line)
  parallel.map(points, point => least_distance(line, along, point, F64.infinity()))
}

// Returns `known` if no place on the line is nearer than that. It halves the line, and passes over
// any part that's too short to come so near and still reach both of its ends.
fn least_distance(line: [Point], along: [F64], point: Point, known: F64) -> F64 {
  last = line.size - 1
  if last == 1 { return min(known, distance_to_piece(line, 0, point)) }

  (to_start, to_end) = ((line[0] - point).length(), (line[last] - point).length())
  if to_start + to_end - (along[last] - along[0]) >= 2.0 * known { return known }

  var least = known, halves = [(0, last / 2), (last / 2, last)]
  if to_end < to_start { halves.reverse() }
  for (from, to) in halves {
    least = least_distance(line[from..to + 1], along[from..to + 1], point, least)
  }

  least
}

// Whether the line comes back to within `clearance` of itself. It errs toward yes by the length of
// one piece, so that a crossing between two points isn't missed.
pub fn meets_itself(line: [Point], clearance: F64) -> Bool {
  along = distances(line)
  var reach = clearance
  for at in 1..line.size { reach = max(reach, clearance + along[at] - along[at - 1]) }
  for at, point in line {
    for earlier in 0..at {
      if along[at] - along[earlier] <= 2.0 * reach { break }
      if (point - line[earlier]).length() < reach { return true }
    }
  }

  false
}

fn centroid(points: [Point]) -> Point {
  var total = vec2(0.0, 0.0)
  for point in points { total += point }
  total.scale(1.0 / F64(points.size))
}

// Slides and turns `line` to lie on `target` as well as it can, by least squares.
pub fn laid_on(line: [Point], target: [Point]) -> List<Point> {
  require line.size == target.size

  from = centroid(line)
  to = centroid(target)
  var cosine = 0.0, sine = 0.0
  for at, point in line {
    cosine += (point - from).dot(target[at] - to)
    sine += (point - from).cross(target[at] - to)
  }

  rotation = direction(sine.atan2(cosine))
  line.map(point => to + (point - from).rotate(rotation))
}
