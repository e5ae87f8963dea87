import math { pi }
import ./helpers { arc, is_within_percent }

test "an arc has its length, curvature and normals" {
  line = arc(10.0, 180.0, 100)
  expect is_within_percent(length(line), 10.0 * pi, 0.01)
  expect is_within_percent(curvature(line, 40), -0.1, 0.01)
  expect offset(line, 2.0).all(point => point.length().is_near(12.0, 1e-9))
}

test "a normal is right where the points are uneven" {
  circle = arc(10.0, 90.0, 9)
  line = [circle[0], circle[1], circle[9]]
  at = each(0..3)
  expect (normal(line, at) - unit(line[at])).length() < 1e-12
}

test "resampling spaces points evenly, and runs on past the end" {
  line = [vec2(0.0, 0.0), vec2(3.0, 0.0), vec2(3.0, 1.0)]
  expect resample(line, 6.0, 3) == [vec2(0.0, 0.0), vec2(2.0, 0.0), vec2(3.0, 1.0), vec2(3.0, 3.0)]
}

test "a line is extended along its last piece" {
  line = [vec2(0.0, 0.0), vec2(3.0, 0.0), vec2(3.0, 1.0)]
  expect extended(line, 6.0) == line[..] + [vec2(3.0, 3.0), vec2(3.0, 5.0), vec2(3.0, 7.0)]
  expect extended(line, 0.0) == line
}

test "halving the bends of a full circle opens it to a half circle of twice the radius" {
  opened = scale_bends(arc(10.0, 360.0, 200), (_, _) => 0.5)
  expect is_within_percent((opened[200] - opened[0]).length(), 40.0, 0.01)
  expect is_within_percent(length(opened), 20.0 * pi, 0.01)
}

test "a line that was moved is laid back where it was" (degrees: i16, x: i8, y: i8) {
  line = arc(10.0, 120.0, 12)
  moved =
    line.map(point => point.rotate(direction(F64(degrees).to_radians())) + vec2(F64(x), F64(y)))
  for at, point in laid_on(moved, line) { expect (point - line[at]).length() < 1e-9 }
}

test "the distance to a piece is to its side or to an end, even if it has no length" {
  line = [vec2(0.0, 0.0), vec2(10.0, 0.0), vec2(10.0, 0.0)]
  expect distance_to_piece(line, 0, vec2(4.0, each(2.0, -2.0))) == 2.0
  expect distance_to_piece(line, 0, vec2(-3.0, 4.0)) == 5.0
  expect distance_to_piece(line, each(0, 1), vec2(13.0, 4.0)) == 5.0
}

type Corners = List<(i8, i8)> where it.size >= 2

test "the distance to a line is to its nearest piece, however it winds" (
  corners: Corners,
  x: i8,
  y: i8,
) {
  (line, point) = (corners.map(((across, up)) => vec2(F64(across), F64(up))), vec2(F64(x), F64(y)))
  nearest = List.filled_by(line.size - 1, at => distance_to_piece(line, at, point)).min()
  expect nearest is some(least) and distances_to(line, [point])[0].is_near(least, 1e-9)
}

test "the distance to a finely drawn arc is along its radius, or to an end" {
  found = distances_to(arc(10.0, 180.0, 4000), [vec2(3.0, 4.0), vec2(-12.0, 5.0), vec2(13.0, -4.0)])
  for at, expected in [5.0, 3.0, 5.0] { expect found[at].is_near(expected, 1e-6) }
}

test "a line meets itself if it crosses, or only comes too close" {
  expect not meets_itself(arc(10.0, 350.0, 200), 1.0)
  expect meets_itself(arc(10.0, 350.0, 200), 2.0)
  expect meets_itself(arc(10.0, 400.0, 21), 0.0)
}

test "each bend is scaled by its own factor, and is told how much it varies" {
  var line: List<Point> = [vec2(0.0, 0.0)]
  for angle in [0.0, 0.1, 0.3, 0.6] { line.push(line[line.size - 1] + direction(angle)) }
  scaled = scale_bends(line, (bend, leeway) => 1.0 + bend + 10.0 * leeway)
  for at, angle in [0.1 * 1.35, 0.2 * 1.7, 0.3 * 1.55] {
    expect turn(scaled, at + 1).is_near(angle, 1e-12)
  }
}
