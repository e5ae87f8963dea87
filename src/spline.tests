import vectors { vec2 }
import ./helpers { arc, is_within_percent }

test "points on a circle give that circle, right to its ends" {
  line = through(arc(10.0, 180.0, 8), 20) else panic("no curve")
  expect line.all(point => point.length().is_near(10.0, 0.001))
  for at in 1..line.size - 1 {
    expect is_within_percent(polyline.curvature(line, at), -0.1, 2.0)
  }
}

test "three points give an arc, and two a straight line" {
  line = through(arc(10.0, 90.0, 2), 20) else panic("no curve")

  // Two cubics with no jump in curvature miss a quarter circle by a thousandth of its radius.
  expect line.all(point => point.length().is_near(10.0, 0.01))
  expect through([vec2(0.0, 0.0), vec2(4.0, 0.0)], 2)
    == [vec2(0.0, 0.0), vec2(2.0, 0.0), vec2(4.0, 0.0)]
}

test "the curve passes through uneven points with no kink" {
  points = [vec2(0.0, 0.0), vec2(9.0, 1.0), vec2(11.0, 3.0), vec2(12.0, 8.0), vec2(15.0, 20.0)]
  line = through(points, 1000) else panic("no curve")
  for at, point in points { expect (line[at * 1000] - point).length() < 1e-12 }
  for at in [1000, 2000, 3000] {
    expect polyline.curvature(line, at - 1).is_near(polyline.curvature(line, at + 1), 0.002)
  }
}

test "points that double straight back give no curve" {
  expect through([vec2(0.0, 0.0), vec2(4.0, 0.0), vec2(0.0, 0.0)], 4) is none
}

test "a wide gap among close points is drawn as finely as the rest" {
  traced = arc(20.375, 120.0, 6000)
  line = finely_through(traced[..2250] + traced[3750..], 4000) else panic("no curve")
  expect polyline.length(line).is_near(20.375 * 120.0.to_radians(), 0.005)
}
