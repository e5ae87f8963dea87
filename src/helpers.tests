import vectors { vec2 }
import ./polyline { Point }

// Points on a circle around the origin, clockwise over its top, so that left is outward.
pub fn arc(radius: F64, degrees: F64, steps: Int) -> List<Point> {
  List.filled_by(steps + 1, step => {
    angle = (degrees * (F64(step) / F64(steps) - 0.5)).to_radians()
    vec2(radius * angle.sin(), radius * angle.cos())
  })
}

pub fn is_within_percent(found: F64, expected: F64, percent: F64) -> Bool {
  found.is_near(expected, expected.abs() * percent / 100.0)
}
