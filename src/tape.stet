// The marks on the builder's tape measure.
import ./polyline { Point }

pub table Tape   | marks_per_inch: Int {
  eighths        | 8
  sixteenths     | 16
  thirty_seconds | 32
  sixty_fourths  | 64
}

// Counts the marks from zero to the one that's nearest.
pub fn Tape.nearest(self, inches: F64) -> Int {
  (inches * F64(@marks_per_inch)).round().to_int() else panic("a position is a real distance")
}

pub fn Tape.inches_at(self, mark: Int) -> F64 { F64(mark) / F64(@marks_per_inch) }

// The nearest point whose x and y are both marks.
pub fn Tape.snapped(self, point: Point) -> Point {
  point.map(inches => @inches_at(@nearest(inches)))
}

// Whether a point is on the marks, to the nearest millionth of an inch.
pub fn Tape.has(self, point: Point) -> Bool { (@snapped(point) - point).length() < 5e-7 }

// Writes a mark as a job file would, in lowest terms: 12, 3/8 or -1-1/4.
pub fn Tape.show(self, mark: Int) -> Text {
  sign = if mark < 0 { "-" } else { "" }
  (whole, rest) = (mark.abs() / @marks_per_inch, mark.abs() % @marks_per_inch)
  if rest == 0 { return "{sign}{whole}" }
  common = rest.gcd(@marks_per_inch)
  fraction = "{rest / common}/{@marks_per_inch / common}"
  if whole == 0 { "{sign}{fraction}" } else { "{sign}{whole}-{fraction}" }
}
