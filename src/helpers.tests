import vectors { vec2 }
import ./form { Form }
import ./inches { Length }
import ./job { Job, Points, Stock }
import ./pieces { Pieces, TestPiece }
import ./polyline { Point }
import ./wanted
import ./wood

// Points on a circle around the origin, clockwise over its top, so that left is outward.
pub fn arc(radius: F64, degrees: F64, steps: Int) -> List<Point> {
  List.filled_by(steps + 1, step => {
    angle = (degrees * (F64(step) / F64(steps) - 0.5)).to_radians()
    vec2(radius * angle.sin(), radius * angle.cos())
  })
}

pub fn is_within_percent(found: F64, expected: F64, percent: F64) -> Bool {
  found.is_near(expected, expected.abs() * percent / 100.0)
}

pub fn measured(line: [Point]) -> Points {
  line.map(point => (inches.at_most(point.x), inches.at_most(point.y)))
}

pub fn rounded_to_sixteenths(line: [Point]) -> List<Point> {
  line.map(point => vec2((16.0 * point.x).round(), (16.0 * point.y).round()).scale(1.0 / 16.0))
}

// Each pair is a piece's bent radius and its relaxed one.
pub fn tested(radii: [(Length, Length)]) -> Pieces {
  given = radii.map(((bent, relaxed)) => TestPiece { bent, relaxed })
  pieces.gather(given) catch _ { panic("the pieces are out of order") }
}

// A strip 3/4 thick that's hard to break. Its test piece kept four fifths of its bend.
pub fn job_for(line: [Point], clamps: Size = 100) -> Job {
  stock = Stock {
    width: 1_000_000,
    thickness: 750_000,
    tightest_radius: 1_000_000,
    thinnest_layer: 125_000,
    pieces: tested([(11_625_000, 14_625_000)]),
  }

  Job { stock, points: measured(line), clamps }
}

// A frame with a hollow by the keel, and a hard turn at the bilge.
pub fn wineglass(steps: Int) -> List<Point> {
  List.filled_by(steps + 1, step => {
    x = 40.0 * F64(step) / F64(steps)
    vec2(x, 9.0 * (-((x - 26.0) / 11.0).powi(2)).exp())
  })
}

pub fn form_for(job: Job, layers: wood.Layers = 1) -> Form {
  curve = wanted.through(job.points, job.outside) catch _ { panic("no curve") }
  form.lay_out(job, curve, layers) else panic("no form")
}
