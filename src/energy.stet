// The bending energy of a strip, and its derivatives.
//
// The strip's centerline is a chain of points. Each point moves along its own fixed ray, which
// crosses a guide curve at right angles, so a shape is one offset for each ray. The angles and
// lengths are exact, and nothing assumes that the bends or the offsets are small. The length of
// strip between two rays is free to change, just as a real strip slides over its blocks.
//
// Energies and forces here are for a strip whose bending stiffness (EI) is 1.
import ./banded { Matrix }
import ./polyline { Point }

pub type Guide {
  pub readonly points: List<Point>,
  pub readonly rays: List<Point>,
  pub readonly length: F64,
}

pub fn Guide.new(take points: List<Point>) -> Guide {
  rays = List.filled_by(points.size, at => polyline.normal(points, at))
  length = polyline.length(points)
  Guide { points, rays, length }
}

// The centerline of a strip that stands this far to the left of the guide on each ray.
pub fn Guide.line(self, offsets: [F64]) -> List<Point> {
  List.filled_by(@points.size, at => @points[at] + @rays[at].scale(offsets[at]))
}

// Half of the curvature squared, summed along the strip. For one joint, that's its turn squared
// over the length of its two pieces.
pub fn Guide.energy(self, offsets: [F64]) -> F64 {
  line = @line(offsets)
  var total = 0.0
  for at in 1..line.size - 1 {
    total += 0.5 * polyline.turn(line, at) * polyline.curvature(line, at)
  }

  total
}

// One of a joint's two pieces, and how far it's stretched and swung by a unit move of each of the
// joint's three points.
type Piece { length: F64, stretch: [F64; 3], swing: [F64; 3] }

// `moves` says how the piece's far end moves, seen from its near end.
fn Piece.new(span: Point, moves: [Point; 3]) -> Piece {
  length = span.length()
  along = span.scale(1.0 / length)
  var piece = Piece { length, stretch: [0.0; 3], swing: [0.0; 3] }
  for i, move in moves {
    piece.stretch[i] = along.dot(move)
    piece.swing[i] = along.cross(move) / length
  }

  piece
}

fn Piece.second_stretch(self, i: Int, j: Int) -> F64 { @swing[i] * @swing[j] * @length }

fn Piece.second_swing(self, i: Int, j: Int) -> F64 {
  -(@stretch[i] * @swing[j] + @swing[i] * @stretch[j]) / @length
}

// The energy's first and second derivatives by the offsets. The first is the force along each ray
// that it takes to hold the shape.
pub fn Guide.derivatives(self, offsets: [F64]) -> (List<F64>, Matrix) {
  line = @line(offsets)
  still = Point.zero()
  var first = List.filled(line.size, 0.0), second = Matrix(line.size, 2)
  for at in 1..line.size - 1 {
    before = Piece(line[at] - line[at - 1], [-@rays[at - 1], @rays[at], still])
    after = Piece(line[at + 1] - line[at], [still, -@rays[at], @rays[at + 1]])
    reach = before.length + after.length
    bend = polyline.turn(line, at) / reach
    for i in 0..3 {
      turn_i = after.swing[i] - before.swing[i]
      reach_i = after.stretch[i] + before.stretch[i]
      first[at - 1 + i] += bend * (2.0 * turn_i - bend * reach_i)
      for j in 0..=i {
        turn_j = after.swing[j] - before.swing[j]
        reach_j = after.stretch[j] + before.stretch[j]
        turn_ij = after.second_swing(i, j) - before.second_swing(i, j)
        reach_ij = after.second_stretch(i, j) + before.second_stretch(i, j)
        from_changes = 2.0 * (turn_i - bend * reach_i) * (turn_j - bend * reach_j) / reach
        second.add(at - 1 + i, at - 1 + j, from_changes + bend * (2.0 * turn_ij - bend * reach_ij))
      }
    }
  }

  (first, second)
}
