// Checks that a strip runs into neither itself nor a block that's meant for another part of it.
import ./polyline { Point }

// A working block is half the thickness from the centerline, give or take some rounding.
fn least_distance(thickness: F64) -> F64 { 0.999 * thickness / 2.0 }

// No block is inside any piece of the strip. Each block is square across from the point of `line`
// that its ray numbers. The two pieces that meet there are left to the solver, since they're chords
// of a curve, and cut a little nearer to the block than the strip does.
pub spec fn misses_blocks(line: [Point], thickness: F64, blocks: [Point], rays: [Size]) -> Bool {
  blocks.size == rays.size and every at in 0..blocks.size {
    every piece in 0..line.size - 1 {
      piece == rays[at] - 1
        or piece == rays[at]
        or polyline.distance_to_piece(line, piece, blocks[at]) >= 0.999 * thickness / 2.0
    }
  }
}

pub fn is_clear(line: [Point], thickness: F64, blocks: [Point], rays: [Size]) -> Bool {
  require blocks.size == rays.size

  claim result
    == (not polyline.meets_itself(line, thickness) and misses_blocks(line, thickness, blocks, rays))

  if polyline.meets_itself(line, thickness) { return false }
  for at, block in blocks {
    for piece in 0..line.size - 1 {
      if rays[at] - 1 <= piece <= rays[at] { continue }
      if not (polyline.distance_to_piece(line, piece, block) >= least_distance(thickness)) {
        return false
      }
    }
  }

  true
}
