import math { pi }
import random
import ./helpers { arc, is_within_percent }

test "a half circle's energy is its length over twice its radius squared" {
  guide = Guide(arc(10.0, 180.0, 1000))
  offset = each(0.0, -5.0, 30.0)
  radius = 10.0 + offset
  expect is_within_percent(guide.energy(List.filled(1001, offset)), pi / (2.0 * radius), 0.11)
}

test "the derivatives match small differences" (seed: u16) {
  guide = Guide(arc(4.0, 120.0, 7))
  var rng = random.new(seed)
  offsets = List.filled_by(8, _ => rng.float() - 0.5)
  (first, second) = guide.derivatives(offsets)
  for at in 0..8 {
    var above = copy offsets, below = copy offsets
    above[at] += 1e-6
    below[at] -= 1e-6
    expect first[at].is_near((guide.energy(above) - guide.energy(below)) / 2e-6, 1e-7)
    for row in at..min(at + 3, 8) {
      change = guide.derivatives(above).0[row] - guide.derivatives(below).0[row]
      expect second.at(row, at).is_near(change / 2e-6, 1e-7)
    }
  }
}
