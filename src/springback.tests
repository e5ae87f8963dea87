import random
import ./helpers { tested }
import ./inches { Length, at_most, to_float }

fn oak(radii: [(Length, Length)]) -> Stock {
  Stock {
    width: 2_000_000,
    thickness: 1_000_000,
    tightest_radius: 10_000_000,
    thinnest_layer: 100_000,
    pieces: tested(radii),
  }
}

// The test piece's centerline went from a radius of 12 to 16.
test "a solid strip springs back like the test piece, and layers much less" {
  (stock, bend) = (oak([(11_500_000, 15_500_000)]), each(0.0, 0.01, 1.0 / 12.0, -0.3))
  expect of(stock, 1).share_of(bend) == 0.75 and of(stock, 1).share_ending_at(bend) == 0.75
  expect of(stock, 2).share_of(bend) == 0.9375
  expect of(stock, 5).share_of(bend).is_near(0.99, 1e-12)
}

// The centerlines went from 10 to 12.5, from 20 to a mean of 32, and from 40 to 80.
fn three_radii() -> Stock {
  oak([
    (9_500_000, 12_000_000),
    (19_500_000, 30_000_000),
    (19_500_000, 33_000_000),
    (39_500_000, 79_500_000),
  ])
}

test "the bend kept goes straight between pieces, and the share is steady beyond them" {
  (given, kept) = each(
    (0.01, 0.005),
    (0.025, 0.0125),
    (0.0375, 0.021875),
    (0.05, 0.03125),
    (0.06, 0.041),
    (0.1, 0.08),
    (0.5, 0.4),
  )

  (spring, sign) = (of(three_radii(), 1), each(1.0, -1.0))
  expect spring.share_of(sign * given).is_near(kept / given, 1e-12)
  expect spring.share_ending_at(sign * kept).is_near(kept / given, 1e-12)
}

test "n layers lose the share that a solid strip loses at 1/n of the bend, over n squared" {
  (layers, bend) = (each(2, 3, 7), 0.01 * F64(each(0..80)))
  solid_loss = 1.0 - of(three_radii(), 1).share_of(bend / F64(layers))
  loss = 1.0 - of(three_radii(), layers).share_of(bend)
  expect loss.is_near(solid_loss / F64(layers * layers), 1e-12)
}

// Each piece is from a millionth of an inch to a hundred inches wider than the last, on each count.
fn any_pieces(seed: u16) -> List<(Length, Length)> {
  var rng = random.new(seed), bent = 0, relaxed = 0, radii = List<(Length, Length)>()
  for _ in 0..rng.between(1, 6) {
    bent += at_most(10.0.pow(8.0 * rng.float() - 6.0)) + 1
    relaxed = max(relaxed, bent) + at_most(10.0.pow(8.0 * rng.float() - 6.0)) + 1
    radii.push((bent, relaxed))
  }

  radii
}

test "wood that's bent like a piece opens as that piece did" (seed: u16) {
  radii = any_pieces(seed)
  spring = of(oak(radii), 1)
  for (bent, relaxed) in radii {
    centerline = to_float(bent) + 0.5
    opened = centerline / spring.share_of(1.0 / centerline) - 0.5
    expect opened.is_near(to_float(relaxed), 1e-9)
  }
}

type FewLayers = Int where 1 <= it <= 9

test "wood that's bent harder never ends straighter, or tighter than it was bent" (
  seed: u16,
  layers: FewLayers,
) {
  radii = any_pieces(seed)
  spring = of(oak(radii), layers)
  var bends = List.filled_by(200, at => 0.001 * 1.05.powi(at))
  for (bent, _) in radii {
    for off in [-4e-7, 0.0, 4e-7] { bends.push(F64(layers) / (to_float(bent) + 0.5 + off)) }
  }

  // The margins are only for the floats' last digits.
  var before = 0.0
  for bend in bends.sorted_by(bend => bend) {
    kept = bend * spring.share_of(bend)
    expect before * (1.0 - 1e-14) <= kept <= bend * (1.0 + 1e-14)
    overbent = kept / spring.share_ending_at(kept)
    expect (overbent * spring.share_of(overbent)).is_near(kept, 1e-6 * kept)
    before = kept
  }
}

test "a stretch keeps the mean of what's kept along it" {
  (spring, bend) = (of(three_radii(), each(1, 2)), 0.005 * F64(each(1..50)))
  leeway = bend * each(0.0, 0.02, 0.9)
  bends = List.filled_by(1000, at => bend + leeway * (F64(at) - 499.5) / 500.0)
  mean = bends.sum(given => given * spring.share_of(given)) / 1000.0
  expect (bend * spring.share_around(-bend, leeway)).is_near(mean, 1e-7)
  expect spring.share_around(0.0, leeway) == spring.share_of(0.0)
}
