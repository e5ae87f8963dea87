import random

fn gather_radii(radii: [(Length, Length)]) -> Pieces {
  gather(radii.map(((bent, relaxed)) => TestPiece { bent, relaxed }))
}

test "pieces with one bent radius count as one, at their mean" {
  batches = gather_radii([(12, 15), (24, 32), (12, 14)]).batches
  expect batches == [Batch { bent: 12, relaxed: [14, 15] }, Batch { bent: 24, relaxed: [32] }]
  expect Reading.all.map(reading => batches[0].relaxed_by(reading)) == [14e-6, 14.5e-6, 15e-6]
}

test "the tightest two neighbors that are out of order are named" {
  expect gather_radii([
    (120, 145),
    (100, 140),
    (240, 320),
    (100, 150),
    (300, 310),
  ]) fails OutOfOrder { tighter: 100, gentler: 120 }
  expect gather_radii([(30, 31), (10, 12), (24, 32)]) fails OutOfOrder { tighter: 24, gentler: 30 }
}

test "only the means have to be in order, and they aren't rounded" {
  expect gather_radii([(10, 11), (10, 17), (12, 15)]) succeeds
  expect gather_radii([(10, 14), (12, 14), (12, 14), (12, 15)]) succeeds
  expect gather_radii([(10, 14), (10, 15), (10, 15), (12, 15)]) succeeds
  expect gather_radii([(10, 14), (10, 15), (12, 14), (12, 14), (12, 15)]) fails OutOfOrder { .. }
}

// With so few, pieces often share a radius or a mean.
type Small = Int where 1 <= it <= 4
type Some = List<(Small, Small)> where 1 <= it.size <= 8

test "in any order, each piece is in its batch, unless the means are out of order" (
  sizes: Some,
  seed: u16,
) {
  var given = sizes.map(((bent, more)) => TestPiece { bent, relaxed: bent + more - 1 })
  var expected = List<Batch>(), wrong: OutOfOrder? = none
  for bent in 1..=4 {
    relaxed = given.filter(piece => piece.bent == bent).map(piece => piece.relaxed).sorted()
    if relaxed.is_empty() { continue }
    if wrong is none and expected.last() is some(before) {
      if 840 * before.relaxed.sum() / before.relaxed.size >= 840 * relaxed.sum() / relaxed.size {
        wrong = OutOfOrder { tighter: before.bent, gentler: bent }
      }
    }

    expected.push(Batch { bent, relaxed })
  }

  var rng = random.new(seed)
  rng.shuffle(edit given)
  found = gather(given) catch pair {
    expect wrong == pair
    return
  }

  expect wrong is none and found.batches == expected
}
