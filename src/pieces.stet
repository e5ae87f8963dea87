// The builder's test pieces, gathered by the radius that they were bent to.
import ./inches { Length }

// A piece of the stock was bent to one inside radius, and relaxed to another.
pub data TestPiece { bent: Length, relaxed: Length } where bent <= relaxed

// The pieces that were bent to one radius count as one, at the mean of their relaxed radii.
pub data Batch { bent: Length, relaxed: List<Length> }

fn Batch.total(self) -> i128 { @relaxed.sum(radius => i128(radius)) }

// Which relaxed radius stands for a batch. A plan goes by the mean.
pub type Reading = smallest | mean | largest

// In inches.
pub fn Batch.relaxed_by(self, reading: Reading) -> F64 {
  match reading {
    :smallest => inches.to_float(@relaxed.min() else panic("a batch has pieces"))
    :mean => F64(@total()) / F64(@relaxed.size) / F64(inches.per_inch)
    :largest => inches.to_float(@relaxed.max() else panic("a batch has pieces"))
  }
}

// Compares the means exactly.
fn Batch.ends_tighter_than(self, other: Batch) -> Bool {
  @total() * i128(other.relaxed.size) < other.total() * i128(@relaxed.size)
}

// There's at least one batch, and the tightest comes first.
pub type Pieces { pub readonly batches: List<Batch> }

// The bent radii of two neighboring batches, where the tighter one didn't end tighter.
pub data OutOfOrder { tighter: Length, gentler: Length }

// Fails with the tightest two neighbors that are out of order.
pub fn gather(given: [TestPiece]) -> Pieces {
  require given.size >= 1

  radii = given.map(piece => (piece.bent, piece.relaxed)).sorted()
  batches = radii
    .chunks_by(pair => pair.0)
    .map(run => Batch { bent: run[0].0, relaxed: run.map(pair => pair.1) })
  for at in 1..batches.size {
    if not batches[at - 1].ends_tighter_than(batches[at]) {
      fail OutOfOrder { tighter: batches[at - 1].bent, gentler: batches[at].bent }
    }
  }

  Pieces { batches }
}
