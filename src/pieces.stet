// The builder's test pieces, gathered by the radius that they were bent to.
import ./inches { Length }

// A piece of the stock was bent to one inside radius, and relaxed to another.
pub data TestPiece { bent: Length, relaxed: Length } where bent <= relaxed

// The pieces that were bent to one radius count as one, at the mean of their relaxed radii.
pub data Batch { bent: Length, relaxed: List<Length> }

fn Batch.total(self) -> i128 { @relaxed.sum(radius => i128(radius)) }

// Which relaxed radius stands for a batch. A plan goes by the mean.
pub type Reading = smallest | mean | largest

// In inches.
pub fn Batch.relaxed_by(self, reading: Reading) -> F64 {
  match reading {
    :smallest => inches.to_float(@relaxed.min() else panic("a batch has pieces"))
    :mean => F64(@total()) / F64(@relaxed.size) / F64(inches.per_inch)
    :largest => inches.to_float(@relaxed.max() else panic("a batch has pieces"))
  }
}

// Compares the means exactly.
fn Batch.ends_tighter_than(self, other: Batch) -> Bool {
  @total() * i128(other.relaxed.size) < other.total() * i128(@relaxed.size)
}

// The tightest batch comes first, and each one's mean is less than the next one's.
pub type Pieces { pub readonly batches: List<Batch> }
  claim @batches.size >= 1
  claim every at in 1..@batches.size { @batches[at - 1].bent < @batches[at].bent }
  claim every at in 1..@batches.size { has_smaller_mean(@batches[at - 1], @batches[at]) }

spec fn has_smaller_mean(batch: Batch, other: Batch) -> Bool {
  batch.relaxed.sum() * other.relaxed.size < other.relaxed.sum() * batch.relaxed.size
}

// The bent radii of two neighboring batches, where the tighter one didn't end tighter.
pub data OutOfOrder { tighter: Length, gentler: Length }

// Fails with the tightest two neighbors that are out of order.
pub fn gather(given: [TestPiece]) -> Pieces {
  require given.size >= 1

  claim if succeeds {
    every piece in given {
      any batch in result.batches {
        batch.bent == piece.bent and batch.relaxed.has(piece.relaxed)
      }
    }
  }

  batched(in_order(given))
}

fn batched(radii: [(Length, Length)]) -> Pieces {
  require radii.size >= 1
  proved require every at in 1..radii.size { radii[at - 1].0 <= radii[at].0 }

  claim if succeeds {
    every pair in radii {
      any batch in result.batches { batch.bent == pair.0 and batch.relaxed.has(pair.1) }
    }
  }

  runs = radii.chunks_by(pair => pair.0)
  batches = runs.map(run => Batch { bent: run[0].0, relaxed: run.map(pair => pair.1) })
  proof each_is_in_a_run(radii)
  proof runs_widen(radii)
  prove every at in 1..batches.size { batches[at - 1].bent < batches[at].bent }
  prove every at in 0..runs.size {
    every pair in runs[at] { batches[at].relaxed.has(pair.1) }
  }

  for at in 1..batches.size {
    if not batches[at - 1].ends_tighter_than(batches[at]) {
      fail OutOfOrder { tighter: batches[at - 1].bent, gentler: batches[at].bent }
    }
  }

  Pieces { batches }
}

fn in_order(given: [TestPiece]) -> List<(Length, Length)> {
  given.map(piece => (piece.bent, piece.relaxed)).sorted()
}

// Nothing else of the pieces goes into a job, so their order can't change its answer.
pub proof fn order_is_ignored(given: [TestPiece], shuffled: [TestPiece]) {
  require given.size >= 1, is_permutation(given, shuffled)

  claim if gather(given) returns found { gather(shuffled) returns same and identical(same, found) }
  claim if gather(given) fails OutOfOrder { tighter, gentler } {
    gather(shuffled) fails OutOfOrder { tighter: t, gentler: g } and t == tighter and g == gentler
  }

  permutation_map(given, shuffled, piece => (piece.bent, piece.relaxed))
  prove is_permutation(in_order(given), in_order(shuffled))
  prove identical(in_order(given), in_order(shuffled))
}

proof fn each_is_in_a_run(radii: [(Length, Length)]) {
  decreases radii.size
  claim every pair in radii {
    any run in radii.chunks_by(other => other.0) { run.has(pair) and run[0].0 == pair.0 }
  }

  if radii.size > 0 {
    each_is_in_a_run(radii[radii.chunks_by(other => other.0)[0].size..])
  }
}

proof fn runs_widen(radii: [(Length, Length)]) {
  require every at in 1..radii.size { radii[at - 1].0 <= radii[at].0 }
  decreases radii.size

  spec runs = radii.chunks_by(pair => pair.0)
  claim every at in 1..runs.size { runs[at - 1][0].0 < runs[at][0].0 }

  if radii.size > 0 { runs_widen(radii[runs[0].size..]) }
}
