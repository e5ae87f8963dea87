// How much of a bend the wood keeps when the clamps come off. A bend is one over the centerline's
// radius, in inches, and a reverse bend is treated alike.
import ./inches
import ./job { Stock }
import ./pieces { Reading }
import ./wood { Layers }

// A bend that a test piece tells of, and the share of it that's kept.
data Knot { given: F64, share: F64 }

fn Knot.kept(self) -> F64 { @given * @share }

// The gentlest knot comes first. Between two knots, the bend kept goes in a straight line against
// the bend given. Beyond them all, the nearest one's share holds.
pub type Springback { knots: List<Knot> }

// A layer is strained as a solid strip is at 1/`layers` of its bend, and would open as that does.
// But the glue makes the layers act as one beam, which is `layers` squared times as stiff as the
// loose stack, so the rib opens that many times less.
pub fn of(stock: Stock, layers: Layers, reading: Reading = :mean) -> Springback {
  to_centerline = inches.to_float(stock.thickness) / 2.0
  knots = stock.pieces.batches.reversed().map(batch => {
    bent = inches.to_float(batch.bent) + to_centerline
    relaxed = batch.relaxed_by(reading) + to_centerline
    Knot {
      given: F64(layers) / bent,
      share: 1.0 - (1.0 - bent / relaxed) / (F64(layers) * F64(layers)),
    }
  })

  Springback { knots }
}

// The share that's kept of this bend on the form.
pub fn Springback.share_of(self, given: F64) -> F64 { @share_at(given.abs(), knot => knot.given) }

// The share that's kept by a stretch whose bend runs evenly from `leeway` under `given` to as much
// over it. The bend kept can all but jump between two pieces, and then the stretch's middle alone
// would count the jump for all of the stretch, or for none of it.
pub fn Springback.share_around(self, given: F64, leeway: F64) -> F64 {
  if @knots.size == 1 { return @knots[0].share }
  bend = given.abs()
  (low, high) = (bend - min(leeway, bend), bend + min(leeway, bend))
  first = @knots.partition_point(knot => knot.given <= low)
  passed = @knots[first..].partition_point(knot => knot.given < high)
  if passed == 0 { return @share_of(bend) }

  var from = Knot { given: low, share: @share_of(low) }, kept = 0.0
  for to in @knots[first..first + passed] + [Knot { given: high, share: @share_of(high) }] {
    kept += (to.given - from.given) * (from.kept() + to.kept()) / 2.0
    from = to
  }

  kept / (high - low) / bend
}

// The share that's kept of the bend on the form that ends as this one.
pub fn Springback.share_ending_at(self, kept: F64) -> F64 {
  @share_at(kept.abs(), knot => knot.kept())
}

// Finds the place on the knots' line where `measure` comes to `bend`.
fn Springback.share_at(self, bend: F64, measure: fn(Knot) -> F64) -> F64 {
  next = @knots.partition_point(knot => measure(knot) < bend)
  if next == 0 { return @knots[0].share }
  gentler = @knots[next - 1]
  harder = @knots.get(next) else return gentler.share
  along = (bend - measure(gentler)) / (measure(harder) - measure(gentler))
  kept = (1.0 - along) * gentler.kept() + along * harder.kept()
  kept / ((1.0 - along) * gentler.given + along * harder.given)
}
