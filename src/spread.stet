// How far off the curve a plan's rib could be, going by pieces that were bent alike and ended
// apart.
import ./caution
import ./form { Form, Trial }
import ./job { Stock }
import ./pieces { Reading }
import ./polyline { Point }
import ./springback
import ./wood { Layers }

// The largest of the plan's `miss`, and those of its strip in the wood that opened least and most.
// Returns none if no two pieces were bent alike.
pub fn of(
  stock: Stock,
  layers: Layers,
  jig: Form,
  trial: Trial,
  positions: [Point],
  miss: F64,
) -> F64? {
  claim (result is none) == every batch in stock.pieces.batches { batch.relaxed.size == 1 }
  claim if result is some(spread) { not (spread < miss) }

  if stock.pieces.batches.all(batch => batch.relaxed.size == 1) { return none }

  var furthest = miss
  for reading in [Reading.smallest, :largest] {
    (other, released) = jig.in_other_wood(trial, springback.of(stock, layers, reading))
    safe = caution.figures(other, released, positions)
      else panic("the strip rests on its blocks however it springs back")
    furthest = max(furthest, safe.worst_miss)
  }

  furthest
}
