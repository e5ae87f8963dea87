// Moves the blocks until the rib springs back to the wanted curve.
//
// The first form is only right for a strip that follows it everywhere. A real one takes its own
// path between the blocks, and stands off them where there's no clamp. This is the
// Levenberg-Marquardt method: nudge each block, see how the released rib moves, and solve for the
// best move of them all.
import parallel
import ./banded { Matrix }
import ./form { Form, Trial }
import ./polyline { Point }
import ./strip { clamp_count }

const max_rounds = 12
const nudge = 1e-6            // A share of the strip's length.
const worthwhile_gain = 0.05  // A share of the misfit.

// Sliding the whole form changes the rib very little, so without a slight pull back to the guide,
// the working blocks can wander inches from the idle ones for a tiny gain.
const tether = 3e-5

// Stops once the rib meets `goal`, since closer than that only chases small errors in
// the builder's points. The clamps stay on the blocks that they're on.
pub fn correct(form: Form, take trial: Trial, goal: F64) -> Trial {
  claim clamp_count(result.blocks) == clamp_count((old trial).blocks)
  claim if form.gave(old trial) { form.gave(result) }

  var best = trial
  for _ in 0..max_rounds {
    if form.meets_goal(best, goal) { break }
    before = best.misfit()
    best = improved(form, best) else break
    if best.misfit() > before * (1.0 - worthwhile_gain) { break }
  }

  best
}

// How far each point of the rib moves for a unit move of one block.
type Lever { block: Size, effect: List<Point> }

fn levers(form: Form, trial: Trial) -> List<Lever> {
  parallel
    .filled_by(trial.blocks.size, block => lever_at(form, trial, block))
    .filter_map(found => found)
}

// An idle block has no effect, so it stays where it is.
fn lever_at(form: Form, trial: Trial, block: Size) -> Lever? {
  if trial.shape.contacts[block] is :clear(_) { return none }
  distance = nudge * form.guide.length
  var blocks = copy trial.blocks
  blocks[block].offset += distance
  nudged = try form.bend(blocks, trial.shape)
  effect = List.filled_by(
    trial.misses.size,
    at => (nudged.misses[at] - trial.misses[at]).scale(1.0 / distance),
  )
  Lever { block, effect }
}

fn overlap(a: [Point], b: [Point]) -> F64 {
  var total = 0.0
  for at, point in a { total += point.dot(b[at]) }
  total
}

// Returns none if no move of the blocks gives a better fit.
fn improved(form: Form, trial: Trial) -> Trial? {
  claim if result is some(better) { clamp_count(better.blocks) == clamp_count(trial.blocks) }
  claim if result is some(better) and form.gave(trial) { form.gave(better) }

  all = levers(form, trial)
  var matrix = Matrix(all.size, all.size)
  for row, lever in all {
    for column in 0..=row {
      matrix.add(row, column, overlap(lever.effect, all[column].effect))
    }
  }

  // Damping is the same for every block, so that one with little effect isn't moved a long way.
  points_per_block = F64(trial.misses.size) / F64(trial.blocks.size)
  right_side = all.map(lever => {
    -overlap(lever.effect, trial.misses)
      - tether * points_per_block * trial.blocks[lever.block].offset
  })

  for damping in [0.0, 1e-3, 3e-2, 1.0] {
    var damped = copy matrix
    for row in 0..all.size { damped.add(row, row, (tether + damping) * points_per_block) }
    moves = damped.solve(right_side) else continue
    var blocks = copy trial.blocks
    for at, lever in all { blocks[lever.block].offset += moves[at] }
    if form.bend(blocks, trial.shape) is some(moved) and moved.misfit() < trial.misfit() {
      return moved
    }
  }

  none
}
