// Proposes marks on the builder's tape for a form's blocks.
//
// A block that slides along the strip hardly changes the rib, but one that moves across it does. So
// the nearest mark isn't always the best, and one a little further along may be right on the
// strip's face. The baseline goes through the end blocks, so sliding those brings other marks onto
// the face.
import vectors { vec2 }
import ./form { Form, Trial }
import ./polyline { Point }
import ./rounding { off_baseline }
import ./tape { Tape }

// A block may go this many marks each way from its nearest one.
const reach = 2

// A move that does no harm, such as along the strip, counts for this share of one that does.
const harmless_share = 0.1

// Bending the strip is slow, so only the most promising few layouts are offered.
const shortlist = 8

// Where the search left a block, the strip's normal there, and how far the strip is clear of it.
data Spot { position: Point, normal: Point, gap: F64 }

// An idle block does no harm so long as it stays clear.
fn Spot.cost_of(self, position: Point) -> F64 {
  move = position - @position
  across = move.dot(@normal)
  harm = if @gap > 0.0 { max(across - @gap, 0.0) } else { across }
  harm * harm + move.scale(harmless_share).length_squared()
}

// Returns lists of positions for the trial's blocks. On each list's own baseline, they're all
// marks. The first has each block's nearest, and the most promising come next.
pub fn layouts(tape: Tape, form: Form, trial: Trial) -> List<List<Point>> {
  positions = form.block_positions(trial)
  spots = List.filled_by(positions.size, at => Spot {
    position: positions[at],
    normal: polyline.normal(trial.shape.line, trial.blocks[at].ray),
    gap: trial.shape.contacts[at].gap(),
  })

  var found = List<List<Point>>()
  for first in -2 * reach..=2 * reach {
    for last in -2 * reach..=2 * reach {
      ends = [slid(tape, spots[0], first), slid(tape, spots[spots.size - 1], last)]
      if along_face(tape, spots, ends) is some(layout) { found.push(layout) }
    }
  }

  found.sort_by(layout => List.filled_by(spots.size, at => spots[at].cost_of(layout[at])).sum())
  nearest = rounding.on_baseline(positions).map(position => tape.snapped(position))
  [off_baseline(nearest, positions)] + found.first_items(shortlist)
}

fn slid(tape: Tape, spot: Spot, half_marks: Int) -> Point {
  spot.position - spot.normal.perpendicular().scale(tape.inches_at(half_marks) / 2.0)
}

// Gives each block its best mark that's past the block before, on a baseline through `ends`.
// Returns none if the blocks are too close together for that.
fn along_face(tape: Tape, spots: [Spot], ends: [Point]) -> List<Point>? {
  var layout: List<Point> = [ends[0]]
  for at in 1..spots.size {
    spot = spots[at]
    middle = tape.snapped(rounding.on_baseline([ends[0], spot.position, ends[1]])[1])
    var marks = List<Point>()
    for x in -reach..=reach {
      for y in -reach..=reach {
        marks.push(middle + vec2(tape.inches_at(x), tape.inches_at(y)))
      }
    }

    if at == spots.size - 1 { marks.retain(mark => mark.y == 0.0) }
    before = layout[at - 1]
    mark = try off_baseline(marks, ends)
      .filter(mark => (mark - before).cross(spot.normal) > tape.inches_at(1) / 2.0)
      .min_by(mark => spot.cost_of(mark))
    layout.push(mark)
  }

  layout
}
