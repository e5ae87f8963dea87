// Allows for the solver's own error in a plan's miss and its tightest bend.
//
// The search cuts the strip into a few hundred pieces, for speed. So its strip is bent once more
// with each piece cut in two, which takes away about three quarters of the error. What's left is
// then a third of the change, and a half is allowed for it.
import ./form { Bend, Form, Trial }
import ./inches { Distance }
import ./polyline { Point }
import ./rounding

pub data Figures { worst_miss: F64, tightest: Bend }

const error_left = 0.5

// The figures are never better than the trial's own. They're for blocks that are set as finely as a
// plan ever prints them. Returns none if the finer strip won't rest on those.
pub fn figures(form: Form, trial: Trial, positions: [Point]) -> Figures? {
  claim if result is some(safe) { not (safe.worst_miss < trial.worst_miss()) }
  claim if result is some(safe) { not (safe.worst_miss < form.overall_miss(trial)) }
  claim if result is some(safe) {
    safe.tightest.radius <= form.tightest_bend(trial.shape.line).radius
  }

  line = trial.shape.line
  bend = form.tightest_bend(line)
  own_miss = form.overall_miss(trial)
  if is_all_but_straight(line) { return Figures { worst_miss: own_miss, tightest: bend } }

  (finer_form, on_blocks) = try form.cut_finer(trial)
  finer = try finer_form.shifted(on_blocks, rounding.errors(positions, rounding.most_places))

  misses = List.filled_by(finer.misses.size, at => {
    finer.misses[at].length() + error_left * (finer.misses[at] - trial.misses[at]).length()
  })

  (before, after) = (form.point_misses(trial), form.point_misses(finer))
  point_misses =
    List.filled_by(after.size, at => after[at] + error_left * (after[at] - before[at]).abs())

  worst_miss = (misses + point_misses).max() else panic("a rib has points")
  radius = radius_at_worst(bend.radius, finer_form.tightest_bend(finer.shape.line).radius)
  Figures {
    worst_miss: max(worst_miss, own_miss),
    tightest: Bend { ..bend, radius: min(radius, bend.radius) },
  }
}

// Such a strip has next to no error. And no force holds it to its blocks, so rounding would decide
// whether the finer one rests on them.
fn is_all_but_straight(line: [Point]) -> Bool {
  chord = [line[0], line[line.size - 1]]
  most_sag = 1e-4 * polyline.length(chord)
  line.all(point => polyline.distance_to_piece(chord, 0, point) <= most_sag)
}

// The change is taken as a share, so that no change in a huge radius can make it a sharp corner.
fn radius_at_worst(coarse: Distance, finer: Distance) -> Distance {
  if finer <= 0 or finer >= coarse { return finer }
  change = F64(coarse - finer) / F64(coarse)
  inches.at_most(inches.to_float(finer) * (1.0 - error_left * change))
}
