// Moves a form's blocks to the marks on the builder's tape.
//
// A mark is far enough from where the search left a block to change the forces, the bend, the rib
// and even which blocks the strip touches. So the strip is bent again on the marks themselves.
import ./form { Form, Setup, Trial }
import ./rounding { off_baseline, on_baseline }
import ./tape { Tape }

// Returns none if the strip won't rest on the marks.
pub fn on_marks(tape: Tape, form: Form, trial: Trial) -> Setup? {
  positions = form.block_positions(trial)
  marks = on_baseline(positions).map(position => tape.snapped(position))
  moved = try form.with_blocks_at(trial, off_baseline(marks, positions))
  Setup { ..moved, trial: moved.trial.without_slack() }
}
