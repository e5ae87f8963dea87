import random
import vectors { vec2 }
import ./bench { Bench, Peg }
import ./helpers { arc, form_for, is_within_percent, job_for, tested, wineglass }
import ./job { Stock }

test "a round rib's form is tighter by the springback" {
  form = form_for(job_for(arc(20.375, 120.0, 12)))
  trial = form.first_trial() else panic("not bent")
  expect form.block_rays.size == 15

  // The strip's own curvature ripples from block to block, so this measures the blocks' circle.
  on_blocks = form.block_rays.map(ray => trial.shape.line[ray])
  chord = (on_blocks[13] - on_blocks[1]).length()
  expect is_within_percent(chord, 2.0 * 16.0 * 75.0.to_radians().sin(), 0.01)
  expect is_within_percent(
    inches.to_float(form.tightest_bend(trial.shape.line).radius),
    15.625,
    0.5,
  )
  expect trial.worst_miss() < 0.005
}

// Small-bend theory gives no force here. A real strip is in compression, and tries to leave the
// form.
test "the middle of a round form has to pull by half the curvature cubed" {
  form = form_for(job_for(arc(20.375, 120.0, 48)))
  trial = form.first_trial() else panic("not bent")
  spacing = 20.0 * 10.0.to_radians()
  expect trial.shape.contacts[7] is :touching(force)
    and is_within_percent(force, -spacing / (2.0 * 16.0.powi(3)), 1.0)
}

test "a form that ignores springback misses by inches" {
  job = job_for(arc(20.375, 120.0, 12))
  var form = form_for(job)

  // This wood keeps four fifths as much.
  form.springback =
    springback.of(Stock { ..job.stock, pieces: tested([(11_625_000, 18_375_000)]) }, 1)
  expect (form.first_trial() else panic("not bent")).worst_miss() > 1.0
}

test "a rib with a hollow comes out close, solid or glued" {
  form = form_for(job_for(wineglass(20)), each(1, 4))
  trial = form.first_trial() else panic("not bent")
  expect trial.worst_miss() < 0.05
  expect form.tightest_bend(trial.shape.line).nearest_block == 9
}

// This form's true radius is 15.625.
test "no form is easier than the curve allows, less what the tolerance can hide" {
  form = form_for(job_for(arc(20.375, 120.0, 12)))
  expect 15_625_000 < form.easiest_radius(0.001) < 16_500_000
  expect 16_500_000 < form.easiest_radius(0.125) < 20_000_000
  expect form.easiest_radius(10.0) == inches.at_most(F64.infinity())
}

// Pieces whose centerlines were bent to 10 and 40, and opened to 12 and 60.
fn in_two_piece_oak(job: Job) -> Job {
  pieces = tested([(9_625_000, 11_625_000), (39_625_000, 59_625_000)])
  Job { ..job, stock: Stock { ..job.stock, pieces } }
}

test "each place is overbent by its own bend, so a rib with a hollow still comes out close" {
  form = form_for(in_two_piece_oak(job_for(wineglass(20))), each(1, 4))
  expect (form.first_trial() else panic("not bent")).worst_miss() < 0.05
}

// To end halfway between 1/60 and 1/12, the centerline is bent halfway between 1/40 and 1/10.
test "the easiest radius goes by the share at the rib's own bend" {
  form = form_for(in_two_piece_oak(job_for(arc(20.375, 120.0, 12))))
  expect 15_625_000 < form.easiest_radius(0.001) < 16_500_000
}

// This wood ends at a radius of about 20.2, whether it's bent to 18 or to 4. The hollow's face is
// tighter than that, but its centerline, at 20.375, isn't.
test "a hollow isn't taken to need the bend of its face" {
  job = Job { ..job_for(arc(20.0, 120.0, 12)), outside: :right }
  pieces = tested([(3_625_000, 19_824_000), (17_625_000, 19_825_000)])
  form = form_for(Job { ..job, stock: Stock { ..job.stock, pieces } })
  expect form.easiest_radius(0.001) > 17_700_000
}

test "blocks that are moved any way hold the strip as the model says" (seed: u16) {
  form = form_for(Job { ..job_for(arc(20.375, 120.0, 12)), blocks: 9 })
  trial = (form.first_trial() else panic("not bent")).without_slack()
  var rng = random.new(seed), positions = form.block_positions(trial)
  for edit position in positions { position += vec2(rng.float(), rng.float()).scale(0.125) }

  moved = form.with_blocks_at(trial, positions) else panic("not bent again")
  pegs = List.filled_by(positions.size, at => Peg {
    position: positions[at],
    is_clamped: trial.blocks[at].is_clamped,
    gap: 0.0,
  })

  rest = Bench { pegs, thickness: 0.75, stiffness: 1.0 }.rest()
  largest = rest.forces.map(force => force.abs()).max() else panic("no forces")
  for at, found in moved.form.block_positions(moved.trial) {
    contact = moved.trial.shape.contacts[at]
    expect (found - positions[at]).length() <= 1e-8
    expect contact.force().is_near(rest.forces[at], 0.005 * largest)
    expect contact.gap().is_near(rest.gaps[at], 0.001)
  }
}

test "two blocks can't all but meet, or change places" {
  form = form_for(job_for([vec2(0.0, 0.0), vec2(1.0, 0.0), vec2(2.0, 0.0)]))
  trial = form.first_trial() else panic("not bent")
  var positions = form.block_positions(trial)
  positions[5] = positions[4] - vec2(each(-0.01, 0.0, 0.1), 0.0)
  expect form.with_blocks_at(trial, positions) is none
}
