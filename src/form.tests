import ./helpers { arc, form_for, is_within_percent, job_for, wineglass }

test "a round rib's form is tighter by the springback" {
  form = form_for(job_for(arc(20.375, 120.0, 12)))
  trial = form.first_trial() else panic("not bent")
  expect form.block_rays.size == 15

  // The strip's own curvature ripples from block to block, so this measures the blocks' circle.
  on_blocks = form.block_rays.map(ray => trial.shape.line[ray])
  chord = (on_blocks[13] - on_blocks[1]).length()
  expect is_within_percent(chord, 2.0 * 16.0 * 75.0.to_radians().sin(), 0.01)
  expect is_within_percent(
    inches.to_float(form.tightest_bend(trial.shape.line).radius),
    15.625,
    0.5,
  )
  expect trial.worst_miss() < 0.005
}

// Small-bend theory gives no force here. A real strip is in compression, and tries to leave the
// form.
test "the middle of a round form has to pull by half the curvature cubed" {
  form = form_for(job_for(arc(20.375, 120.0, 48)))
  trial = form.first_trial() else panic("not bent")
  spacing = 20.0 * 10.0.to_radians()
  expect trial.shape.contacts[7] is :touching(force)
    and is_within_percent(force, -spacing / (2.0 * 16.0.powi(3)), 1.0)
}

test "a form that ignores springback misses by inches" {
  var form = form_for(job_for(arc(20.375, 120.0, 12)))
  form.kept_share *= 0.8
  expect (form.first_trial() else panic("not bent")).worst_miss() > 1.0
}

test "a rib with a hollow comes out close, solid or glued" {
  form = form_for(job_for(wineglass(20)), each(1, 4))
  trial = form.first_trial() else panic("not bent")
  expect trial.worst_miss() < 0.05
  expect form.tightest_bend(trial.shape.line).nearest_block == 9
}

// This form's true radius is 15.625.
test "no form is easier than the curve allows, less what the tolerance can hide" {
  form = form_for(job_for(arc(20.375, 120.0, 12)))
  expect 15_625_000 < form.easiest_radius(0.001) < 16_500_000
  expect 16_500_000 < form.easiest_radius(0.125) < 20_000_000
  expect form.easiest_radius(10.0) == inches.at_most(F64.infinity())
}
