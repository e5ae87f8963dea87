import ./helpers { arc, form_for, job_for, wineglass }
import ./job { Job }

test "blocks that were set for the wrong springback are moved to the right one" {
  job = job_for(arc(20.375, 120.0, 12))
  form = form_for(job)
  first = form.first_trial() else panic("not bent")

  // This opens the form by most of an inch at each end.
  var blocks = copy first.blocks
  for at, edit block in blocks { block.offset = 0.02 * F64(at - 7).powi(2) }
  wrong = form.bend(blocks, first.shape) else panic("not bent")
  expect wrong.worst_miss() > 0.25
  expect correct(form, wrong, 0.002).worst_miss() <= 0.002
}

test "a form with few blocks is corrected for the path between them" {
  form = form_for(Job { ..job_for(wineglass(20)), blocks: 9 })
  first = form.first_trial() else panic("not bent")
  expect correct(form, first, 0.0).worst_miss() < 0.8 * first.worst_miss()
}

test "a form that's close enough is left alone" {
  form = form_for(job_for(wineglass(20)))
  first = form.first_trial() else panic("not bent")
  expect correct(form, first, 0.05) == first
}
