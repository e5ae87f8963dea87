import ./drawn { usual_job }
import ./helpers { arc, form_for, job_for }
import ./job { Job }

fn first_layouts(tape: Tape, job: Job) -> (List<Point>, List<List<Point>>) {
  form = form_for(job)
  trial = form.first_trial() else panic("not bent")
  (form.block_positions(trial), layouts(tape, form, trial))
}

test "every layout is on the marks, with each block near where it was" (seed: u16, tape: Tape) {
  (exact, found) = first_layouts(tape, usual_job(seed).job)
  for rank, layout in found {
    expect layout.size == exact.size
    expect rounding.on_baseline(layout).all(position => tape.has(position))
    most = 2.0.sqrt() * tape.inches_at(1) * if rank == 0 { 0.5 } else { 2.5 }
    for at, position in layout { expect (position - exact[at]).length() <= most }
  }
}

test "a layout with slides is much closer to the strip's face than the nearest marks are" {
  (exact, found) = first_layouts(:eighths, job_for(arc(20.375, 120.0, 24)))
  center = (exact[1] + exact[13]).scale(0.5)
  inward = polyline.unit(center - exact[7])
  furthest = found.map(layout => {
    offs =
      layout[1..14].map(position => (position - exact[7] - inward.scale(15.625)).length() - 15.625)
    offs.map(off => off.abs()).max() else panic("no blocks")
  })

  expect furthest[0] > 0.05 and furthest[1] < 0.025
}
