import ./helpers { arc, form_for, job_for, wineglass }
import ./job { Job }

const eighth = Aim { tolerance: 0.125, least_radius: 1 }

// One letter for each block: C has a clamp, p pushes, and a dot is idle.
fn picture(trial: Trial) -> Text {
  var letters = ""
  for at, contact in trial.shape.contacts {
    letters.push(
      if trial.blocks[at].is_clamped { 'C' } else if contact is :clear(_) { '.' } else { 'p' }
    )
  }

  letters
}

// The best form that a shop has the clamps for.
fn place(form: Form, owned: Int, aim: Aim) -> Trial? {
  options(form, aim).first_where(trial => clamp_count(trial.blocks) <= owned)
}

fn round_form(degrees: F64) -> Form {
  form_for(Job { ..job_for(arc(20.0, degrees, 12)), blocks: 11 })
}

test "a gentle arc takes a clamp at each end, and stands off its middle blocks" {
  trial = place(round_form(60.0), 20, eighth) else panic("not held")
  expect picture(trial) == "Cp.......pC"
  expect trial.worst_miss() <= 0.0625
}

test "a deeper arc takes a third clamp, if the shop has one" {
  form = round_form(120.0)
  three = place(form, 3, eighth) else panic("not held")
  expect clamp_count(three.blocks) == 3 and three.worst_miss() <= 0.0625
  two = place(form, 2, eighth) else panic("not held")
  expect clamp_count(two.blocks) == 2 and two.worst_miss() > 0.125
}

test "one clamp can't hold a strip around an arc" {
  expect place(round_form(120.0), each(0, 1), eighth) is none
}

// These are the misses from trying every choice of blocks, which takes too long to do here.
test "the search comes close to the best choice of blocks" {
  (owned, best) = each((2, 0.086), (4, 0.022), (5, 0.019))
  form = form_for(Job { ..job_for(wineglass(20)), blocks: 11 })
  trial = place(form, owned, Aim { ..eighth, tolerance: 0.01 }) else panic("not held")
  expect clamp_count(trial.blocks) <= owned and trial.worst_miss() < 1.2 * best
}

test "a clamp isn't saved at the cost of a harder bend than the wood takes" {
  form = round_form(90.0)
  free = place(form, 20, eighth) else panic("not held")
  least_radius = form.tightest_bend(free.shape.line).radius + 1000
  careful = place(form, 20, Aim { ..eighth, least_radius }) else panic("not held")
  expect form.tightest_bend(careful.shape.line).radius >= least_radius
  expect clamp_count(careful.blocks) > clamp_count(free.blocks)
}
