// Chooses the blocks that get clamps, for every number of clamps that a shop might own.
//
// It starts with a clamp on every block, where the strip is surest to stay on the form, and keeps
// taking away the one that's missed least. That makes a ladder of forms, with fewer clamps on each
// rung. A rung is a good choice and not always the best one, so if its rib is off, it tries moving
// each clamp along. By luck, that can end better with few clamps than with many.
import parallel
import ./correction { correct }
import ./form { Form, Setup, Trial }
import ./inches { Distance }
import ./marking
import ./strip { Block, clamp_count }
import ./tape { Tape }

// Correcting the form is slow, so only the most promising few changes get it.
const shortlist = 3

// The most that the rib may miss by, and the smallest inside radius that the wood survives.
pub data Aim { tolerance: F64, least_radius: Distance }

// The search aims for half the tolerance, and leaves the other half for the wood and the shop.
fn Aim.goal(self) -> F64 { @tolerance / 2.0 }

// These are in order, from best to worst.
type Grade = good | passable | too_tight | misses

fn Aim.grade(self, form: Form, trial: Trial) -> Grade {
  if not form.is_within(trial, @tolerance) { return :misses }
  if form.tightest_bend(trial.shape.line).radius < @least_radius { return :too_tight }
  if form.meets_goal(trial, @goal()) and follows_form(form, trial) { :good } else { :passable }
}

fn Aim.is_good(self, form: Form, trial: Trial) -> Bool { @grade(form, trial) == :good }

fn Aim.fewest_if_good(self, form: Form, trials: [Trial]) -> Int? {
  trials.filter(trial => @is_good(form, trial)).map(trial => clamp_count(trial.blocks)).min()
}

// A strip that's bent in the open, far from most of its blocks, is only right if the wood is even.
fn follows_form(form: Form, trial: Trial) -> Bool {
  not trial.shape.contacts.any(contact => contact is :clear(gap) and gap > form.thickness / 2.0)
}

// Lower is better. Within a grade, that's the closer rib, or the easier bend if both are too tight.
//
// A passable form mustn't win by saving clamps. But if it takes more than a good one would, those
// are spare clamps, which may buy a closer rib.
fn Aim.rank(self, form: Form, trial: Trial, fewest_if_good: Int?) -> (Int, F64) {
  uses_spares = fewest_if_good is some(fewest) and clamp_count(trial.blocks) > fewest
  grade = @grade(form, trial)
  match grade {
    :passable if uses_spares => (Int(Grade.good), trial.worst_miss())
    :too_tight => (Int(grade), -inches.to_float(form.tightest_bend(trial.shape.line).radius))
    else => (Int(grade), trial.worst_miss())
  }
}

// A small gain doesn't count, so that the search ends soon.
fn Aim.prefers(self, form: Form, trial: Trial, over: Trial) -> Bool {
  (grade, other) = (@grade(form, trial), @grade(form, over))
  if grade != other { return Int(grade) < Int(other) }
  if grade != :too_tight { return trial.misfit() < 0.95 * over.misfit() }
  radius = form.tightest_bend(over.shape.line).radius
  form.tightest_bend(trial.shape.line).radius > radius + radius.abs() / 100
}

// Returns the forms that it finds, with the best first, even if they miss the aim. There are none
// if it finds no way to hold the strip.
pub fn options(form: Form, aim: Aim) -> List<Trial> {
  claim every trial in result { form.gave(trial) }

  rungs = ladder(form, aim)
  by_rung = parallel.filled_by(rungs.size, at => {
    is_wasteful =
      rungs.get(at + 1) is some(next) and aim.is_good(form, rungs[at]) and aim.is_good(form, next)
    if is_wasteful { [] } else { options_from(form, rungs, at, aim) }
  })

  found = by_rung.flat_map(trials => trials)
  fewest_if_good = aim.fewest_if_good(form, found)
  found.sorted_by(trial => aim.rank(form, trial, fewest_if_good))
}

// The same, with the blocks on the tape's marks. Any form may be spoiled by that, so it's only then
// that one is known to have clamps that it doesn't need.
pub fn options_on(tape: Tape, form: Form, aim: Aim) -> List<Setup> {
  claim every setup in result { setup.is_from(form) }

  rungs = ladder(form, aim)
  by_rung = parallel.filled_by(rungs.size, at => {
    options_from(form, rungs, at, aim).filter_map(trial => on_marks(tape, form, trial, aim))
  })

  var found = by_rung.flat_map(setups => setups)
  fewest_if_good = aim.fewest_if_good(form, found.map(setup => setup.trial))
  found.retain(setup => {
    not aim.is_good(form, setup.trial) or fewest_if_good == clamp_count(setup.trial.blocks)
  })

  found.sorted_by(setup => aim.rank(form, setup.trial, fewest_if_good))
}

// A mark is far enough from where a block was to change the forces, the bend, the rib and even
// which blocks the strip touches. So the strip is bent again on the marks themselves. Returns none
// if it rests on none that are tried.
fn on_marks(tape: Tape, form: Form, trial: Trial, aim: Aim) -> Setup? {
  claim if result is some(setup) and form.gave(trial) { setup.is_from(form) }

  var best: Setup? = none
  for positions in marking.layouts(tape, form, trial) {
    moved = form.with_blocks_at(trial, positions) else continue
    if best is some(leader) and not aim.prefers(form, moved.trial, over: leader.trial) { continue }
    best = moved
    if aim.is_good(form, moved.trial) { break }
  }

  best.map(setup => Setup { ..setup, trial: setup.trial.without_slack() })
}

fn ladder(form: Form, aim: Aim) -> List<Trial> {
  claim every rung in result { form.gave(rung) }

  first = form.first_trial() else return []
  var rungs: List<Trial> = [correct(form, first, aim.goal()).without_slack()]
  while with_fewer(form, rungs[rungs.size - 1], aim) is some(next) { rungs.push(next) }
  rungs
}

fn with_fewer(form: Form, trial: Trial, aim: Aim) -> Trial? {
  best_of(form, trial, removals(trial), aim, clamp_count(trial.blocks) - 1)
}

// The forms for the shops that have enough clamps for this rung, but not for the one above it.
fn options_from(form: Form, rungs: [Trial], at: Size, aim: Aim) -> List<Trial> {
  claim if form.gave(rungs[at]) {
    every trial in result { form.gave(trial) }
  }

  rung = rungs[at]
  if aim.is_good(form, rung) { return [rung] }

  var found = List<Trial>()
  var owned = if at == 0 { rung.blocks.size } else { clamp_count(rungs[at - 1].blocks) - 1 }
  while owned >= clamp_count(rung.blocks) {
    (trial, most_used) = rearranged(form, rung, owned, aim)
    found.push(trial)

    // Any shop that would always have had a clamp to spare gets that same form.
    owned = min(owned - 1, most_used)
  }

  found
}

// Moves the clamps for as long as that helps, and leaves on the shelf any that the rib is good
// without. Also returns the most that were in use along the way.
fn rearranged(form: Form, start: Trial, owned: Int, aim: Aim) -> (Trial, Int) {
  claim if clamp_count(start.blocks) <= owned { clamp_count(result.0.blocks) <= owned }
  claim if form.gave(start) { form.gave(result.0) }

  var trial = start, most_used = clamp_count(start.blocks)
  while not aim.is_good(form, trial) {
    moved = best_of(form, trial, removals(trial) + moves(trial), aim, owned) else break
    if not aim.prefers(form, moved, over: trial) { break }
    trial = moved
    most_used = max(most_used, clamp_count(trial.blocks))
  }

  while aim.is_good(form, trial) {
    fewer = with_fewer(form, trial, aim) else break
    if not aim.is_good(form, fewer) { break }
    trial = fewer
  }

  (trial, most_used)
}

// Takes a clamp off one block, or puts one on another, or both.
data Change { off: Size?, on: Size? }

fn removals(trial: Trial) -> List<Change> {
  var changes = List<Change>()
  for at, block in trial.blocks {
    if block.is_clamped { changes.push(Change { off: at, on: none }) }
  }

  changes
}

// Each clamp may go to the nearest free block on either side, and a spare one to any idle block.
fn moves(trial: Trial) -> List<Change> {
  var changes = List<Change>()
  for at, block in trial.blocks {
    if trial.shape.contacts[at] is :clear(_) { changes.push(Change { off: none, on: at }) }

    if not block.is_clamped { continue }
    if trial.blocks[..at].find_last_where(other => not other.is_clamped) is some(before) {
      changes.push(Change { off: at, on: before })
    }

    if trial.blocks[at..].find_where(other => not other.is_clamped) is some(ahead) {
      changes.push(Change { off: at, on: at + ahead })
    }
  }

  changes
}

fn changed(blocks: [Block], change: Change) -> List<Block> {
  claim result.size == blocks.size
  claim every at in 0..blocks.size { result[at].ray == blocks[at].ray }

  var next = copy blocks
  if change.off is some(at) { next[at].is_clamped = false }
  if change.on is some(at) { next[at].is_clamped = true }
  next
}

// Makes the change that leaves the closest fit, and corrects the form for it. It skips any change
// that needs more than `most_clamps`.
//
// Each change is also tried with the blocks back on the guide, since earlier corrections may have
// left a block that's now needed too far from the strip to have any effect.
fn best_of(form: Form, trial: Trial, changes: [Change], aim: Aim, most_clamps: Int) -> Trial? {
  claim if result is some(chosen) { clamp_count(chosen.blocks) <= most_clamps }
  claim if result is some(chosen) and form.gave(trial) { form.gave(chosen) }

  on_guide = trial.blocks.map(block => Block { ..block, offset: 0.0 })
  var best: Trial? = none
  for blocks in [trial.blocks, on_guide] {
    allowed = changes
      .map(change => changed(blocks, change))
      .filter(next => clamp_count(next) <= most_clamps)
    prove if form.gave(trial) {
      every next in allowed { form.has_rays_of(next) }
    }

    var tried = parallel.map(allowed, next => form.bend(next, trial.shape)).filter_map(bent => bent)
    tried.sort_by(candidate => candidate.misfit())
    finalists = parallel.map(tried.first_items(shortlist), candidate => {
      correct(form, candidate, aim.goal()).without_slack()
    })

    for corrected in finalists {
      if aim.is_good(form, corrected) { return corrected }
      if best is some(leader) and not aim.prefers(form, corrected, over: leader) { continue }
      best = corrected
    }
  }

  best
}
