// Turns a job into a plan that keeps every rule, or into the reason why there's none.
//
// The search is a heuristic, which may do better with few clamps than with many. So it's run for
// every size of shop, whatever the job says, and the shop then takes the best plan that it has the
// clamps for.
import ./caution { Figures }
import ./clamping { Aim }
import ./clearance
import ./form { Bend, Form, Setup, Trial }
import ./inches { Distance }
import ./job { Job, Side }
import ./polyline { Point }
import ./promises { Basis, keeps_the_rules, makes_the_rib }
import ./rounding { Places, on_baseline }
import ./spread
import ./strip { Contact }
import ./wanted { Wanted }
import ./wood { Layers }

pub type Pounds = F64 where it >= 0.0

// What a block does. Where there's a clamp, the force is the clamp's pull toward the block.
pub type Role = pushes(Pounds) | clamped(Pounds) | idle(gap: F64)

// `position` is the point of the block that meets the strip. The first block is at the origin, and
// the last is on the x axis.
pub data Station { position: Point, role: Role }

pub data Plan {
  layers: Layers,
  stations: List<Station>,
  places: Places,  // The decimal places that the positions have to be given to, with no tape.
  tightest: Bend,
  worst_miss: F64,
  spread: F64?,  // Only advice. It's there if any two test pieces were bent alike.
  rib_length: F64,
  strip_length: F64,  // From the first block to the last, along the longer face, plus the run-on.
  run_on: F64,        // How far the rib goes past the last block, if it does.
  outside: Side,
  points_left_out: Size,
  basis: ProofOnly<Basis?> = proof_only(none),
}

pub fn Plan.clamp_count(self) -> Int { @stations.count(station => station.role is :clamped(_)) }

pub type Refusal =
  | no_curve(wanted.Flaw)
  | stray_point(wanted.GivenPoint)
  | too_tight(layers: Layers, bend: Bend)
  | not_held
  | collides
  | misses(by: F64)

// The number is the fewest with which the job gets a plan, or none if no number does.
pub data Refused { reason: Refusal, clamps_that_would_do: Int? }

pub fn make(job: Job) -> Plan {
  claim if succeeds { keeps_the_rules(job, result) }

  curve = wanted.through(job.points, job.outside) catch flaw {
    fail Refused { reason: :no_curve(flaw), clamps_that_would_do: none }
  }

  furthest = curve.furthest_point()
  if furthest.off > job.tolerance {
    fail Refused { reason: :stray_point(furthest), clamps_that_would_do: none }
  }

  found = survey(Job { ..job, clamps: job.blocks }, curve)
  prove every plan in found.plans { makes_the_rib(job, curve, plan) } by {
    unfold makes_the_rib(job, curve, plan) 1
    unfold makes_the_rib(Job { ..job, clamps: job.blocks }, curve, plan) 1
  }

  found.best_for(job.clamps) else fail Refused {
    reason: found.refusals[min(job.clamps, job.blocks)],
    clamps_that_would_do: found.fewest_clamps(),
  }
}

// A shop can always leave clamps on the shelf.
pub proof fn more_clamps_never_hurt(job: Job, more: Size) {
  require more >= job.clamps

  claim if make(job) returns plan {
    make(Job { ..job, clamps: more }) returns other and other.layers <= plan.layers
  }
}

// A shop gets a plan just when it has the number of clamps that a refusal names, or more.
pub proof fn advice_is_true(job: Job, clamps: Size) {
  claim if make(job) fails Refused { clamps_that_would_do, .. } {
    if make(Job { ..job, clamps }) returns _ {
      clamps_that_would_do is some(fewest) and clamps >= fewest
    }
  }

  claim if make(job) fails Refused { clamps_that_would_do: some(fewest), .. } {
    if clamps >= fewest { make(Job { ..job, clamps }) succeeds }
  }
}

// What the search comes to for each number of clamps. The plans of larger shops come first.
data Survey { plans: List<Plan> = [], refusals: Map<Int, Refusal> = Map() }

fn Survey.best_for(self, clamps: Int) -> Plan? {
  claim if result is some(chosen) {
    any plan in @plans { identical(plan, chosen) }
  }

  @plans.filter(plan => plan.clamp_count() <= clamps).min_by(plan => plan.layers)
}

fn Survey.fewest_clamps(self) -> Int? { @plans.map(plan => plan.clamp_count()).min() }

// Covers each shop that has up to the job's number of clamps.
fn survey(job: Job, curve: Wanted) -> Survey {
  claim every plan in result.plans { makes_the_rib(job, curve, plan) }

  var found = Survey {}, search = Search { job, curve }
  for clamps in reverse 0..=job.clamps {
    plan = search.in_fewest_layers(clamps) catch refusal {
      found.refusals[clamps] = refusal
      continue
    }

    found.plans.push(plan)
  }

  found
}

// Most shops try the same numbers of layers, so each attempt is kept.
type Search { job: Job, curve: Wanted, attempts: Map<Layers, Attempt> = Map() }
  claim every layers, attempt in @attempts { is_sound(@job, @curve, layers, attempt) }

// Doubles the layers until the strip survives, and then closes in on the fewest that do.
fn Search.in_fewest_layers(edit self, clamps: Int) -> Plan {
  claim identical(@job, old @job) and identical(@curve, old @curve)
  claim if succeeds { makes_the_rib(@job, @curve, result) }

  most = wood.most_layers(@job.stock)
  var too_few = 0, layers: Layers = 1
  loop {
    // Without these steps, the proof takes a long search through the code of `attempt`.
    invariant identical(@job, old @job) and identical(@curve, old @curve)
    invariant 0 <= too_few < layers <= most

    attempt = @attempt(layers)
    prove is_sound(@job, @curve, layers, attempt)
    var plan = attempt.plan_for(clamps) else {
      if not attempt.breaks_with(clamps) or layers == most { fail attempt.refusal_for(clamps) }
      too_few = layers
      layers = min(2 * layers, most)
      continue
    }

    prove any found in attempt.plans { identical(found, plan) }
    prove plan.layers == layers
    prove makes_the_rib(@job, @curve, plan)
    while plan.layers - too_few > 1 {
      invariant identical(@job, old @job) and identical(@curve, old @curve)
      invariant 0 <= too_few and plan.layers <= most and makes_the_rib(@job, @curve, plan)

      middle = (too_few + plan.layers) / 2
      thicker = @attempt(middle)
      prove is_sound(@job, @curve, middle, thicker)
      plan = thicker.plan_for(clamps) else {
        too_few = middle
        continue
      }

      prove any found in thicker.plans { identical(found, plan) }
      prove plan.layers == middle
    }

    return plan
  }
}

fn Search.attempt(edit self, layers: Layers) -> Attempt {
  proved require layers == 1 or layers * @job.stock.thinnest_layer <= @job.stock.thickness

  claim identical(@job, old @job)
    and identical(@curve, old @curve)
    and is_sound(@job, @curve, layers, result)

  if not @attempts.has(layers) { @attempts[layers] = attempt_with(@job, @curve, layers) }
  @attempts[layers]
}

// The forms that were found for one number of layers, with the best first in each list.
data Attempt {
  plans: List<Plan> = [],
  rejects: List<Reject> = [],
  past_limit: Refusal? = none,  // It's there if the curve itself is too tight.
}

data Reject { clamps: Int, refusal: Refusal }

spec fn is_sound(job: Job, curve: Wanted, layers: Layers, attempt: Attempt) -> Bool {
  every plan in attempt.plans { makes_the_rib(job, curve, plan) and plan.layers == layers }
}

fn Attempt.plan_for(self, clamps: Int) -> Plan? {
  claim if result is some(chosen) {
    any plan in @plans { identical(plan, chosen) }
  }

  @plans.first_where(plan => plan.clamp_count() <= clamps)
}

fn Attempt.breaks_with(self, clamps: Int) -> Bool {
  @past_limit is not none
    or @rejects.any(reject => reject.clamps <= clamps and reject.refusal is :too_tight(_, _))
}

// If there's no fit for a curve that's past the limit, the limit is the reason to give.
fn Attempt.refusal_for(self, clamps: Int) -> Refusal {
  best = @rejects.first_where(reject => reject.clamps <= clamps)?.refusal else Refusal.not_held
  if best is :not_held | :misses(_) { @past_limit else best } else { best }
}

// The hardest bend when the strip is clamped to every block. If the strip won't even rest there,
// the form's own curve stands in for it.
fn bend_to_follow(jig: Form) -> Bend {
  trial = jig.first_trial() else return jig.tightest_bend(jig.guide.points)
  jig.tightest_bend(trial.shape.line)
}

// Whether every rib within the tolerance is so far past the limit that a search would only waste
// time.
fn is_hopeless(jig: Form, aim: Aim) -> Bool {
  2 * jig.easiest_radius(aim.tolerance) < aim.least_radius
}

fn aim_for(job: Job, layers: Layers) -> Aim {
  Aim {
    tolerance: inches.to_float(job.tolerance),
    least_radius: wood.least_radius(job.stock, layers),
  }
}

fn attempt_with(job: Job, curve: Wanted, layers: Layers) -> Attempt {
  proved require layers == 1 or layers * job.stock.thinnest_layer <= job.stock.thickness

  claim is_sound(job, curve, layers, result)

  var attempt = Attempt {}
  jig = form.lay_out(job, curve, layers) else return attempt
  aim = aim_for(job, layers)

  // The search can ease a bend, as it should one that comes of rounded measurements.
  needed = bend_to_follow(jig)
  if needed.radius < aim.least_radius {
    attempt.past_limit = Refusal.too_tight(layers, needed)
    if is_hopeless(jig, aim) { return attempt }
  }

  for Setup { form, trial } in setups(job, jig, aim) {
    plan = checked_plan(job, curve, layers, form, trial) catch refusal {
      attempt.rejects.push(Reject { clamps: strip.clamp_count(trial.blocks), refusal })
      continue
    }

    attempt.plans.push(plan)
  }

  attempt
}

fn setups(job: Job, jig: Form, aim: Aim) -> List<Setup> {
  claim every setup in result { setup.is_from(jig) }

  if job.tape is some(tape) { return clamping.options_on(tape, jig, aim) }
  clamping.options(jig, aim).map(trial => Setup { form: jig, trial })
}

fn checked_plan(job: Job, curve: Wanted, layers: Layers, jig: Form, trial: Trial) -> Plan {
  proved require layers == 1 or layers * job.stock.thinnest_layer <= job.stock.thickness

  claim if succeeds and jig.is_for(job, curve, layers) and jig.gave(trial) {
    makes_the_rib(job, curve, result) and result.layers == layers
  }

  line = trial.shape.line
  aim = aim_for(job, layers)
  if trial.worst_miss() > aim.tolerance { fail Refusal.misses(trial.worst_miss()) }

  found = Figures { worst_miss: jig.overall_miss(trial), tightest: jig.tightest_bend(line) }
  check_figures(found, aim, layers)

  positions = jig.block_positions(trial)
  if job.tape is some(tape) and not on_baseline(positions).all(position => tape.has(position)) {
    fail Refusal.not_held
  }

  safe = caution.figures(jig, trial, positions) else fail Refusal.not_held
  check_figures(safe, aim, layers)

  run_on = jig.run_on(line)
  if not clearance.is_clear(
    polyline.extended(line, run_on),
    jig.thickness,
    positions,
    jig.block_rays,
  ) {
    fail Refusal.collides
  }

  // Rounding the positions mustn't use up what's allowed for the solver's error.
  aim_for_rounding = Aim {
    tolerance: aim.tolerance - (safe.worst_miss - found.worst_miss),
    least_radius: aim.least_radius + (found.tightest.radius - safe.tightest.radius),
  }

  prove every miss in jig.point_misses(trial) { miss <= safe.worst_miss }
  prove every miss in trial.misses { miss.length() <= safe.worst_miss }
  half = jig.thickness / 2.0
  Plan {
    layers,
    stations: stations(
      on_baseline(positions),
      trial.shape.contacts,
      wood.stiffness(job.stock, layers),
    ),
    places: rounding.places_needed(jig, trial, positions, aim_for_rounding),
    tightest: safe.tightest,
    worst_miss: safe.worst_miss,
    spread: spread.of(job.stock, layers, jig, trial, positions, safe.worst_miss),
    rib_length: curve.length,
    strip_length: run_on + max(
      polyline.length(polyline.offset(line, half)),
      polyline.length(polyline.offset(line, -half)),
    ),
    run_on,
    outside: curve.outside,
    points_left_out: curve.points.size - curve.points_kept,
    basis: proof_only(Basis { jig, trial, positions }),
  }
}

fn check_figures(figures: Figures, aim: Aim, layers: Layers) {
  claim succeeds
    == (figures.worst_miss <= aim.tolerance and figures.tightest.radius >= aim.least_radius)

  if not (figures.worst_miss <= aim.tolerance) { fail Refusal.misses(figures.worst_miss) }
  if figures.tightest.radius < aim.least_radius { fail Refusal.too_tight(layers, figures.tightest) }
}

fn stations(positions: [Point], contacts: [Contact], stiffness: F64) -> List<Station> {
  claim result.size == contacts.size
  claim every at in 0..contacts.size { identical(result[at].position, positions[at]) }
  claim every at in 0..contacts.size { (result[at].role is :clamped(_)) == contacts[at].pulls() }
  claim every at in 0..contacts.size {
    (result[at].role is :idle(_)) == (contacts[at] is :clear(_))
  }

  List.filled_by(contacts.size, at => Station {
    position: positions[at],
    role: role(contacts[at], stiffness),
  })
}

fn role(contact: Contact, stiffness: F64) -> Role {
  match contact {
    :clear(gap) => :idle(gap)
    :touching(force) if force < 0.0 => :clamped(-force * stiffness)
    :touching(force) => :pushes(force * stiffness)
  }
}
