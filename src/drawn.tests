// Draws jobs at random, along with the true curves that their points were measured from.
import random
import vectors { vec2 }
import ./bench { Spot, Step, marks, marks_per_inch }
import ./helpers { job_for, measured, rounded_to_sixteenths, tested }
import ./inches { Length, at_most }
import ./job { BlockCount, Job, Side, Stock }
import ./polyline

// A half rib runs from the keel to the sheer, and a whole one from sheer to sheer.
type Rib = half | whole | wall_sided

pub data Drawn { job: Job, truth: List<Spot> }

fn bell(distance: F64) -> F64 { (-(distance / 7.0).powi(2)).exp() }

// Each side is 3 to 5 feet, with a steady sweep, a hard turn at the bilge, and often a hollow. A
// wall-sided one is straight above its bilge, where the strip may need no blocks at all.
fn true_curve(edit rng: random.Rng, rib: Rib) -> List<Spot> {
  side = 2 * rng.between(18, 30)
  (sweep, bilge, bilge_at) = match rib {
    :half => (0.02 * rng.float(), 0.05 + 0.07 * rng.float(), 0.4 + 0.4 * rng.float())
    :whole => (0.01 * rng.float(), 0.04 + 0.05 * rng.float(), 0.4 + 0.4 * rng.float())
    :wall_sided => (0.0, 0.03 + 0.07 * rng.float(), 0.15 + 0.2 * rng.float())
  }

  hollow = if rib != :wall_sided and rng.chance(0.5) { 0.05 * rng.float() } else { 0.0 }
  (inches, keel) = if rib == :whole { (2 * side, F64(side)) } else { (side, 0.0) }
  steps = List.filled_by(inches * 50 + 1, step => {
    along = (F64(step) / 50.0 - keel).abs()
    from_hollow = if rib == :whole { along } else { along - 6.0 }
    turn = bilge * bell(along - bilge_at * F64(side))
    Step { length: 0.02, curvature: hollow * bell(from_hollow) - turn - sweep }
  })

  marks(steps, 0.0, inches * marks_per_inch + 1)
}

fn job_with_defaults(edit rng: random.Rng, rib: Rib, marks_apart: Int) -> Drawn {
  truth = true_curve(edit rng, rib)
  stock = Stock {
    width: at_most(0.75 + rng.float()),
    thickness: at_most(0.5 + 0.5 * rng.float()),
    tightest_radius: at_most(2.0 + 10.0 * rng.float()),
    thinnest_layer: 125_000,
    pieces: tested([(10_000_000, at_most(10.0 + 4.0 * rng.float()))]),
  }

  // Half of the time, the points are drawn as a mirror image.
  flip = if rng.chance(0.5) { -1.0 } else { 1.0 }
  points = truth.chunks(marks_apart).map(chunk => vec2(chunk[0].x, flip * chunk[0].y))
  outside: Side = if flip > 0.0 { :left } else { :right }
  job = Job {
    stock,
    points: measured(points),
    outside,
    clamps: rng.between(5, 8),
    blocks: rng.between(11, 14),
  }

  Drawn { job, truth }
}

// A half rib in a shop with enough clamps for it.
pub fn usual_job(seed: u16) -> Drawn {
  var rng = random.new(seed)
  job_with_defaults(edit rng, :half, marks_apart: 2 * marks_per_inch)
}

// A usual job that's measured to sixteenths at every fourth inch, and the same job with more such
// points, each less than an inch past one of those.
pub fn sparse_and_crowded_jobs(seed: u16) -> (Job, Job) {
  Drawn { job, truth } = usual_job(seed)
  var rng = random.new(seed), sparse = List<Spot>(), crowded = List<Spot>()
  spots = rounded_to_sixteenths(truth)
  for stretch in spots[..spots.size - 1].chunks(4 * marks_per_inch) {
    sparse.push(stretch[0])
    crowded.push(stretch[0])
    crowded.extend(stretch[1..marks_per_inch - 1].filter(_ => rng.chance(0.1)))
  }

  end = spots.last_items(1)
  (
    Job { ..job, points: measured(sparse + end), outside: :left },
    Job { ..job, points: measured(crowded + end), outside: :left },
  )
}

// A usual job with one more point beside one of its own, which is off the true curve by up to the
// tolerance, on either side.
pub fn job_with_odd_point(seed: u16) -> Drawn {
  Drawn { job, truth } = usual_job(seed)
  var rng = random.new(seed), spots = truth.chunks(2 * marks_per_inch).map(chunk => chunk[0])
  after = rng.below(spots.size - 1)
  mark = 2 * marks_per_inch * after + rng.between(1, 6)
  across = (truth[mark + 1] - truth[mark - 1]).perpendicular()
  off = (0.06 + 0.06 * rng.float()) * if rng.chance(0.5) { 1.0 } else { -1.0 }
  spots.insert(after + 1, truth[mark] + across.scale(off / across.length()))

  flip = if job.outside == :right { -1.0 } else { 1.0 }
  points = measured(spots.map(spot => vec2(7.0 + spot.x, flip * spot.y - 3.0)))
  Drawn { job: Job { ..job, points }, truth }
}

// A usual or a round job with pieces at two to five radii, and up to three at each. Some radii are
// close together, so the bend kept may all but jump between them, or all but stand still.
pub fn job_with_pieces(seed: u16) -> Drawn {
  var rng = random.new(seed), radii = List<(Length, Length)>()
  Drawn { job, truth } = if rng.chance(0.7) { usual_job(seed) } else { round_job(seed) }
  var bent = 4.0 + 8.0 * rng.float(), relaxed = 0.0
  for _ in 0..rng.between(2, 5) {
    relaxed = max(bent * (1.1 + bent / 100.0 + 0.2 * rng.float()), relaxed + 0.01)
    off = 0.08 * relaxed * rng.float()
    offs: List<F64> = match rng.below(4) {
      0 => [-off, off]
      1 => [-off / 2.0, off, -off / 2.0]
      else => [0.0]
    }

    for by in offs { radii.push((at_most(bent), at_most(relaxed + by))) }
    bent *= 1.0
      + if rng.chance(0.25) { 0.1.pow(1.0 + 4.0 * rng.float()) } else { 0.1 + rng.float() }
  }

  Drawn { job: in_wood(job, radii), truth }
}

// A round job with two pieces that were bent all but alike. One ended tighter than the rib, and the
// other straighter.
pub fn job_with_jump(seed: u16) -> Drawn {
  var rng = random.new(seed)
  Drawn { job, truth } = round_job(seed)
  inside = 1.0 / polyline.curvature(truth, 5).abs() - 0.75
  jump = 0.02 + 0.15 * rng.float()
  gap = 0.001 * (0.3 + rng.float())
  radii: List<(Length, Length)> = [
    (at_most(0.75 * inside), at_most(inside * (1.0 - jump))),
    (at_most(0.75 * inside + gap) + 1, at_most(inside * (1.0 + jump))),
  ]

  Drawn { job: in_wood(job, radii), truth }
}

// It has the usual overhang too.
fn in_wood(job: Job, radii: [(Length, Length)]) -> Job {
  Job { ..job, overhang: 6_000_000, stock: Stock { ..job.stock, pieces: tested(radii) } }
}

// Any kind of rib, with none of the optional settings at its default, in a shop that's often short
// of clamps. Some can't be done.
pub fn varied_job(seed: u16, most_blocks: Int) -> Drawn {
  var rng = random.new(seed)
  rib = Rib.all[rng.below(Rib.all.size)]

  // A curve through points 2 apart can be 0.003 from the true one, which a tight tolerance notices.
  // Every third of these is kept.
  Drawn { job, truth } = job_with_defaults(edit rng, rib, marks_apart: marks_per_inch / 2)
  varied = Job {
    ..job,
    stock: Stock { ..job.stock, modulus: rng.between(100_000, 1_800_000) },
    clamps: if rng.chance(0.6) { rng.between(2, 3) } else { rng.between(4, 12) },
    blocks: rng.between(7, most_blocks),
    overhang: at_most(0.25 * 2.0.pow(7.0 * rng.float())),
    tolerance: at_most(0.5 / 2.0.pow(7.0 * rng.float())),
  }

  Drawn { job: varied, truth }
}

// The turn at the keel fades over about `keel` inches each way. The long straight sides take most
// of the solver's pieces, and magnify its error in that turn.
pub fn v_shaped_job(side: Int, keel: F64, blocks: BlockCount) -> Drawn {
  steps = List.filled_by(2 * side * 50 + 1, step => {
    from_keel = F64(step) / 50.0 - F64(side)
    Step { length: 0.02, curvature: -0.8 / keel * (-(from_keel / keel).powi(2)).exp() }
  })

  truth = marks(steps, 0.0, 2 * side * marks_per_inch + 1)
  Drawn { job: Job { ..job_for(truth, clamps: 3), blocks }, truth }
}

// A round rib is bent hard right to its ends, so a short overhang's tip has great leverage.
pub fn round_job(seed: u16) -> Drawn {
  var rng = random.new(seed)
  length = rng.between(20, 60)
  turn = 1.0 + 2.0 * rng.float()
  steps = List.filled(length + 1, Step { length: 1.0, curvature: -turn / F64(length) })
  truth = marks(steps, 0.0, length * marks_per_inch + 1)
  job = Job {
    ..job_for(truth, clamps: rng.between(2, 6)),
    blocks: rng.between(6, 12),
    overhang: at_most(0.1 + 0.2 * rng.float()),
  }

  Drawn { job, truth }
}
