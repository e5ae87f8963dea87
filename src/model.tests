// Checks whole plans against a model that shares none of the solver's code, and uses no energy.
//
// The model builds the form from a plan's positions. It walks along the strip, bending it by the
// moment of the forces that it has passed, and adjusts those forces until the path meets every
// working block and ends with nothing left over. Then it relaxes that path, and compares it with
// the true curve that the job's points were measured from.
import random
import vectors { Vec2, vec2 }
import ./helpers { measured }
import ./inches { at_most, to_float }
import ./job { Job, Stock, TestPiece }
import ./plan { Plan, Station }

type Spot = Vec2<F64>

fn heading(angle: F64) -> Spot { vec2(angle.cos(), angle.sin()) }

fn outward_force(station: Station) -> F64 {
  match station.role {
    :pushes(force) => force
    :clamped(force) => -force
    :idle(_) => 0.0
  }
}

data Bench { blocks: List<Spot>, working: List<Int>, thickness: F64, stiffness: F64 }

// `gaps` is from each block to the strip's inside face, and `errors` is all zeros for a strip at
// rest. `steps` has a length and a curvature for each step from the second block on.
data Walk { gaps: List<F64>, errors: List<F64>, steps: List<(F64, F64)>, tightest: F64 }

// The unknowns are the force at each working block, and then the angle that the strip starts at.
fn Bench.walk(self, unknowns: [F64]) -> Walk {
  var angle = unknowns[@working.size], force = Spot.zero(), moment = 0.0
  var here = @blocks[@working[0]] + heading(angle).perpendicular().scale(@thickness / 2.0)
  here += heading(angle).scale((@blocks[0] - here).dot(heading(angle)))
  var walk = Walk { gaps: [], errors: [], steps: [], tightest: 0.0 }
  for at, block in @blocks {
    for steps_left in reverse 1..61 {
      stride = (block - here).dot(heading(angle)) / F64(steps_left)
      shear = heading(angle + moment / @stiffness * stride / 2.0).cross(force)
      curvature = (moment + shear * stride / 2.0) / @stiffness
      here += heading(angle + curvature * stride / 2.0).scale(stride)
      angle += curvature * stride
      moment += shear * stride
      walk.tightest = max(walk.tightest, moment.abs() / @stiffness)
      if at >= 2 { walk.steps.push((stride, curvature)) }
    }

    outward = heading(angle).perpendicular()
    walk.gaps.push((here - block).dot(outward) - @thickness / 2.0)
    place = @working.find(at) else continue
    force += outward.scale(unknowns[place])
    if place > 0 { walk.errors.push(walk.gaps[at]) }
    if place == @working.size - 1 { walk.errors.extend([moment, force.dot(outward)]) }
  }

  walk.steps.push((100.0, 0.0))
  walk
}

// Gaussian elimination. Each row ends with its right side.
fn eliminate(take rows: List<List<F64>>) -> List<F64> {
  size = rows.size
  for column in 0..size {
    pivot = rows[column..].find_max_by(row => row[column].abs()) else panic("no rows")
    rows.swap(column, column + pivot)
    for row in 0..size {
      if row == column { continue }
      factor = rows[row][column] / rows[column][column]
      for k in 0..=size { rows[row][k] -= factor * rows[column][k] }
    }
  }

  List.filled_by(size, row => rows[row][size] / rows[row][row])
}

// Newton's method. The plan's forces are only its first guess.
fn Bench.balance(self, guess: [F64]) -> List<F64> {
  chord = @blocks[@working[1]] - @blocks[@working[0]]
  var unknowns = guess + [chord.y.atan2(chord.x)]
  first_span = Bench { ..self, blocks: @blocks[..@working[1] + 1] }
  for _ in 0..20 {
    unknowns[guess.size] -= first_span.walk(unknowns).errors[0] / chord.length()
  }

  for _ in 0..4 {
    errors = @walk(unknowns).errors
    var rows = errors.map(_ => List<F64>())
    for at in 0..unknowns.size {
      var nudged = copy unknowns
      nudged[at] += 1e-6
      for row, error in @walk(nudged).errors { rows[row].push((error - errors[row]) / 1e-6) }
    }

    for row, error in errors { rows[row].push(error) }
    for at, change in eliminate(rows) { unknowns[at] -= change }
  }

  expect @walk(unknowns).errors.all(error => error.abs() < 1e-4)
  unknowns
}

// Follows (length, curvature) steps, and marks each quarter inch of the face that's `to_face` to
// their left.
fn marks(steps: [(F64, F64)], to_face: F64, count: Int) -> List<Spot> {
  var here = Spot.zero(), angle = 0.0, along = 0.0, spots = List<Spot>()
  for (stride, curvature) in steps {
    face_stride = stride * (1.0 - curvature * to_face)
    direction = heading(angle + curvature * stride / 2.0)
    while spots.size < count and F64(spots.size) / 4.0 <= along + face_stride {
      spots.push(here + direction.scale(F64(spots.size) / 4.0 - along))
    }

    here += direction.scale(face_stride)
    angle += curvature * stride
    along += face_stride
  }

  spots
}

fn centered(spots: [Spot]) -> List<Spot> {
  middle = vec2(spots.sum(spot => spot.x), spots.sum(spot => spot.y)).scale(1.0 / F64(spots.size))
  spots.map(spot => spot - middle)
}

fn worst_distance(rib: [Spot], truth: [Spot]) -> F64 {
  (a, b) = (centered(rib), centered(truth))
  var turn = Spot.zero()
  for at, spot in a { turn += vec2(spot.dot(b[at]), spot.cross(b[at])) }
  rotation = heading(turn.y.atan2(turn.x))
  List.filled_by(a.size, at => (a[at].rotate(rotation) - b[at]).length()).max() else panic("no rib")
}

fn check_plan(job: Job, made: Plan, truth: [Spot]) {
  stock = job.stock
  thickness = to_float(stock.thickness)
  layers = F64(made.layers)
  expect made.stations.size == job.blocks
  expect made.stations.count(station => station.role is :clamped(_)) <= job.clamps
  expect made.layers == 1 or thickness / layers >= to_float(stock.thinnest_layer)

  working = List
    .filled_by(made.stations.size, at => at)
    .filter(at => made.stations[at].role is not :idle(_))
  stiffness = 300_000.0 * to_float(stock.width) * thickness.powi(3) / 12.0 / (layers * layers)
  bench = Bench {
    blocks: made.stations.map(station => station.position),
    working,
    thickness,
    stiffness,
  }

  planned = working.map(at => outward_force(made.stations[at]))
  forces = bench.balance(planned)
  largest = planned.map(force => force.abs()).max() else panic("no forces")
  for at, force in planned { expect forces[at].is_near(force, 0.01 * largest) }

  walk = bench.walk(forces)
  for at, station in made.stations {
    if station.role is :idle(gap) {
      expect gap > 0.0 and walk.gaps[at].is_near(gap, 0.002 + 0.02 * gap)
    }
  }

  radius = 1.0 / walk.tightest - thickness / 2.0
  expect radius.is_near(to_float(made.tightest.radius), 0.005 * radius)
  expect to_float(made.tightest.radius) * layers >= to_float(stock.tightest_radius)

  piece = stock.test_piece
  lost = to_float(piece.relaxed - piece.bent) / (to_float(piece.relaxed) + thickness / 2.0)
  relaxed = walk.steps.map(((stride, bend)) => (stride, bend - bend * lost / (layers * layers)))
  miss = worst_distance(marks(relaxed, thickness / 2.0, truth.size), truth)
  expect miss.is_near(made.worst_miss, 0.005)
  expect made.worst_miss <= to_float(job.tolerance)
}

// A rib of 3 to 5 feet, with a steady sweep, a hard turn at the bilge, and often a hollow.
fn random_rib(edit rng: random.Rng) -> List<Spot> {
  inches = 2 * rng.between(18, 30)
  sweep = 0.02 * rng.float()
  (bilge, bilge_at) = (0.05 + 0.07 * rng.float(), F64(inches) * (0.4 + 0.4 * rng.float()))
  hollow = if rng.chance(0.5) { 0.05 * rng.float() } else { 0.0 }
  steps = List.filled_by(inches * 50 + 1, step => {
    along = F64(step) / 50.0
    (0.02, hollow * bell(along - 6.0) - bilge * bell(along - bilge_at) - sweep)
  })

  marks(steps, 0.0, inches * 4 + 1)
}

fn bell(distance: F64) -> F64 { (-(distance / 7.0).powi(2)).exp() }

test "a plan does what it says" (seed: u16) {
  set_time_limit(120s)
  var rng = random.new(seed)
  truth = random_rib(edit rng)
  stock = Stock {
    width: at_most(0.75 + rng.float()),
    thickness: at_most(0.5 + 0.5 * rng.float()),
    tightest_radius: at_most(2.0 + 10.0 * rng.float()),
    thinnest_layer: 125_000,
    test_piece: TestPiece { bent: 10_000_000, relaxed: at_most(10.0 + 4.0 * rng.float()) },
  }

  // The points are 2 apart, and half of the time they're drawn as a mirror image.
  flip = if rng.chance(0.5) { -1.0 } else { 1.0 }
  points = List.filled_by(truth.size / 8 + 1, at => vec2(truth[at * 8].x, flip * truth[at * 8].y))
  outside: job.Side = if flip > 0.0 { :left } else { :right }
  order = Job {
    stock,
    points: measured(points),
    outside,
    clamps: rng.between(5, 8),
    blocks: rng.between(11, 14),
  }

  check_plan(order, plan.make(order), truth)
}
