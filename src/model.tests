// Checks whole plans against the model in bench.tests.
//
// The model builds the form from a plan's positions, and rests a strip on it. Then it relaxes that
// strip, and compares it with the true curve that the job's points were measured from.
import random
import vectors { vec2 }
import ./bench { Bench, Peg, Spot, Step, marks, marks_per_inch }
import ./helpers { measured }
import ./inches { at_most, to_float }
import ./job { Job, Stock, TestPiece }
import ./plan { Plan, Station }

fn outward_force(station: Station) -> F64 {
  match station.role {
    :pushes(force) => force
    :clamped(force) => -force
    :idle(_) => 0.0
  }
}

fn bench_for(stock: Stock, layers: Int, stations: [Station]) -> Bench {
  thickness = to_float(stock.thickness)
  modulus = F64(stock.modulus else 300_000)
  Bench {
    pegs: stations.map(station => Peg {
      position: station.position,
      is_clamped: station.role is :clamped(_),
      gap: if station.role is :idle(gap) { gap } else { 0.0 },
    }),
    thickness,
    stiffness: modulus * to_float(stock.width) * thickness.powi(3) / 12.0 / F64(layers * layers),
  }
}

fn kept_share(stock: Stock, layers: Int) -> F64 {
  piece = stock.test_piece
  opened = to_float(piece.relaxed - piece.bent)
  1.0 - opened / (to_float(piece.relaxed) + to_float(stock.thickness) / 2.0) / F64(layers * layers)
}

fn check_plan(job: Job, made: Plan, truth: [Spot]) {
  stock = job.stock
  expect made.stations.size == job.blocks
  expect made.stations.count(station => station.role is :clamped(_)) <= job.clamps
  expect made.layers == 1 or stock.thickness / made.layers >= stock.thinnest_layer

  form = bench_for(stock, made.layers, made.stations)
  rest = form.rest()
  planned = made.stations.map(outward_force)
  largest = planned.map(force => force.abs()).max() else panic("no forces")
  for at, station in made.stations {
    expect rest.forces[at].is_near(planned[at], 0.01 * largest)
    if station.role is :idle(gap) {
      expect gap > 0.0 and rest.gaps[at].is_near(gap, 0.002 + 0.02 * gap)
    } else {
      expect rest.gaps[at].abs() < 1e-4
    }
  }

  radius = 1.0 / rest.most_curvature - form.thickness / 2.0
  expect radius.is_near(to_float(made.tightest.radius), 0.005 * radius)
  expect made.tightest.radius * made.layers >= stock.tightest_radius

  expect form.miss(rest, kept_share(stock, made.layers), truth).is_near(made.worst_miss, 0.005)
  expect made.worst_miss <= to_float(job.tolerance)
}

// A rib of 3 to 5 feet, with a steady sweep, a hard turn at the bilge, and often a hollow.
fn random_rib(edit rng: random.Rng) -> List<Spot> {
  inches = 2 * rng.between(18, 30)
  sweep = 0.02 * rng.float()
  (bilge, bilge_at) = (0.05 + 0.07 * rng.float(), F64(inches) * (0.4 + 0.4 * rng.float()))
  hollow = if rng.chance(0.5) { 0.05 * rng.float() } else { 0.0 }
  steps = List.filled_by(inches * 50 + 1, step => {
    along = F64(step) / 50.0
    Step {
      length: 0.02,
      curvature: hollow * bell(along - 6.0) - bilge * bell(along - bilge_at) - sweep,
    }
  })

  marks(steps, 0.0, inches * marks_per_inch + 1)
}

fn bell(distance: F64) -> F64 { (-(distance / 7.0).powi(2)).exp() }

test "a plan does what it says" (seed: u16) {
  set_time_limit(120s)
  var rng = random.new(seed)
  truth = random_rib(edit rng)
  stock = Stock {
    width: at_most(0.75 + rng.float()),
    thickness: at_most(0.5 + 0.5 * rng.float()),
    tightest_radius: at_most(2.0 + 10.0 * rng.float()),
    thinnest_layer: 125_000,
    test_piece: TestPiece { bent: 10_000_000, relaxed: at_most(10.0 + 4.0 * rng.float()) },
  }

  // The points are 2 apart, and half of the time they're drawn as a mirror image.
  flip = if rng.chance(0.5) { -1.0 } else { 1.0 }
  points = truth.chunks(2 * marks_per_inch).map(chunk => vec2(chunk[0].x, flip * chunk[0].y))
  outside: job.Side = if flip > 0.0 { :left } else { :right }
  order = Job {
    stock,
    points: measured(points),
    outside,
    clamps: rng.between(5, 8),
    blocks: rng.between(11, 14),
  }

  check_plan(order, plan.make(order), truth)
}
