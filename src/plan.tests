import random
import vectors { vec2 }
import ./drawn { job_with_pieces }
import ./helpers {
  arc, form_for, is_within_percent, job_for, measured, rounded_to_sixteenths, tested, wineglass,
}
import ./job { Stock }

fn with_limit(job: Job, tightest_radius: inches.Length) -> Job {
  Job { ..job, stock: Stock { ..job.stock, tightest_radius } }
}

// The centerline has a radius of 20, so it's bent to 16, and the blocks stand 3/8 inside that.
test "the blocks for a round rib stand on the overbent circle" {
  plan = make(Job { ..job_for(arc(20.375, 120.0, 24)), tolerance: 2000 })
  expect plan.stations.size == 15 and plan.stations[0].position == vec2(0.0, 0.0)
  expect plan.stations[14].position.y.is_near(0.0, 1e-9)
  center = plan.stations[7].position - vec2(0.0, 15.625)
  for station in plan.stations[1..14] {
    expect (station.position - center).length().is_near(15.625, 0.005)
  }

  expect is_within_percent(plan.rib_length, 20.375 * 120.0.to_radians(), 0.01)
  expect is_within_percent(plan.strip_length, 20.0 * 120.0.to_radians() + 12.0 + 0.375 * 3.0, 0.05)

  // The lever of 6 has to bend a strip whose EI is 10,547 to a radius of 16.
  expect plan.stations[0].role is :clamped(pull)
    and is_within_percent(pull, 10_547.0 / 16.0 / 6.0, 2.0)
}

test "a straight rib needs no clamps and no force" {
  plan = make(job_for([vec2(0.0, 0.0), vec2(8.0, 6.0), vec2(40.0, 30.0)], clamps: 0))
  expect plan.stations.all(station => station.role == :pushes(0.0))
}

test "a straight rib gets a plan, whichever way it's drawn" {
  set_time_limit(120s)
  end = polyline.direction(0.3 * F64(each(0..20))).scale(40.0)
  job = job_for([vec2(0.0, 0.0), end.scale(0.5), end])
  expect make(Job { ..job, blocks: 5, overhang: 250_000 }).worst_miss < 0.001
}

test "too few clamps are refused" {
  expect make(job_for(arc(20.0, 120.0, 12), clamps: 1)) fails Refused { reason: :not_held, .. }
  expect make(job_for(arc(20.0, 120.0, 12), clamps: 2)) fails Refused { reason: :misses(_), .. }
}

test "a shop with too few clamps is told how many would do" {
  expect make(job_for(arc(20.0, 120.0, 12), clamps: each(0, 2))) fails Refused {
    clamps_that_would_do: some(3),
    ..,
  }

  expect make(Job { ..job_for(wineglass(20), clamps: each(2, 5)), blocks: 5 }) fails Refused {
    clamps_that_would_do: none,
    ..,
  }
}

test "too few blocks for the curve are refused" {
  expect make(Job { ..job_for(wineglass(20)), blocks: 5 }) fails Refused { reason: :misses(_), .. }
}

// The form's inside radius is 15.6 for a solid strip, 18.6 for two layers, and nearly 19.6 for six.
test "a strip that would break is replaced by the fewest layers that won't" {
  (limit, layers) = each((15, 1), (16, 2), (36, 2), (38, 3), (58, 4), (97, 5), (98, 6), (116, 6))
  plan = make(with_limit(job_for(arc(20.375, 120.0, 12)), limit * 1_000_000))
  expect plan.layers == layers
  expect plan.tightest.radius * layers >= limit * 1_000_000
}

test "a strip is refused if its layers would be too thin to cut" {
  job = with_limit(job_for(arc(20.375, 120.0, 12)), 118_000_000)
  expect make(job) fails Refused { reason: :too_tight(6, _), .. }
  expect make(Job {
    ..job,
    stock: Stock { ..job.stock, thinnest_layer: 1_000_000 },
  }) fails Refused { reason: :too_tight(1, _), .. }

  expect make(Job { ..job, stock: Stock { ..job.stock, thinnest_layer: 1 } }).layers == 7
}

test "layers are used when a shortage of clamps makes the strip bend harder" {
  job = with_limit(Job { ..job_for(arc(20.375, 100.0, 12)), tolerance: 250_000 }, 15_400_000)
  expect make(job).layers == 1
  expect make(Job { ..job, clamps: 2 }).layers == 2

  solid_only = Job { ..job, clamps: 2, stock: Stock { ..job.stock, thinnest_layer: 750_000 } }
  expect make(solid_only) fails Refused { reason: :too_tight(1, _), clamps_that_would_do: some(5) }
}

fn in_sixteenths(pairs: Str) -> List<Point> {
  pairs.words().map(pair => {
    numbers = pair.split(',').map(number => number.to_float() else panic("not a number"))
    vec2(numbers[0] / 16.0, numbers[1] / 16.0)
  })
}

// The true curve's form is within the limit, but one through every rounded point isn't.
test "points that were rounded to sixteenths don't force layers" {
  sixteenths = """
    0,0 30,0 60,1 90,2 120,4 150,6 180,9 210,12 240,16 270,21 300,26 329,32 358,39 387,47 416,57
    444,68 471,81 497,97 521,115 543,135 563,157 581,182 596,208 608,235 617,264 625,293 630,323
    634,353 636,383 637,413
    """
  plain = with_limit(job_for(in_sixteenths(sixteenths), clamps: 7), 12_600_000)
  job = Job { ..plain, stock: Stock { ..plain.stock, thickness: 920_000 } }
  expect bend_to_follow(form_for(job)).radius < 12_600_000
  expect make(job).layers == 1
}

// The true curve's form has a radius of 18.5. One through every point has less than 7.
test "nor do they if the blocks are as close as the points" {
  set_time_limit(120s)
  job = with_limit(job_for(rounded_to_sixteenths(arc(24.0, 30.0, 16))), 14_000_000)
  expect 2 * bend_to_follow(form_for(job)).radius < 14_000_000
  expect make(job).layers == 1
}

// The limit and the tolerance are just what one of the search's forms comes to.
test "a number of layers isn't passed over if the search can make it work" (seed: u16) {
  set_time_limit(120s)
  var rng = random.new(seed)
  smooth = if rng.chance(0.7) {
    arc(10.0 + 20.0 * rng.float(), 20.0 + 30.0 * rng.float(), rng.between(8, 24))
  } else {
    wineglass(rng.between(10, 40))
  }

  rough = Job {
    ..job_for(rounded_to_sixteenths(smooth)),
    outside: Side.all[rng.below(2)],
    blocks: rng.between(8, 14),
  }

  check_none_is_hopeless(form_for(rough, rng.between(1, 3)))
}

test "nor is it with several test pieces" (seed: u16) {
  set_time_limit(120s)
  job = Job { ..job_with_pieces(seed).job, blocks: 7 }
  check_none_is_hopeless(form_for(job, 1 + Int(seed) % 3))
}

fn check_none_is_hopeless(jig: Form) {
  for trial in clamping.options(jig, Aim { tolerance: 0.125, least_radius: 100_000_000 }) {
    radius = inches.Length.of(jig.tightest_bend(trial.shape.line).radius) else continue
    aim = Aim { tolerance: trial.worst_miss(), least_radius: radius }
    expect not is_hopeless(jig, aim)
  }
}

// The circle is 42.673 long. A straight line across the gap would make it 42.55.
test "a wide gap among close points is bridged by a curve" {
  set_time_limit(120s)
  traced = arc(20.375, 120.0, 6000)
  job = with_limit(job_for(traced[..2250] + traced[3750..]), 14_000_000)
  plan = make(job)
  expect plan.layers == 1 and plan.rib_length.is_near(42.668, 0.001)
}

test "spare clamps buy a closer rib, even if one block then stands well clear" {
  sixteenths = """
    0,0 32,0 64,2 96,6 127,11 159,17 190,25 220,34 251,43 282,52 313,61 343,70 375,77 406,82 438,84
    470,81 501,74 531,62 559,47 585,29 611,9
    """
  plain = job_for(in_sixteenths(sixteenths))
  pieces = tested([(10_000_000, 13_602_600)])
  stock = Stock { ..plain.stock, thickness: 608_100, tightest_radius: 8_966_300, pieces }
  job = Job { ..plain, stock, blocks: 12 }
  expect make(Job { ..job, clamps: 3 }).worst_miss.is_near(0.049, 0.001)
  expect make(Job { ..job, clamps: 5 }).worst_miss.is_near(0.035, 0.001)
}

test "a curve that's tighter than the strip is thick is refused" {
  job = job_for(arc(each(0.7, 0.3, 0.01), 90.0, 6))
  expect make(Job { ..job, stock: Stock { ..job.stock, thinnest_layer: 1 } }) fails Refused {
    reason: :too_tight(_, _),
    ..,
  }
}

test "a form that would curl into itself is refused" {
  expect make(job_for(arc(20.0, 290.0, 24))) fails Refused { reason: :collides, .. }
}

test "points that double back are refused" {
  expect make(job_for([vec2(0.0, 0.0), vec2(9.0, 0.0), vec2(0.0, 0.0)])) fails Refused {
    reason: :no_curve(:not_smooth),
    ..,
  }
}

// A rib with a turn at the bilge, whose bending limit and tolerance are near what its form can
// meet. That's where the search's luck decides the answer.
fn marginal_job(seed: u16) -> Job {
  var rng = random.new(seed)
  (breadth, depth) = (24.0 + 8.0 * rng.float(), 20.0 + 8.0 * rng.float())
  line = List.filled_by(7, at => {
    angle = (15.0 * F64(at)).to_radians()
    vec2(breadth * angle.sin(), depth * angle.cos())
  })

  job = Job { ..job_for(line), blocks: rng.between(6, 8), tolerance: rng.between(40_000, 160_000) }
  layers = rng.between(1, 2)
  radius = bend_to_follow(form_for(job, layers)).radius
  tightest_radius = radius * layers * rng.between(95, 110) / 100
  thinnest_layer = job.stock.thickness / rng.between(1, 3)
  Job { ..job, stock: Stock { ..job.stock, tightest_radius, thinnest_layer } }
}

test "the answers for every size of shop agree" (seed: u16) {
  set_time_limit(120s)
  job = marginal_job(seed)
  var layers_so_far: Layers? = none, first_with_plan: Int? = none, advice = List<Int?>()
  for clamps in 1..=job.blocks {
    plan = make(Job { ..job, clamps }) catch refused {
      expect layers_so_far is none
      advice.push(refused.clamps_that_would_do)
      continue
    }

    if layers_so_far is some(layers) { expect plan.layers <= layers }
    layers_so_far = plan.layers
    if first_with_plan is none { first_with_plan = clamps }
  }

  for named in advice { expect named == first_with_plan }
}

// Three clamps bring this rib within half the tolerance of its curve, which can be too far from
// such a point.
test "a left-out point that's nearly the tolerance off doesn't cost the plan" {
  set_time_limit(120s)
  (after, off) = (each(0, 3, 6), each(0.11, -0.11))
  var points = arc(20.0, 120.0, 12)
  points.insert(after + 1, points[after].rotate(polyline.direction(-0.01)).scale(1.0 + off / 20.0))
  plan = make(Job { ..job_for(points), blocks: 11 })
  expect plan.points_left_out == 1 and plan.layers == 1
}

test "a rib that's close enough to its curve, but not to its left-out points, is refused" {
  set_time_limit(120s)
  var points = arc(20.0, 120.0, 12)
  job = Job { ..job_for(points, clamps: 3), blocks: 5 }
  expect make(job).worst_miss < 0.1

  // With one on each side, the rib would have to be all but exact at its start.
  beside = points[0].rotate(polyline.direction(-0.01))
  for off in [0.1249, -0.1249] { points.insert(1, beside.scale(1.0 + off / 20.0)) }
  expect make(Job { ..job, points: measured(points) }) fails Refused { reason: :misses(_), .. }
}

// With each block on its nearest mark, this rib is too far off, and this strip would break.
test "other marks are tried if the nearest would cost the plan, or a layer" {
  set_time_limit(120s)
  round = Job { ..job_for(arc(20.375, 120.0, 24), clamps: 6), tape: :eighths }
  expect make(Job { ..round, tolerance: 15_625 }).worst_miss < 0.01
  expect make(with_limit(round, 15_200_000)).layers == 1
}

test "an overhang that's shorter than a mark doesn't put two blocks on one" {
  straight = job_for([vec2(0.0, 0.0), vec2(10.0, 0.0), vec2(20.0, 0.0)])
  plan = make(Job { ..straight, overhang: 1000, tape: :eighths })
  for at in 1..plan.stations.size {
    expect plan.stations[at].position.x - plan.stations[at - 1].position.x > 0.12
  }
}

test "a job is refused if the tape is too coarse for its tolerance, or for its blocks" {
  set_time_limit(120s)
  round = Job { ..job_for(arc(20.375, 120.0, 24)), tolerance: 2000, tape: :eighths }
  expect make(round) fails Refused { reason: :misses(_), clamps_that_would_do: none }

  crowded = Job { ..job_for([vec2(0.0, 0.0), vec2(1.0, 0.0), vec2(2.0, 0.0)]), blocks: 40 }
  expect make(Job { ..crowded, tape: :eighths }) fails Refused { reason: :not_held, .. }
  expect make(Job { ..crowded, tape: :thirty_seconds }).stations.size == 40
}

// Without a tape, such a rib may be bent by a hair. On the marks, it's dead straight.
test "a strip on a straight row of marks touches every block, with no force" {
  set_time_limit(120s)
  turn = polyline.direction(0.15 * F64(each(0..8)))
  line = [vec2(0.0, 0.0), vec2(26.48, each(0.0, 0.001)), vec2(52.96, 0.0)].map(
    point => point.rotate(turn)
  )
  plan = make(Job { ..job_for(line, clamps: 0), blocks: 7, tape: :eighths })
  expect plan.stations.all(station => station.role == :pushes(0.0))
}
