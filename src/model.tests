// Checks whole plans against the model in bench.tests.
//
// The model builds the form from a plan's positions, and rests a strip on it. Then it relaxes that
// strip, and compares it with the true curve that the job's points were measured from. It does so
// once from the plan's exact data, and once from the text that the builder is given.
import random
import vectors { vec2 }
import ./bench { Bench, Peg, Rest, Sample, Spot, Wood, distance_to, marks_per_inch }
import ./drawn {
  Drawn, job_with_jump, job_with_odd_point, job_with_pieces, round_job, sparse_and_crowded_jobs,
  usual_job, v_shaped_job, varied_job,
}
import ./helpers { arc, job_for }
import ./inches { Length, at_most, to_float }
import ./job { Job, Stock }
import ./plan { Plan, Station }
import ./polyline
import ./printout { Printout }
import ./report
import ./tape { Tape }
import ./wanted

fn outward_force(station: Station) -> F64 {
  match station.role {
    :pushes(force) => force
    :clamped(force) => -force
    :idle(_) => 0.0
  }
}

fn bench_for(stock: Stock, layers: Int, stations: [Station]) -> Bench {
  thickness = to_float(stock.thickness)
  modulus = F64(stock.modulus else 300_000)
  Bench {
    pegs: stations.map(station => Peg {
      position: station.position,
      is_clamped: station.role is :clamped(_),
      gap: if station.role is :idle(gap) { gap } else { 0.0 },
    }),
    thickness,
    stiffness: modulus * to_float(stock.width) * thickness.powi(3) / 12.0 / F64(layers * layers),
  }
}

fn mean(radii: [Length]) -> F64 { radii.sum(radius => to_float(radius)) / F64(radii.size) }

// `relaxed` picks the radius that stands for the pieces that were bent alike.
fn wood_by(stock: Stock, layers: Int, relaxed: fn([Length]) -> F64) -> Wood {
  half = to_float(stock.thickness) / 2.0
  samples = stock.pieces.batches.map(batch => Sample {
    given: 1.0 / (to_float(batch.bent) + half),
    kept: 1.0 / (relaxed(batch.relaxed) + half),
  })

  Wood { samples, layers }
}

fn wood_for(stock: Stock, layers: Int) -> Wood { wood_by(stock, layers, mean) }

// The furthest that the rib is from the true curve, or from any point that was given. The true
// curve starts at the origin, with its outside on the left.
fn overall_miss(job: Job, form: Bench, rest: Rest, wood: Wood, truth: [Spot]) -> F64 {
  rib = form.rib(rest, wood, truth)
  (first_x, first_y) = job.points[0]
  flip = if job.outside == :right { -1.0 } else { 1.0 }
  var furthest = form.miss(rest, wood, truth)
  for (x, y) in job.points {
    spot = vec2(to_float(x - first_x), flip * to_float(y - first_y))
    furthest = max(furthest, distance_to(rib, spot))
  }

  furthest
}

fn check_data(job: Job, made: Plan, truth: [Spot]) {
  stock = job.stock
  expect made.stations.size == job.blocks
  expect made.stations.count(station => station.role is :clamped(_)) <= job.clamps
  expect made.layers == 1 or stock.thickness / made.layers >= stock.thinnest_layer

  form = bench_for(stock, made.layers, made.stations)
  rest = form.rest()
  planned = made.stations.map(outward_force)
  largest = planned.map(force => force.abs()).max() else panic("no forces")
  for at, station in made.stations {
    expect rest.forces[at].is_near(planned[at], 0.01 * largest)
    if station.role is :idle(gap) {
      expect gap > 0.0 and rest.gaps[at].is_near(gap, 0.002 + 0.02 * gap)
    } else {
      expect rest.gaps[at].abs() < 0.002
    }
  }

  radius = 1.0 / rest.most_curvature - form.thickness / 2.0
  expect radius.is_near(to_float(made.tightest.radius), 0.005 * radius)
  expect made.tightest.radius * made.layers >= stock.tightest_radius

  miss = overall_miss(job, form, rest, wood_for(stock, made.layers), truth)
  expect miss.is_near(made.worst_miss, 0.005)
  expect made.worst_miss <= to_float(job.tolerance)
}

fn check_advice(job: Job, sheet: Printout, rest: Rest, truth: [Spot]) {
  batches = job.stock.pieces.batches
  half = to_float(job.stock.thickness) / 2.0
  like = ((F64(sheet.layers) * (sheet.radius + half) - half) * 1000.0 + 1e-6).floor() / 1000.0
  is_outside = batches.all(batch => to_float(batch.bent) < like)
    or batches.all(batch => to_float(batch.bent) > like)
  expect sheet.radius_to_try == if batches.size > 1 and is_outside { some(like) } else { none }

  expect (sheet.spread is not none) == batches.any(batch => batch.relaxed.size > 1)
  spread = sheet.spread else return
  least = wood_by(job.stock, sheet.layers, radii => to_float(radii.sorted()[0]))
  most = wood_by(job.stock, sheet.layers, radii => to_float(radii.sorted()[radii.size - 1]))
  misses = [least, most].map(wood => overall_miss(job, sheet.built(), rest, wood, truth))
  furthest = max(sheet.miss, max(misses[0], misses[1]))
  expect spread >= sheet.miss and spread.is_near(furthest + 0.005, 0.005 + 0.006)
}

// The margins allow for the printed numbers' rounding, and for the two solvers' finite steps.
fn check_text(job: Job, text: Str, truth: [Spot]) {
  stock = job.stock
  sheet = printout.read(text)
  form = sheet.built()
  expect sheet.rows.size == job.blocks and sheet.modulus == F64(stock.modulus else 300_000)
  expect sheet.width == to_float(stock.width)
  expect form.thickness.is_near(to_float(stock.thickness), 1e-5)
  expect sheet.layers == 1 or sheet.layer_thickness >= to_float(stock.thinnest_layer)
  expect sheet.clamped.size == sheet.clamps_taken and sheet.clamps_taken <= job.clamps
  if job.outside is some(side) { expect sheet.outside == side.name }

  rest = form.rest()
  largest = rest.forces.map(force => force.abs()).max() else panic("no forces")
  for at, row in sheet.rows {
    expect sheet.clamped.has(at) == (row.pull is not none)
    expect sheet.idle.has(at) == (row.gap is not none)
    expect rest.forces[at].is_near(row.outward_force(), 0.1 + 0.06 * largest)
    gap = row.gap else 0.0
    expect rest.gaps[at].is_near(gap, 0.013 + 0.02 * gap)
  }

  radius = 1.0 / rest.most_curvature - form.thickness / 2.0
  limit = to_float(stock.tightest_radius) / F64(sheet.layers)
  expect radius.is_near(sheet.radius, 0.02 * radius) and sheet.limit.is_near(limit, 1e-6)
  expect radius >= 0.9999 * limit
  expect rest.most_curvature_near(sheet.tightest_block) >= 0.98 * rest.most_curvature

  wood = wood_for(stock, sheet.layers)
  miss = overall_miss(job, form, rest, wood, truth)
  share = wood.kept_share(1.0 / (sheet.radius + to_float(stock.thickness) / 2.0))
  expect sheet.kept_percent.is_near(100.0 * share, 0.051) and sheet.mark_block == 1
  expect sheet.rib_length.is_near(F64(truth.size - 1) / F64(marks_per_inch), 0.011)
  expect miss.is_near(sheet.miss, 0.006)
  expect miss <= 1.02 * to_float(job.tolerance)
  check_advice(job, sheet, rest, truth)

  // A strip of the printed length has the whole rib in it.
  past_last_block = max(sheet.rib_length - form.room_for_rib(rest, wood), 0.0)
  expect sheet.strip_length.is_near(form.longer_face(rest) + past_last_block + 0.05, 0.06)
}

fn check_plan(job: Job, made: Plan, truth: [Spot]) {
  check_data(job, made, truth)
  check_text(job, report.plan_text(job, made), truth)
}

test "a plan does what it says" (seed: u16) {
  set_time_limit(120s)
  Drawn { job, truth } = usual_job(seed)
  check_plan(job, plan.make(job), truth)
}

// A shop that's refused buys the clamps that it's told to. Those plans have none to spare, so their
// strips stand furthest off their blocks.
fn with_enough_clamps(job: Job) -> (Job, Plan)? {
  made = plan.make(job) catch refused {
    larger = Job { ..job, clamps: try refused.clamps_that_would_do }
    return (larger, plan.make(larger))
  }

  (job, made)
}

test "so does one for any rib, shop and settings" (seed: u16) {
  set_time_limit(120s)
  order = varied_job(seed, most_blocks: 16)
  (job, made) = with_enough_clamps(order.job) else return
  check_plan(job, made, order.truth)
}

// The drawn test passes over a job that's refused, so these make sure of a plan of each odd kind.
fn checked_example(seed: u16) -> Plan {
  order = varied_job(seed, most_blocks: 30)
  (job, made) = with_enough_clamps(order.job) else panic("the job was refused")
  check_plan(job, made, order.truth)
  made
}

fn is_far_off(station: Station) -> Bool { station.role is :idle(gap) and gap > 1.0 }

test "two clamps, and a strip that ends in a long free tail" {
  set_time_limit(120s)
  made = checked_example(355)
  expect made.clamp_count() == 2 and made.stations.last_items(5).all(is_far_off)
}

test "two clamps, and a strip that stands far off the block where the rib begins" {
  set_time_limit(120s)
  made = checked_example(238)
  expect made.clamp_count() == 2 and made.stations.first_items(5).all(is_far_off)
}

test "three clamps, and a whole rib that's bent mostly in the open" {
  set_time_limit(120s)
  made = checked_example(423)
  expect made.clamp_count() == 3 and made.rib_length > 110.0
  expect made.stations.count(is_far_off) == 14
}

// This plan once asked for 53.5 in of strip.
test "a rib of 60 in that runs on past the last block" {
  set_time_limit(120s)
  made = checked_example(344)
  expect made.strip_length > made.rib_length
}

// In each of these, blocks that are set to the nearest thousandth would make the plan untrue.
test "the form as printed keeps a tolerance that it only just meets" {
  set_time_limit(120s)
  expect checked_example(758).places > 3
}

test "the form as printed keeps a bending limit that it only just meets" {
  set_time_limit(120s)
  Drawn { job, truth } = varied_job(553, most_blocks: 30)
  (shop, made) = with_enough_clamps(job) else panic("the job was refused")
  marginal = Job { ..shop, stock: Stock { ..shop.stock, tightest_radius: made.tightest.radius } }
  check_plan(marginal, plan.make(marginal), truth)
}

test "the form as printed has the printed forces, though its blocks are close together" {
  set_time_limit(120s)
  expect checked_example(822).places > 3
}

test "the form as printed has the printed gaps" {
  set_time_limit(120s)
  expect checked_example(806).places > 3
}

test "the form as printed has the printed miss, though its overhang is short" {
  set_time_limit(120s)
  Drawn { job, truth } = round_job(6)
  (shop, made) = with_enough_clamps(job) else panic("the job was refused")
  check_plan(shop, made, truth)
}

// An overhang of 0 is refused, so this is what a builder who wants none would write.
test "a rib with next to no overhang has the clamps that it needs" {
  set_time_limit(120s)
  Drawn { job, truth } = usual_job(8)
  short = Job { ..job, overhang: 1000 }
  check_plan(short, plan.make(short), truth)
}

type Doublings = Int where 0 <= it <= 19

test "so does one with any overhang, from a millionth of an inch to a half" (
  seed: u16,
  doublings: Doublings,
) {
  set_time_limit(120s)
  Drawn { job, truth } = usual_job(seed)
  short = Job { ..job, overhang: 2.pow(doublings) }
  (shop, made) = with_enough_clamps(short) else return
  check_plan(shop, made, truth)
}

fn check_limits_as_printed(job: Job, truth: [Spot]) {
  (shop, made) = with_enough_clamps(job) else return
  check_limits(job, printout.read(report.plan_text(shop, made)), truth)
}

// The margins are only for the model's own steps, and for its marks being spaced differently.
fn check_limits(job: Job, sheet: Printout, truth: [Spot]) {
  form = sheet.built()
  rest = form.rest()
  radius = 1.0 / rest.most_curvature - form.thickness / 2.0
  expect radius * F64(sheet.layers) >= 0.9999 * to_float(job.stock.tightest_radius)
  expect overall_miss(job, form, rest, wood_for(job.stock, sheet.layers), truth)
    <= 1.005 * to_float(job.tolerance)
}

fn at_its_limit(job: Job, made: Plan) -> Job {
  tightest_radius = made.tightest.radius * made.layers
  Job { ..job, stock: Stock { ..job.stock, tightest_radius } }
}

fn at_its_tolerance(job: Job, made: Plan) -> Job {
  Job { ..job, tolerance: at_most(made.worst_miss) + 1 }
}

test "a V-shaped rib keeps a limit or a tolerance that the solver only just meets" {
  set_time_limit(120s)
  Drawn { job, truth } = v_shaped_job(side: 60, keel: each(4.0, 5.0), blocks: 18)
  (shop, made) = with_enough_clamps(job) else panic("the job was refused")
  check_limits_as_printed(each(at_its_limit(shop, made), at_its_tolerance(shop, made)), truth)
}

test "so does any rib" (seed: u16) {
  set_time_limit(120s)
  var rng = random.new(seed)
  Drawn { job, truth } = if rng.chance(0.5) {
    varied_job(seed, most_blocks: 16)
  } else {
    v_shaped_job(rng.between(20, 50), keel: 4.0 + 3.0 * rng.float(), blocks: rng.between(12, 18))
  }

  (shop, made) = with_enough_clamps(job) else return
  check_limits_as_printed(at_its_limit(shop, made), truth)
  check_limits_as_printed(at_its_tolerance(shop, made), truth)
}

// Marks along the curve that's drawn through a job's points.
fn marks_of(job: Job) -> List<Spot> {
  curve = wanted.through(job.points, job.outside)
  steps = (curve.length * F64(marks_per_inch)).floor().to_int() else panic("no length")
  polyline.resample(curve.line, F64(steps) / F64(marks_per_inch), steps)
}

// The search aims to use only half of the room between the furthest point and the tolerance.
fn is_off_the_aim(job: Job, made: Plan) -> Bool {
  form = bench_for(job.stock, made.layers, made.stations)
  miss = overall_miss(job, form, form.rest(), wood_for(job.stock, made.layers), marks_of(job))
  furthest = wanted.through(job.points, job.outside).furthest_point().off
  miss > to_float(job.tolerance + furthest) / 2.0
}

// If the added points show the rib to be off its aim, it's corrected further, and may bend harder.
fn check_crowded(seed: u16) {
  (sparse, crowded) = sparse_and_crowded_jobs(seed)
  (made, plain) = (plan.make(crowded), plan.make(sparse))
  if made.layers > plain.layers { expect is_off_the_aim(crowded, plain) }

  sheet = printout.read(report.plan_text(crowded, made))
  form = sheet.built()
  miss = form.miss(form.rest(), wood_for(crowded.stock, sheet.layers), marks_of(sparse))
  expect miss <= sheet.miss + 0.006
}

test "points that crowd the others cost no layer, and put no wave in the rib" (seed: u16) {
  set_time_limit(120s)
  check_crowded(seed)
}

// Without them, this strip is within 1% of its limit. See the open question in NOTES.md.
test "they can cost one if the rib has to be corrected for them" {
  set_time_limit(120s)
  check_crowded(11_552)
}

test "the miss covers a point that's left out, and is well off the curve" (seed: u16) {
  set_time_limit(120s)
  order = job_with_odd_point(seed)
  (job, made) = with_enough_clamps(order.job) else return
  expect made.points_left_out == 1
  check_plan(job, made, order.truth)
}

// A round rib with a point at every inch and a quarter, so none is left out. One is a tenth off.
fn check_long_rib(points: Int, odd_one: Int) {
  radius = 1.25 * F64(points)
  var line = arc(radius, 1.0.to_degrees(), points)
  line[odd_one] = line[odd_one].scale(1.0 + 0.1 / radius)
  job = Job { ..job_for(line), blocks: 8 }
  (shop, made) = with_enough_clamps(job) else panic("the job was refused")
  form = bench_for(job.stock, made.layers, made.stations)
  miss = overall_miss(shop, form, form.rest(), wood_for(job.stock, made.layers), marks_of(job))
  expect made.points_left_out == 0 and miss.is_near(made.worst_miss, 0.005)
}

test "the miss covers a kept point, on a rib of 25 feet" {
  set_time_limit(120s)
  check_long_rib(points: 240, odd_one: 100)
}

// The curve dips on each side of the odd point, and the rib is further from a dip than from any
// point.
test "it covers the curve between the points, on a rib of 29 feet" {
  set_time_limit(120s)
  check_long_rib(points: 278, odd_one: 106)
}

test "it covers both, on any rib of 10 to 40 feet" (seed: u16) {
  set_time_limit(120s)
  var rng = random.new(seed)
  points = rng.between(100, 380)
  check_long_rib(points, odd_one: rng.between(2, points - 2))
}

test "a plan from several test pieces does what it says" (seed: u16) {
  set_time_limit(120s)
  order = job_with_pieces(seed)
  (job, made) = with_enough_clamps(order.job) else return
  check_plan(job, made, order.truth)
}

fn check_jump(seed: u16, margin: F64) {
  order = job_with_jump(seed)
  (job, made) = with_enough_clamps(order.job) else return
  form = bench_for(job.stock, made.layers, made.stations)
  miss = overall_miss(job, form, form.rest(), wood_for(job.stock, made.layers), order.truth)
  expect miss <= made.worst_miss + margin
}

// With each joint sprung back by its middle alone, the plan said 0.090, and the rib was 0.095 off.
test "the miss covers a rib whose bend is just where the bend kept jumps" {
  set_time_limit(120s)
  check_jump(8, margin: 0.002)
}

// The model's own steps can straddle the jump.
test "it covers any such rib" (seed: u16) {
  set_time_limit(120s)
  check_jump(seed, margin: 0.005)
}

const dory_sample: [u8] = embed "../examples/dory.rib"

test "the dory that was 0.41 in out from one piece is within its miss from all three" {
  set_time_limit(120s)
  text = dory_sample.utf8_lossy()
  (one, three) = (job.parse(text), job.parse("{text}test 24 32\ntest 48 72\n"))
  misses = [one, three].map(order => {
    form = printout.read(report.plan_text(order, plan.make(order))).built()
    form.miss(form.rest(), wood_for(three.stock, 1), marks_of(three))
  })

  expect misses[0].is_near(0.41, 0.01) and misses[1] <= plan.make(three).worst_miss + 0.002
}

// The text gives a mark exactly, so it has none of the margins that rounded decimals get.
fn check_on_tape(job: Job, made: Plan, truth: [Spot]) {
  tape = job.tape else panic("the job has no tape")
  sheet = printout.read(report.plan_text(job, made))
  for at, row in sheet.rows {
    in_marks = row.position.scale(F64(tape.marks_per_inch))
    expect in_marks == in_marks.map(marks => marks.round())
    expect (row.position - made.stations[at].position).length() < 1e-6
  }

  expect sheet.rows[0].position == vec2(0.0, 0.0) and sheet.rows.last()?.position.y == 0.0
  check_plan(job, made, truth)
  check_limits(job, sheet, truth)
}

test "a plan on a tape's marks does what it says" (seed: u16, tape: Tape) {
  set_time_limit(120s)
  order = usual_job(seed)
  (job, made) = with_enough_clamps(Job { ..order.job, tape }) else panic("the job was refused")
  check_on_tape(job, made, order.truth)
}

test "so does one on a tape for any rib, shop, pieces and settings" (seed: u16, tape: Tape) {
  set_time_limit(120s)
  order = if seed % 4 == 0 { job_with_pieces(seed) } else { varied_job(seed, most_blocks: 16) }
  (job, made) = with_enough_clamps(Job { ..order.job, tape }) else return
  check_on_tape(job, made, order.truth)
}

// Rounding the decimals by hand would often break the strip here, or miss the curve.
test "a form on the marks keeps a limit or a tolerance that the exact one only just meets" (
  seed: u16,
  tape: Tape,
  is_limit: Bool,
) {
  set_time_limit(120s)
  Drawn { job, truth } = usual_job(seed)
  (shop, exact) = with_enough_clamps(Job { ..job, blocks: 9 }) else return
  marginal = if is_limit { at_its_limit(shop, exact) } else { at_its_tolerance(shop, exact) }
  check_limits_as_printed(Job { ..marginal, tape }, truth)
}

test "a plan on a tape does what it says with any overhang, even one that's less than a mark" (
  seed: u16,
  doublings: Doublings,
  tape: Tape,
) {
  set_time_limit(120s)
  Drawn { job, truth } = usual_job(seed)
  (shop, made) = with_enough_clamps(Job { ..job, overhang: 2.pow(doublings), tape }) else return
  check_on_tape(shop, made, truth)
}
