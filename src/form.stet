// Lays out a form for the wanted curve, bends the strip on it, and sees what it springs back to.
import ./energy { Guide }
import ./inches { Distance }
import ./job { Job }
import ./polyline { Point }
import ./spline
import ./springback { Springback }
import ./strip { Block, Contact, Shape, clamp_count }
import ./wanted { GivenPoint, Wanted, fine_pieces }
import ./wood { Layers }

// The strip is cut into pieces at least this fine, in each span and over the whole rib.
const pieces_per_span = 8
const pieces_per_rib = 320
const pieces_per_overhang = 32

// The kept points of a long rib are at least an inch apart, so this is enough to find its waves.
const marks_per_inch = 8.0

// This is a share of the rib's length. A force's rounding error goes by one over the cube of the
// pieces' length, so on a much shorter overhang, a pull can't be told from a push.
const shortest_overhang = 0.002

// A block that's this many inches from a position is on it. That usually takes three slides.
const placing_error = 1e-8
const most_slides = 12

// A slide leaves at least this share of each piece. Blocks can't meet or change places, and forces
// can't be worked out between two that all but meet.
const least_share_left = 0.25

// The guide is the wanted curve, overbent for springback, with an overhang at each end. There's a
// block at the tip of each overhang, and the others are spread evenly from one end of the rib to
// the other.
pub type Form {
  pub readonly guide: Guide,
  pub readonly block_rays: List<Size>,
  pub readonly thickness: F64,
  pub readonly springback: Springback,
  rib_length: F64,
  target: List<Point>,
  marks: List<Point>,  // Along the curve, since a long rib's target can straddle a wave.

  // These may be between the marks, or off the curve. Copies of the form share them.
  points: Frozen<List<GivenPoint>>,
  furthest_off: F64,  // The furthest that any of the points is from the curve.
}

// The form has the job's blocks and wood, and measures a rib against the whole of the wanted curve.
pub spec fn Form.is_for(self, job: Job, wanted: Wanted, layers: Layers) -> Bool {
  @block_rays.size == job.blocks
    and identical(@thickness, inches.to_float(job.stock.thickness))
    and identical(@springback, springback.of(job.stock, layers))
    and identical(@rib_length, wanted.length)
    and @target.size > 320
    and identical(@target, polyline.resample(wanted.line, wanted.length, @target.size - 1))
    and identical(@points.value, wanted.points)
}

// Returns none if the blocks are too few to follow the curve at all.
pub fn lay_out(job: Job, wanted: Wanted, layers: Layers) -> Form? {
  claim if result is some(form) { form.is_for(job, wanted, layers) }

  spans = job.blocks - 3
  steps = max(pieces_per_span, pieces_per_rib.ceil_div(spans))
  thickness = inches.to_float(job.stock.thickness)
  spring = springback.of(job.stock, layers)

  // Going through the blocks' places alone irons out wiggles that the form couldn't follow, such as
  // those from rounded measurements.
  face = try spline.through(polyline.resample(wanted.line, wanted.length, spans), steps)
  centerline = polyline.offset(face, -thickness / 2.0)
  overbent = polyline.scale_bends(centerline, (bend, _) => 1.0 / spring.share_ending_at(bend))
  overhang = max(inches.to_float(job.overhang), shortest_overhang * wanted.length)
  line = with_overhang(with_overhang(overbent.reversed(), overhang).reversed(), overhang)

  var block_rays: List<Size> = [0]
  for span in 0..=spans { block_rays.push(pieces_per_overhang + span * steps) }
  block_rays.push(line.size - 1)
  mark_steps = (marks_per_inch * wanted.length).ceil().to_int_clamped(1, fine_pieces)
  Form {
    guide: Guide(line),
    block_rays,
    thickness,
    springback: spring,
    rib_length: wanted.length,
    target: polyline.resample(wanted.line, wanted.length, spans * steps),
    marks: polyline.resample(wanted.line, wanted.length, mark_steps),
    points: Frozen.of(wanted.points),
    furthest_off: inches.to_float(wanted.furthest_point().off),
  }
}

// A strip's free end is straight, so the rib can only be bent right to its end by extra length that
// acts as a lever. The bend fades evenly along it.
fn with_overhang(line: [Point], overhang: F64) -> List<Point> {
  last = line.size - 1
  curvature = polyline.curvature(line, last - 1)
  tangent = polyline.tangent(line, last)
  step = overhang / F64(pieces_per_overhang)
  var longer = copy line
  for piece in 0..pieces_per_overhang {
    along = (F64(piece) + 0.5) * step
    swing = curvature * along * (1.0 - along / (2.0 * overhang))
    longer.push(longer[last + piece] + tangent.rotate(polyline.direction(swing)).scale(step))
  }

  longer
}

// A set of blocks, the strip's shape on them, and the rib that comes of it. `misses` goes from each
// point of the wanted curve to the same point of the rib, once the rib is laid on the curve.
pub type Trial {
  pub readonly blocks: List<Block>,
  pub readonly shape: Shape,
  pub readonly misses: List<Point>,
}
  claim strip.only_clamps_pull(@blocks, @shape.contacts)
  claim strip.rests_on(@blocks, @shape)

// The trial was bent on this form's blocks, and its misses are those of its own strip.
pub spec fn Form.gave(self, trial: Trial) -> Bool {
  opaque

  @has_rays_of(trial.blocks)
    and identical(trial.shape.line, @guide.line(trial.shape.offsets))
    and identical(trial.misses, @misses(trial.shape.line))
}

pub spec fn Form.has_rays_of(self, blocks: [Block]) -> Bool {
  blocks.size == @block_rays.size
    and every at in 0..blocks.size { blocks[at].ray == @block_rays[at] }
}

// A clamp does nothing where the strip presses on its block anyway.
pub fn Trial.without_slack(self) -> Trial {
  claim clamp_count(result.blocks) <= clamp_count(@blocks)
  claim every form: Form {
    if form.gave(self) { form.gave(result) }
  }

  blocks = List.filled_by(@blocks.size, at => Block {
    ..@blocks[at],
    is_clamped: @shape.contacts[at].pulls(),
  })

  Trial { ..self, blocks }
}

// The furthest that any point of the rib is from where it's wanted.
pub fn Trial.worst_miss(self) -> F64 {
  claim result.is_nan() or every miss in @misses { miss.length() <= result }

  @misses.map(miss => miss.length()).max() else panic("a rib has points")
}

// The sum of the misses squared, which is smooth, and so is what the searches minimize.
pub fn Trial.misfit(self) -> F64 { @misses.sum(miss => miss.length_squared()) }

// Every block is on the guide, and has a clamp.
pub fn Form.first_trial(self) -> Trial? {
  claim if result is some(trial) { @gave(trial) }

  blocks = @block_rays.map(ray => Block { ray, offset: 0.0, is_clamped: true })
  @bend(blocks, strip.on_guide(@guide, blocks.size))
}

// Returns none if the strip won't rest on these blocks.
pub fn Form.bend(self, take blocks: List<Block>, start: Shape, least_steps: Size = 0) -> Trial? {
  claim if result is some(trial) { identical(trial.blocks, old blocks) }
  claim if result is some(trial) and @has_rays_of(old blocks) { @gave(trial) }

  shape = try strip.settle(@guide, blocks, start, least_steps)
  Trial { blocks, misses: @misses(shape.line), shape }
}

fn Form.misses(self, line: [Point]) -> List<Point> {
  face = @released_face(line)
  rib = polyline.laid_on(polyline.resample(face, @rib_length, @target.size - 1), @target)
  List.filled_by(rib.size, at => rib[at] - @target[at])
}

// How far each point is from the nearest place on the trial's rib.
fn Form.distances_to_rib(self, trial: Trial, points: [Point]) -> List<F64> {
  rib = List.filled_by(@target.size, at => @target[at] + trial.misses[at])

  // Straight pieces would cut across the rib's bends, so they're only for one that doubles back.
  face = spline.finely_through(rib, fine_pieces) else rib
  polyline.distances_to(face, points).map(distance => inches.to_float(inches.nearest(distance)))
}

// Those distances for the builder's points, and then for the marks.
pub fn Form.point_misses(self, trial: Trial) -> List<F64> {
  claim result.size >= @points.value.size

  @distances_to_rib(trial, @points.value.map(point => point.position) + @marks)
}

// The furthest that the rib is from the curve, or from any of the builder's points.
pub fn Form.overall_miss(self, trial: Trial) -> F64 {
  claim result.is_nan() or trial.worst_miss() <= result
  claim result.is_nan() or every miss in @point_misses(trial) { miss <= result }

  misses = [trial.worst_miss()] + @point_misses(trial)
  misses.max() else panic("there's at least one")
}

// The search's test of whether the rib is within `limit`. There may be a great many points, so
// only those that the curve's miss leaves in doubt are measured.
pub fn Form.is_within(self, trial: Trial, limit: F64) -> Bool {
  miss = trial.worst_miss()
  if not (miss <= limit) { return false }
  if miss + @furthest_off <= limit { return true }
  in_doubt = @points.value.filter(point => miss + inches.to_float(point.off) > limit)
  @distances_to_rib(trial, in_doubt.map(point => point.position)).all(distance => distance <= limit)
}

// `goal` is half the tolerance. The rib is within that of the curve, and likewise takes only half
// of the room that the furthest point leaves.
pub fn Form.meets_goal(self, trial: Trial, goal: F64) -> Bool {
  trial.worst_miss() <= goal and @is_within(trial, goal + @furthest_off / 2.0)
}

// Bends the strip again, with each block moved by a very little.
pub fn Form.shifted(self, trial: Trial, shifts: [Point]) -> Trial? {
  blocks = List.filled_by(trial.blocks.size, at => {
    block = trial.blocks[at]
    normal = polyline.normal(trial.shape.line, block.ray)
    along_ray = shifts[at].dot(normal) / @guide.rays[block.ray].dot(normal)
    Block { ..block, offset: block.offset + along_ray }
  })

  @bend(blocks, trial.shape)
}

// Each block is square across from its own point of the strip. That's so for an idle one too, so
// its gap is exact, and the builder can mark the rib's end from it.
pub fn Form.block_positions(self, trial: Trial) -> List<Point> {
  line = trial.shape.line
  List.filled_by(trial.blocks.size, at => {
    ray = trial.blocks[at].ray
    gap = trial.shape.contacts[at].gap()
    line[ray] - polyline.normal(line, ray).scale(@thickness / 2.0 + gap)
  })
}

// A form with a guide of its own, and the strip that's bent on it.
pub data Setup { form: Form, trial: Trial }

// The form differs from the original only in its guide, and the trial is its own.
pub spec fn Setup.is_from(self, original: Form) -> Bool {
  identical(@form, Form { ..original, guide: @form.guide }) and @form.gave(@trial)
}

// Bends the strip again, with the same clamps, and its blocks at just these positions. Unlike
// `shifted`, it moves them along the strip too. Returns none if the strip won't rest there.
pub fn Form.with_blocks_at(self, trial: Trial, positions: [Point]) -> Setup? {
  claim if result is some(moved) and @gave(trial) { moved.is_from(self) }

  if @has_blocks_at(trial, positions) { return Setup { form: copy self, trial: copy trial } }

  var setup = try @slid_toward(trial, positions)
  for _ in 1..most_slides {
    if setup.form.has_blocks_at(setup.trial, positions) { return setup }
    setup = try setup.form.slid_toward(setup.trial, positions)
  }

  none
}

// If the strip has come to rest on a block that was idle, it takes another slide to say so.
fn Form.has_blocks_at(self, trial: Trial, positions: [Point]) -> Bool {
  for at, found in @block_positions(trial) {
    if not ((found - positions[at]).length() <= placing_error) { return false }
    if trial.shape.contacts[at] is :clear(gap) and gap <= placing_error { return false }
  }

  true
}

// A block can only move on its ray. So the new guide is the trial's own strip, with its points slid
// along it until each block's ray passes through its position. The strip then turns a little as it
// settles, and leaves a much smaller error.
fn Form.slid_toward(self, trial: Trial, positions: [Point]) -> Setup? {
  claim if result is some(slid) and @gave(trial) { slid.is_from(self) }

  line = trial.shape.line
  slides = List.filled_by(positions.size, at => slide_to(line, @block_rays[at], positions[at]))
  var points: List<Point> = [line[0] + polyline.tangent(line, 0).scale(slides[0])]
  for at in 1..positions.size {
    (from, to) = (@block_rays[at - 1], @block_rays[at])
    for ray in from + 1..=to {
      share = F64(ray - from) / F64(to - from)
      slide = slides[at - 1] * (1.0 - share) + slides[at] * share
      points.push(line[ray] + polyline.tangent(line, ray).scale(slide))

      piece = line[ray] - line[ray - 1]
      share_left = (points[ray] - points[ray - 1]).dot(piece) / piece.length_squared()
      if not (share_left >= least_share_left) { return none }
    }
  }

  form = Form { ..copy self, guide: Guide(points) }
  blocks = List.filled_by(trial.blocks.size, at => {
    block = trial.blocks[at]
    across = (positions[at] - form.guide.points[block.ray]).dot(form.guide.rays[block.ray])
    Block { ..block, offset: across + @thickness / 2.0 }
  })

  contacts = List.filled_by(blocks.size, at => {
    if blocks[at].offset >= -placing_error {
      Contact.touching(0.0)
    } else {
      trial.shape.contacts[at]
    }
  })

  start = Shape { ..strip.on_guide(form.guide, blocks.size), contacts }
  bent = try form.bend(blocks, start, least_steps: 1)
  Setup { form, trial: bent }
}

// How far along the line from one of its points the position is square across from it. Inside a
// bend, that's further than the position itself is.
fn slide_to(line: [Point], at: Int, position: Point) -> F64 {
  away = position - line[at]
  curvature = polyline.curvature(line, at.clamp(1, line.size - 2))
  away.dot(polyline.tangent(line, at)) / (1.0 - curvature * away.dot(polyline.normal(line, at)))
}

// Makes the trial again with each piece cut in two, on a form whose guide is the trial's own strip.
pub fn Form.cut_finer(self, trial: Trial) -> (Form, Trial)? {
  guide = Guide(try spline.through(trial.shape.line, 2))
  finer = Form { ..self, guide, block_rays: @block_rays.map(ray => 2 * ray) }
  contacts = trial.shape.contacts
  blocks = List.filled_by(trial.blocks.size, at => Block {
    ..trial.blocks[at],
    ray: finer.block_rays[at],
    offset: -contacts[at].gap(),
  })

  start = Shape { ..strip.on_guide(finer.guide, blocks.size), contacts }
  (finer, try finer.bend(blocks, start))
}

// The same strip on the same blocks, if it springs back in another way.
pub fn Form.in_other_wood(self, trial: Trial, take spring: Springback) -> (Form, Trial) {
  other = Form { ..self, springback: spring }
  released = Trial { ..trial, misses: other.misses(trial.shape.line) }
  (other, released)
}

// The outside face from the second block to the last, once the clamps are off.
fn Form.released_face(self, line: [Point]) -> List<Point> {
  released = polyline.scale_bends(
    line[@block_rays[1]..],
    (bend, leeway) => @springback.share_around(bend, leeway),
  )
  polyline.offset(released, @thickness / 2.0)
}

// How far the rib runs on, straight, past the last block. Moving the blocks can leave less strip
// between them than the rib takes.
pub fn Form.run_on(self, line: [Point]) -> F64 {
  max(@rib_length - polyline.length(@released_face(line)), 0.0)
}

// Where a centerline bends hardest, and the radius of the strip's inner face there.
pub data Bend { radius: Distance, nearest_block: Size }

// The radius of the strip's inner face at a joint of its centerline.
pub spec fn Form.radius_at(self, line: [Point], joint: Int) -> Distance {
  inches.at_most(1.0 / polyline.curvature(line, joint).abs() - @thickness / 2.0)
}

pub fn Form.tightest_bend(self, line: [Point]) -> Bend {
  claim every joint in 1..line.size - 1 { result.radius <= @radius_at(line, joint) }

  curvatures = List.filled_by(line.size - 2, at => polyline.curvature(line, at + 1).abs())
  at = curvatures.find_max_by(curvature => curvature) else panic("a strip has joints")
  radii = curvatures.map(curvature => inches.at_most(1.0 / curvature - @thickness / 2.0))
  Bend {
    radius: radii.min() else panic("a strip has joints"),
    nearest_block: @block_rays.find_min_by(ray => (ray - at - 1).abs())
      else panic("a form has blocks"),
  }
}

// Any strip whose rib is within `tolerance` has to be bent at least this tightly somewhere.
//
// A curve sags from a chord by at most half its curvature times the half-length squared, and a rib
// that's off at the chord's ends and middle saves only twice the tolerance of that sag.
pub fn Form.easiest_radius(self, tolerance: F64) -> Distance {
  spacing = @rib_length / F64(@target.size - 1)
  var curvature = 0.0, reach = 4
  while 2 * reach < @target.size {
    for at in reach..@target.size - reach {
      sag = (@target[at - reach].mix(@target[at + reach], 0.5) - @target[at]).length()
      curvature = max(curvature, 2.0 * (sag - 2.0 * tolerance) / (F64(reach) * spacing).powi(2))
    }

    reach *= 2
  }

  // In a hollow, the centerline bends less than the face does, and may need far less overbending.
  gentlest = curvature / (1.0 + curvature * @thickness / 2.0)
  inches.at_most(@springback.share_ending_at(gentlest) / curvature)
}
