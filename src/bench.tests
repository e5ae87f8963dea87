// A model of a strip on its blocks, which shares none of the solver's code, and uses no energy.
//
// It walks the strip from each block to the next by statics, and adjusts how the strip sets out
// from each until the pieces join up. It's told nothing of the plan's forces, and decides for
// itself which blocks the strip touches.
import vectors { Vec2, vec2 }

pub type Spot = Vec2<F64>

pub fn heading(angle: F64) -> Spot { vec2(angle.cos(), angle.sin()) }

fn angle_of(direction: Spot) -> F64 { direction.y.atan2(direction.x) }

// A stretch of the centerline.
pub data Step { length: F64, curvature: F64 }

// The gap is only a first guess.
pub data Peg { position: Spot, is_clamped: Bool, gap: F64 }

// The strip runs on the left of the pegs.
pub data Bench { pegs: List<Peg>, thickness: F64, stiffness: F64 }

// A force is negative where a clamp pulls, and a gap is from the peg to the strip's inside face.
// `spans` has the steps from each peg to the next.
pub data Rest { forces: List<F64>, gaps: List<F64>, spans: List<List<Step>>, most_curvature: F64 }

// The strip, square across from a peg. The shear is how fast its curvature changes.
data Section { gap: F64, angle: F64, curvature: F64, shear: F64 }

fn Section.plus(self, change: [F64]) -> Section {
  Section {
    gap: @gap + change[0],
    angle: @angle + change[1],
    curvature: @curvature + change[2],
    shear: @shear + change[3],
  }
}

data Walk { end: Section, steps: List<Step>, most_curvature: F64 }

const steps_per_span = 120

// With no friction and a free end, statics leaves the strip compressed by half its curvature
// squared. On a curved strip, that changes the shear by half the curvature cubed.
fn Bench.walk(self, from: Int, start: Section) -> Walk {
  Section { gap, .. } = start
  var angle = start.angle, curvature = start.curvature, shear = start.shear
  var here = @pegs[from].position + heading(angle).perpendicular().scale(@thickness / 2.0 + gap)
  var steps = List<Step>(), most_curvature = curvature.abs()
  next = @pegs[from + 1].position
  for steps_left in reverse 1..=steps_per_span {
    ahead = heading(angle)
    gearing = max(1.0 + curvature * ahead.cross(here - next), 0.5)
    length = (next - here).dot(ahead) / min(gearing, 2.0) / F64(steps_left)
    middle = curvature + shear * length / 2.0
    shear -= middle.powi(3) * length / 2.0
    here += heading(angle + (curvature + 0.5 * middle) * length / 3.0).scale(chord(length, middle))
    angle += middle * length
    curvature = middle + shear * length / 2.0
    most_curvature = max(most_curvature, curvature.abs())
    steps.push(Step { length, curvature: middle })
  }

  end_gap = heading(angle).cross(here - next) - @thickness / 2.0
  Walk { end: Section { gap: end_gap, angle, curvature, shear }, steps, most_curvature }
}

fn chord(length: F64, curvature: F64) -> F64 {
  length * (1.0 - (curvature * length).powi(2) / 24.0)
}

// How the strip leaves each peg, and the walks that follow from that.
data Pose { sections: List<Section>, walks: List<Walk> }

fn Bench.pose(self, take sections: List<Section>) -> Pose {
  walks = List.filled_by(sections.size - 1, at => @walk(at, sections[at]))
  Pose { sections, walks }
}

// A peg's force is the jump in the shear there, for a stiffness of 1.
fn Pose.force(self, at: Int) -> F64 {
  @sections[at].shear - if at == 0 { 0.0 } else { @walks[at - 1].end.shear }
}

// These are all zero if the pieces join, both ends are free, and only the pegs in `touches` act.
fn errors(sections: [Section], ends: [Section], touches: [Bool]) -> List<F64> {
  var found: List<F64> = [sections[0].curvature]
  for at, section in sections {
    arriving = if at == 0 { Section { ..section, shear: 0.0 } } else { ends[at - 1] }
    found.push(if touches[at] { section.gap } else { section.shear - arriving.shear })
    if at == 0 { continue }
    found.extend([
      section.gap - arriving.gap,
      section.angle - arriving.angle,
      section.curvature - arriving.curvature,
    ])
  }

  last = sections[sections.size - 1]
  found + [last.curvature, last.shear]
}

// Gaussian elimination. Each row ends with its right side.
fn eliminate(take rows: List<List<F64>>) -> List<F64> {
  size = rows.size
  for column in 0..size {
    pivot = rows[column..].find_max_by(row => row[column].abs()) else panic("no rows")
    rows.swap(column, column + pivot)
    for row in column + 1..size {
      if rows[row][column] == 0.0 { continue }
      factor = rows[row][column] / rows[column][column]
      for k in column..=size { rows[row][k] -= factor * rows[column][k] }
    }
  }

  var unknowns = List.filled(size, 0.0)
  for row in reverse 0..size {
    var rest = rows[row][size]
    for k in row + 1..size { rest -= rows[row][k] * unknowns[k] }
    unknowns[row] = rest / rows[row][row]
  }

  unknowns
}

// Newton's method.
fn Bench.balance(self, take pose: Pose, touches: [Bool]) -> Pose {
  nudge = 1e-8
  var now = pose
  for _ in 0..40 {
    ends = now.walks.map(walk => walk.end)
    before = errors(now.sections, ends, touches)
    if before.all(error => error.abs() < 1e-11) { return now }

    var rows = before.map(_ => List<F64>())
    for unknown in 0..before.size {
      at = unknown / 4
      var sections = copy now.sections, moved = copy ends, change = [0.0; 4]
      change[unknown % 4] = nudge
      sections[at] = sections[at].plus(change)
      if at < moved.size { moved[at] = @walk(at, sections[at]).end }
      for row, error in errors(sections, moved, touches) {
        rows[row].push((error - before[row]) / nudge)
      }
    }

    for row, error in before { rows[row].push(-error) }
    steps = eliminate(rows)

    // From a poor guess, a whole step can swing the strip past its pegs.
    swing = steps.chunks(4).map(change => change[1].abs()).max() else panic("no pegs")
    changes = steps.map(step => step * min(0.1 / swing, 1.0))
    now = @pose(List.filled_by(touches.size, at => now.sections[at].plus(changes[4 * at..])))
  }

  panic("the model's strip didn't settle")
}

// A rough path past the pegs, which runs straight from each one's guessed gap to the next's.
fn Bench.first_guess(self) -> Pose {
  var angles = List<F64>(), lengths = List<F64>()
  for at in 1..@pegs.size {
    across = @pegs[at].position - @pegs[at - 1].position
    rise = @pegs[at].gap - @pegs[at - 1].gap
    length = max(across.length_squared() - rise * rise, 1e-6).sqrt()
    before = angles.last() else 0.0
    angles.push(before + angle_of(across.rotate(heading(rise.atan2(length) - before))))
    lengths.push(length)
  }

  @pose(List.filled_by(@pegs.size, at => {
    (before, after) = (max(at - 1, 0), min(at, angles.size - 1))
    curvature = 2.0 * (angles[after] - angles[before]) / (lengths[before] + lengths[after])
    angle = angles[before] + curvature * lengths[before] / 2.0
    Section { gap: @pegs[at].gap, angle, curvature, shear: 0.0 }
  }))
}

// A peg with no clamp lets go if it would have to pull, and takes hold if the strip runs into it.
pub fn Bench.rest(self) -> Rest {
  var touches = @pegs.map(peg => peg.gap == 0.0), pose = @first_guess()
  free = List.filled_by(@pegs.size, at => at).filter(at => not @pegs[at].is_clamped)
  for _ in 0..10 * @pegs.size {
    pose = @balance(pose, touches)
    wrong = free.first_where(at => {
      if touches[at] { pose.force(at) < -1e-9 } else { pose.sections[at].gap < -1e-9 }
    })

    if wrong is some(at) {
      touches[at] = not touches[at]
      continue
    }

    return Rest {
      forces: List.filled_by(@pegs.size, at => pose.force(at) * @stiffness),
      gaps: pose.sections.map(section => section.gap),
      spans: pose.walks.map(walk => walk.steps),
      most_curvature: pose.walks.map(walk => walk.most_curvature).max() else panic("no spans"),
    }
  }

  panic("the model's strip found no pegs to rest on")
}

// The hardest bend in the half of each span that's nearer to this peg.
pub fn Rest.most_curvature_near(self, peg: Int) -> F64 {
  var steps = List<Step>()
  if peg > 0 { steps.extend(@spans[peg - 1][steps_per_span / 2 - 1..]) }
  if peg < @spans.size { steps.extend(@spans[peg][..steps_per_span / 2 + 1]) }
  steps.map(step => step.curvature.abs()).max() else panic("no steps")
}

// The length of the face that's `to_face` to the left of the steps.
fn face_length(steps: [Step], to_face: F64) -> F64 {
  steps.sum(step => step.length * (1.0 - step.curvature * to_face))
}

// From the first peg to the last.
pub fn Bench.longer_face(self, rest: Rest) -> F64 {
  steps = rest.spans.flat_map(span => span)
  max(face_length(steps, @thickness / 2.0), face_length(steps, -@thickness / 2.0))
}

// A solid piece's curvature on its form, and once it was let go.
pub data Sample { given: F64, kept: F64 }

// The samples are in any order, and no two were given the same curvature.
pub data Wood { samples: List<Sample>, layers: Int }

fn Wood.solid_share(self, given: F64) -> F64 {
  below = @samples.filter(sample => sample.given <= given).max_by(sample => sample.given)
  above = @samples.filter(sample => sample.given > given).min_by(sample => sample.given)
  (some(low), some(high)) = (below, above) else {
    nearest = below else above else panic("no samples")
    return nearest.kept / nearest.given
  }

  (low.kept + (high.kept - low.kept) / (high.given - low.given) * (given - low.given)) / given
}

pub fn Wood.kept_share(self, curvature: F64) -> F64 {
  layers = F64(@layers)
  1.0 - (1.0 - @solid_share(curvature.abs() / layers)) / (layers * layers)
}

// The strip from the second peg to the last, once it has kept its share of each bend.
fn Rest.relaxed(self, wood: Wood) -> List<Step> {
  @spans[1..]
    .flat_map(span => span)
    .map(step => Step { ..step, curvature: step.curvature * wood.kept_share(step.curvature) })
}

// How much of a rib's outside face lies before the last peg.
pub fn Bench.room_for_rib(self, rest: Rest, wood: Wood) -> F64 {
  face_length(rest.relaxed(wood), @thickness / 2.0)
}

pub const marks_per_inch = 8

// Follows the steps, and marks the face that's `to_face` to their left, at even distances along it.
pub fn marks(steps: [Step], to_face: F64, count: Int) -> List<Spot> {
  var here = Spot.zero(), angle = 0.0, along = 0.0, spots = List<Spot>()
  for step in steps {
    stretch = 1.0 - step.curvature * to_face
    (length, curvature) = (step.length * stretch, step.curvature / stretch)
    while spots.size < count and F64(spots.size) / F64(marks_per_inch) <= along + length {
      part = F64(spots.size) / F64(marks_per_inch) - along
      spots.push(here + heading(angle + curvature * part / 2.0).scale(chord(part, curvature)))
    }

    here += heading(angle + curvature * length / 2.0).scale(chord(length, curvature))
    angle += curvature * length
    along += length
  }

  spots
}

fn centered(spots: [Spot]) -> List<Spot> {
  middle = vec2(spots.sum(spot => spot.x), spots.sum(spot => spot.y)).scale(1.0 / F64(spots.size))
  spots.map(spot => spot - middle)
}

// Cuts the rib from the second peg on, lets it keep a share of each bend, and lays it on the marks
// of the true curve. Returns the rib's own marks.
pub fn Bench.rib(self, rest: Rest, wood: Wood, truth: [Spot]) -> List<Spot> {
  steps = rest.relaxed(wood) + [Step { length: 100.0, curvature: 0.0 }]
  (a, b) = (centered(marks(steps, @thickness / 2.0, truth.size)), centered(truth))
  var turn = Spot.zero()
  for at, spot in a { turn += vec2(spot.dot(b[at]), spot.cross(b[at])) }
  rotation = heading(angle_of(turn))
  a.map(spot => spot.rotate(rotation) + truth[0] - b[0])
}

// The furthest that the rib is off the true curve.
pub fn Bench.miss(self, rest: Rest, wood: Wood, truth: [Spot]) -> F64 {
  rib = @rib(rest, wood, truth)
  List.filled_by(rib.size, at => (rib[at] - truth[at]).length()).max() else panic("no rib")
}

// How far a spot is from the nearest place on a rib, between its marks or at one.
pub fn distance_to(rib: [Spot], spot: Spot) -> F64 {
  distances = List.filled_by(rib.size - 1, at => {
    piece = rib[at + 1] - rib[at]
    share = ((spot - rib[at]).dot(piece) / piece.length_squared()).clamp(0.0, 1.0)
    (rib[at] + piece.scale(share) - spot).length()
  })

  distances.min() else panic("no rib")
}

fn pegs_at(spots: [(F64, F64)]) -> List<Peg> {
  List.filled_by(spots.size, at => Peg {
    position: vec2(spots[at].0, spots[at].1),
    is_clamped: at == 0 or at == spots.size - 1,
    gap: 0.0,
  })
}

test "the model matches beam tables, and lets go of a peg that's too low" {
  pegs = pegs_at([(0.0, 0.0), (5.0, 0.0), (10.0, 0.01), (20.0, 0.0)])
  rest = Bench { pegs, thickness: 0.5, stiffness: 8000.0 }.rest()
  for at, force in [-0.24, 0.0, 0.48, -0.24] { expect rest.forces[at].is_near(force, 0.001) }
  expect rest.gaps[1].is_near(0.01 * 11.0 / 16.0, 1e-5)
}

test "the model's strip is stopped by a peg that was said to be clear" {
  var pegs = pegs_at([(0.0, 0.0), (5.0, 0.008), (10.0, 0.01), (20.0, 0.0)])
  pegs[1].gap = 0.1
  rest = Bench { pegs, thickness: 0.5, stiffness: 8000.0 }.rest()
  expect rest.forces[1] > 0.1 and rest.gaps[1].abs() < 1e-9
}
