// Finds where a strip comes to rest on its blocks, by minimizing its bending energy.
//
// The blocks stand on the strip's right. This is an active set method: Newton's method settles the
// strip on the blocks that it touches, a block that the strip runs into joins them, and a block
// that would have to pull lets go.
import ./banded { Matrix }
import ./energy { Guide }
import ./polyline { Point }

// A block stops the centerline from going below `offset` on one of the guide's rays. A clamp stops
// it from going above that too. A list of blocks is in the order of their rays.
pub data Block { ray: Size, offset: F64, is_clamped: Bool }

// How the strip meets a block. The force is square to the strip, for a stiffness of 1, and is
// negative where the strip is pulled toward the block.
pub type Contact = touching(F64) | clear(gap: F64)

pub fn Contact.pulls(self) -> Bool { self is :touching(force) and force < 0.0 }

pub fn Contact.force(self) -> F64 {
  if self is :touching(force) { force } else { 0.0 }
}

pub fn Contact.gap(self) -> F64 {
  if self is :clear(gap) { gap } else { 0.0 }
}

// Blocks can only push, so wherever the strip is pulled, there has to be a clamp.
pub spec fn only_clamps_pull(blocks: [Block], contacts: [Contact]) -> Bool {
  blocks.size == contacts.size
    and every at in 0..blocks.size { blocks[at].is_clamped or not contacts[at].pulls() }
}

pub fn clamp_count(blocks: [Block]) -> Int { blocks.count(block => block.is_clamped) }

pub data Shape { offsets: List<F64>, line: List<Point>, contacts: List<Contact> }

// The strip is on each block that it's said to touch. It's on the near side of each other one, and
// none of those has a clamp.
pub spec fn rests_on(blocks: [Block], shape: Shape) -> Bool {
  blocks.size == shape.contacts.size and every at, block in blocks {
    shape.offsets.get(block.ray) is some(offset) and match shape.contacts[at] {
      :touching(_) => offset == block.offset
      :clear(gap) => gap >= 0.0 and offset >= block.offset and not block.is_clamped
    }
  }
}

// These are shares of the guide's length, or for a force, of one over its square.
const settled_step = 1e-10
const safe_step = 1e-6  // Below this, rounding can hide a step's gain in energy.
const force_noise = 1e-4

// A strip that lies along its guide, as a first guess for `settle`.
pub fn on_guide(guide: Guide, block_count: Size) -> Shape {
  Shape {
    offsets: List.filled(guide.points.size, 0.0),
    line: guide.points,
    contacts: List.filled(block_count, :touching(0.0)),
  }
}

// Returns the resting shape that the strip reaches from `start`, or none if it finds no stable one,
// as when the strip slides out through its clamps in a growing loop.
//
// If the blocks have hardly moved, the strip can pass for settled with a slight kink at each, which
// is enough to spoil a small force. One step takes those out.
pub fn settle(guide: Guide, blocks: [Block], start: Shape, least_steps: Size = 0) -> Shape? {
  require blocks.size == start.contacts.size

  claim if result is some(shape) { only_clamps_pull(blocks, shape.contacts) }
  claim if result is some(shape) {
    rests_on(blocks, shape) and identical(shape.line, guide.line(shape.offsets))
  }

  var touches = List.filled_by(blocks.size, at => {
    block = blocks[at]
    block.is_clamped
      or start.contacts[at] is :touching(_)
      or start.offsets[block.ray] <= block.offset
  })

  var offsets = carried_to_blocks(start.offsets, blocks, touches)
  for steps in 0..60 + 10 * blocks.size {
    (forces, stiffness) = guide.derivatives(offsets)
    step = try newton_step(forces, stiffness, blocks, touches)
    if steps < least_steps or step.largest > settled_step * guide.length {
      if advance(guide, blocks, step, edit offsets) is some(met) { touches[met] = true }
      if offsets.any(offset => offset.abs() > guide.length) { return none }
      continue
    }

    shape = describe(guide, blocks, touches, offsets, forces)
    if runs_backward(guide, shape.line) { return none }
    pulling = hardest_pulling(blocks, shape.contacts) else {
      return if step.is_stable and is_in_place(blocks, shape) { shape } else { none }
    }

    touches[pulling] = false
  }

  none
}

// Puts the strip on each block that it touches, and spreads that move over the spans on either
// side, so that it makes no sharp kink.
fn carried_to_blocks(offsets: [F64], blocks: [Block], touches: [Bool]) -> List<F64> {
  moves = List.filled_by(blocks.size, at => {
    if touches[at] { blocks[at].offset - offsets[blocks[at].ray] } else { 0.0 }
  })

  var moved = copy offsets
  for at, block in blocks {
    if touches[at] { moved[block.ray] = block.offset }
    next = blocks.get(at + 1) else continue
    for ray in block.ray + 1..next.ray {
      share = F64(ray - block.ray) / F64(next.ray - block.ray)
      moved[ray] += moves[at] * (1.0 - share) + moves[at + 1] * share
    }
  }

  moved
}

// `is_stable` says that any small move from here takes energy, once the forces are balanced.
type Step { moves: List<F64>, largest: F64, is_stable: Bool }

fn newton_step(forces: [F64], stiffness: Matrix, blocks: [Block], touches: [Bool]) -> Step? {
  var matrix = stiffness, right_side = forces.map(force => -force)
  for at, block in blocks {
    if touches[at] {
      matrix.hold(block.ray)
      right_side[block.ray] = 0.0
    }
  }

  for damping in [0.0, 1e-12, 1e-10, 1e-8, 1e-6, 1e-4, 1e-2, 1.0] {
    moves = matrix.damped(damping).solve(right_side) else continue
    largest = try moves.map(move => move.abs()).max()
    return if largest.is_finite() {
      Step { moves, largest, is_stable: damping == 0.0 }
    } else {
      none
    }
  }

  none
}

// Takes as much of the step as lowers the energy and passes through no block. Returns the block
// that stopped it, if one did.
fn advance(guide: Guide, blocks: [Block], step: Step, edit offsets: List<F64>) -> Int? {
  var share = 1.0, met: Int? = none
  for at, block in blocks {
    gap = offsets[block.ray] - block.offset
    if gap + share * step.moves[block.ray] < 0.0 {
      share = gap / -step.moves[block.ray]
      met = at
    }
  }

  before = guide.energy(offsets)
  loop {
    var moved = List.filled_by(offsets.size, ray => offsets[ray] + share * step.moves[ray])
    if share * step.largest <= safe_step * guide.length or guide.energy(moved) < before {
      if met is some(at) { moved[blocks[at].ray] = blocks[at].offset }
      offsets = moved
      return met
    }

    share /= 2.0
    met = none
  }
}

fn describe(
  guide: Guide,
  blocks: [Block],
  touches: [Bool],
  offsets: [F64],
  forces: [F64],
) -> Shape {
  line = guide.line(offsets)
  noise = force_noise / (guide.length * guide.length)
  contacts = List.filled_by(blocks.size, at => {
    ray = blocks[at].ray
    slant = guide.rays[ray].dot(polyline.normal(line, ray))
    if not touches[at] {
      return Contact.clear((offsets[ray] - blocks[at].offset) * slant)
    }

    Contact.touching(if forces[ray].abs() <= noise { 0.0 } else { forces[ray] / slant })
  })

  Shape { offsets: copy offsets, line, contacts }
}

// The steps should keep this true, but for rounding when two blocks are met at once.
fn is_in_place(blocks: [Block], shape: Shape) -> Bool {
  require blocks.size == shape.contacts.size

  claim result == rests_on(blocks, shape)

  for at, block in blocks {
    offset = shape.offsets[block.ray]
    fits = match shape.contacts[at] {
      :touching(_) => offset == block.offset
      :clear(gap) => gap >= 0.0 and offset >= block.offset and not block.is_clamped
    }

    if not fits { return false }
  }

  true
}

// Rays cross at the center of a bend, and a strip beyond there would have its blocks on its left.
fn runs_backward(guide: Guide, line: [Point]) -> Bool {
  for at, ray in guide.rays {
    if not (ray.dot(polyline.normal(line, at)) > 0.0) { return true }
  }

  false
}

// The block with no clamp that would have to pull hardest to keep the strip, if any would.
fn hardest_pulling(blocks: [Block], contacts: [Contact]) -> Int? {
  claim if result is none {
    every at in 0..contacts.size { blocks[at].is_clamped or not contacts[at].pulls() }
  }

  var hardest: Int? = none, lowest = 0.0
  for at, contact in contacts {
    invariant if hardest is none {
      lowest == 0.0
        and every done in 0..at { blocks[done].is_clamped or not contacts[done].pulls() }
    }

    if not blocks[at].is_clamped and contact is :touching(force) and force < lowest {
      hardest = at
      lowest = force
    }
  }

  hardest
}
