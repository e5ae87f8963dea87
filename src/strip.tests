import random
import vectors { vec2 }
import ./helpers { arc, is_within_percent }

fn rest(guide: Guide, blocks: [Block]) -> Shape {
  settle(guide, blocks, on_guide(guide, blocks.size)) else panic("the strip didn't settle")
}

fn force_at(shape: Shape, at: Int) -> F64 {
  :touching(force) = shape.contacts[at] else panic("the block is idle")
  force
}

// A straight strip whose ends are clamped 20 apart, with blocks between them at these heights.
fn bridge(heights: [F64]) -> Shape {
  guide = Guide(List.filled_by(241, at => vec2(F64(at) / 12.0, 0.0)))
  var blocks: List<Block> = [Block { ray: 0, offset: 0.0, is_clamped: true }]
  for at, offset in heights {
    blocks.push(Block { ray: 240 * (at + 1) / (heights.size + 1), offset, is_clamped: false })
  }

  blocks.push(Block { ray: 240, offset: 0.0, is_clamped: true })
  rest(guide, blocks)
}

test "a small bend takes the force that beam tables give" {
  shape = bridge([0.01])
  expect is_within_percent(force_at(shape, 1), 48.0 * 0.01 / 8000.0, 0.02)
  expect is_within_percent(force_at(shape, 0), -24.0 * 0.01 / 8000.0, 0.02)
}

// With a force R square to its end, an elastica that has turned by an angle a has a curvature of
// sqrt(2 R sin a). Integrating that gives the exact bend over three supports with no friction.
test "a large bend matches the exact elastica" {
  slope = each(20.0, 45.0, 65.0).to_radians()
  var integral = 0.0
  for step in 0..10_000 {
    integral += (slope * (F64(step) + 0.5) / 1e4).sin().sqrt() * slope / 1e4
  }

  middle =
    vec2((2.0 * slope.sin()).sqrt(), -integral / 2.0.sqrt()).rotate(polyline.direction(slope))
  scale = 10.0 / middle.x
  shape = bridge([middle.y * scale])
  expect is_within_percent(force_at(shape, 0), -1.0 / (scale * scale), 0.1)
  expect is_within_percent(force_at(shape, 1), 2.0 * slope.cos() / (scale * scale), 0.1)
}

test "a low block is left idle, and changes nothing" {
  shape = bridge([1.0, 3.0, -2.0])
  expect shape.contacts[1] is :clear(gap) and 0.9 < gap < 1.1
  expect shape.contacts[3] is :clear(_)
  expect is_within_percent(force_at(shape, 2), force_at(bridge([3.0]), 1), 1e-6)
}

test "a block that the strip swings into takes up the load" {
  guide = Guide(List.filled_by(41, at => vec2(F64(at), 0.0)))
  var blocks = [(0, 0.0), (20, 1.0), (30, -5.0), (40, 0.0)].map(((ray, offset)) => {
    Block { ray, offset, is_clamped: ray % 20 == 0 }
  })

  before = rest(guide, blocks)
  expect before.contacts[2] is :clear(_)
  blocks[1].offset = -9.0
  after = settle(guide, blocks, before) else panic("the strip didn't settle")
  expect force_at(after, 2) > 0.0 and after.offsets[30] == -5.0
}

test "a strip that's through a block, or off one that it's said to touch, isn't in place" {
  blocks = [Block { ray: 0, offset: 1.0, is_clamped: false }]
  (offset, contact, is_right) = each(
    (1.0, Contact.touching(2.0), true),
    (1.5, Contact.clear(0.5), true),
    (1.5, Contact.touching(2.0), false),
    (0.5, Contact.clear(0.5), false),
    (1.5, Contact.clear(-0.5), false),
  )

  expect is_in_place(blocks, Shape { offsets: [offset], line: [], contacts: [contact] }) == is_right
}

fn round_form(degrees: F64, is_clamped: fn(Int) -> Bool) -> (Guide, List<Block>) {
  blocks = List.filled_by(13, at => Block { ray: at * 10, offset: 0.0, is_clamped: is_clamped(at) })
  (Guide(arc(10.0, degrees, 120)), blocks)
}

test "a strip that's held by its ends past a half circle slides off" {
  (guide, blocks) = round_form(240.0, at => at == 0 or at == 12)
  expect settle(guide, blocks, on_guide(guide, 13)) is none
}

// Two equal loops are in balance. But past about a half circle each, the least nudge would draw the
// strip through the middle clamp, from one loop into the other.
test "a strip that's in balance, but not stable, isn't at rest" {
  (degrees, is_stable) = each((340.0, true), (364.0, false))
  blocks = [0, 10, 60, 110, 120].map(ray => Block { ray, offset: 0.0, is_clamped: true })
  guide = Guide(arc(10.0, degrees, 120))
  expect (settle(guide, blocks, on_guide(guide, 5)) is not none) == is_stable
}

test "a strip that's pulled through the center of its bend isn't a solution" {
  (guide, even) = round_form(120.0, _ => true)
  blocks = even.map(block => Block { ..block, offset: -15.0 })
  expect settle(guide, blocks, on_guide(guide, 13)) is none
}

test "on any blocks, the strip is balanced, and no nearby shape has less energy" (seed: u16) {
  var rng = random.new(seed)
  (guide, even) =
    round_form(30.0 + 120.0 * rng.float(), at => at == 0 or at == 12 or rng.chance(0.2))
  blocks = even.map(block => Block { ..block, offset: 0.05 * (rng.float() - 0.5) })
  shape = rest(guide, blocks)
  var total = vec2(0.0, 0.0), moment = 0.0, effort = 0.0
  for at, block in blocks {
    match shape.contacts[at] {
      :clear(gap) => expect gap > 0.0 and not block.is_clamped
      :touching(force) => {
        expect shape.offsets[block.ray] == block.offset and (force >= 0.0 or block.is_clamped)
        push = polyline.normal(shape.line, block.ray).scale(force)
        total += push
        moment += shape.line[block.ray].cross(push)
        effort += force.abs()
      }
    }
  }

  expect total.length() < 0.002 * effort and moment.abs() < 0.002 * effort * guide.length

  waves = 20.0 * rng.float()
  var nearby =
    List.filled_by(121, ray => shape.offsets[ray] + 1e-4 * (waves * F64(ray) / 120.0).cos())
  nearby = carried_to_blocks(
    nearby,
    blocks,
    blocks.map(block => block.is_clamped or nearby[block.ray] < block.offset),
  )
  expect guide.energy(nearby) >= guide.energy(shape.offsets)
}
