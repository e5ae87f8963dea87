import vectors { vec2 }
import ./helpers { arc }

test "a block in the path of another part of the strip is a collision" {
  line = arc(10.0, 180.0, 180)
  expect is_clear(line, 1.0, [vec2(0.0, 9.5), vec2(9.4, 0.0)], [90, 100])
  expect not is_clear(line, 1.0, [vec2(0.0, 9.5), vec2(9.6, 0.0)], [90, 100])
}

test "a thin strip can't pass through a block between two of its points" {
  line = List.filled_by(10, at => vec2(F64(at), 0.0))
  expect not is_clear(line, 0.25, [vec2(6.5, each(-0.12, 0.0, 0.12))], [1])
  expect is_clear(line, 0.25, [vec2(6.5, each(-0.13, 0.13))], [1])
}

test "a strip in coarse pieces doesn't collide with the block that it rests on" {
  expect is_clear(arc(10.0, 180.0, 12), 1.0, [vec2(0.0, 9.5)], [6])
}

test "a strip that runs into itself isn't clear" {
  expect not is_clear(arc(10.0, 400.0, 200), 1.0, [], [])
}
