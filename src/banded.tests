import random

type Small = Int where 0 <= it <= 12

test "the solution satisfies the equations" (size: Small, reach: Small, seed: u16) {
  var rng = random.new(seed), matrix = Matrix(size, reach), right_side = List.filled(size, 0.0)
  expected = List.filled_by(size, _ => rng.normal())
  for row in 0..size {
    for column in max(row - reach, 0)..=row {
      // A diagonal that outweighs the rest of its row makes the matrix positive definite.
      entry = if column == row { 25.0 } else { rng.float() * 2.0 - 1.0 }
      matrix.add(row, column, entry)
      right_side[row] += entry * expected[column]
      if column != row { right_side[column] += entry * expected[row] }
    }
  }

  found = matrix.solve(right_side) else panic("not solved")
  for row in 0..size { expect found[row].is_near(expected[row], 1e-12) }
}

test "a matrix that isn't positive definite is refused" {
  var matrix = Matrix(2, 1)
  matrix.add(0, 0, 1.0)
  matrix.add(1, 1, 1.0)
  matrix.add(1, 0, each(1.0, -2.0, F64.nan()))
  expect matrix.solve([1.0, 1.0]) is none
}

test "damping makes a singular matrix solvable" {
  var matrix = Matrix(2, 1)
  for (row, column) in [(0, 0), (1, 0), (1, 1)] { matrix.add(row, column, 1.0) }
  found = matrix.damped(1.0).solve([3.0, 3.0]) else panic("not solved")
  expect found.all(x => x.is_near(1.0, 1e-12))
}
