// Linear equations whose matrix is symmetric, and zero except near its diagonal. A strip's points
// only act on their neighbors, so solving for its shape takes time in proportion to its length.

// `reach` is how far from the diagonal an entry may be. Only the lower half is stored.
pub type Matrix { pub readonly size: Size, reach: Size, entries: List<F64> }

pub fn Matrix.new(size: Size, reach: Size) -> Matrix {
  Matrix { size, reach, entries: List.filled(size * (reach + 1), 0.0) }
}

fn Matrix.slot(self, row: Int, column: Int) -> Int { row * (@reach + 1) + row - column }

pub fn Matrix.at(self, row: Int, column: Int) -> F64 {
  require 0 <= row - column <= @reach

  @entries[@slot(row, column)]
}

// Adds to an entry on or below the diagonal, and so to its mirror image too.
pub fn Matrix.add(edit self, row: Int, column: Int, amount: F64) {
  require 0 <= row - column <= @reach

  @entries[@slot(row, column)] += amount
}

// Cuts an unknown loose from the others, so that it equals its own right side.
pub fn Matrix.hold(edit self, unknown: Size) {
  for other in max(unknown - @reach, 0)..min(unknown + @reach + 1, @size) {
    @entries[@slot(max(unknown, other), min(unknown, other))] = if other == unknown {
      1.0
    } else {
      0.0
    }
  }
}

// Returns a copy whose diagonal is larger by the share `damping`, which shortens a Newton step.
pub fn Matrix.damped(self, damping: F64) -> Matrix {
  var matrix = self
  for row in 0..@size { matrix.add(row, row, damping * @at(row, row).abs()) }
  matrix
}

// Solves by Cholesky's method. Returns none unless the matrix is positive definite, which for the
// second derivatives of an energy means that the shape is stable.
pub fn Matrix.solve(take self, right_side: [F64]) -> List<F64>? {
  require right_side.size == @size

  // Each row is factored and substituted in one pass, so that their divisions overlap in time.
  var unknowns = copy right_side
  for row in 0..@size {
    first = max(row - @reach, 0)
    var pivot = @at(row, row), unknown = unknowns[row]
    for column in first..row {
      var rest = @at(row, column)
      for k in first..column { rest -= @at(row, k) * @at(column, k) }
      factor = rest / @at(column, column)
      @entries[@slot(row, column)] = factor
      pivot -= factor * factor
      unknown -= factor * unknowns[column]
    }

    if not (pivot > 0.0) { return none }
    @entries[@slot(row, row)] = pivot.sqrt()
    unknowns[row] = unknown / @at(row, row)
  }

  for row in reverse 0..@size {
    var unknown = unknowns[row]
    for k in reverse row + 1..min(row + @reach + 1, @size) { unknown -= @at(k, row) * unknowns[k] }
    unknowns[row] = unknown / @at(row, row)
  }

  unknowns
}
