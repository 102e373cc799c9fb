// Finds where a system of linear springs comes to rest. Each unknown is a distance or an angle.

// How far a spring is stretched, as a sum of unknowns, each given by its index and its weight.
pub type Stretch = List<(Size, F64)>

pub type Springs { stiffness: List<List<F64>> }

pub fn Springs.new(unknowns: Size) -> Springs {
  Springs { stiffness: List.filled(unknowns, List.filled(unknowns, 0.0)) }
}

pub fn Springs.add(edit self, stiffness: F64, stretch: Stretch) {
  for (row, row_weight) in stretch {
    for (column, column_weight) in stretch {
      @stiffness[row][column] += stiffness * row_weight * column_weight
    }
  }
}

// Returns the value of each unknown under these forces, by Gaussian elimination. The matrix of a
// structure that stands is positive definite, so no rows need to be swapped.
pub fn Springs.solve(self, take forces: List<F64>) -> List<F64> {
  var matrix = copy @stiffness
  size = matrix.size
  for pivot in 0..size {
    if not matrix[pivot][pivot] > 1e-6 { panic("the structure can move freely") }
    for row in pivot + 1..size {
      factor = matrix[row][pivot] / matrix[pivot][pivot]
      if factor == 0.0 { continue }
      for column in pivot..size { matrix[row][column] -= factor * matrix[pivot][column] }
      forces[row] -= factor * forces[pivot]
    }
  }

  var values = List.filled(size, 0.0)
  for row in reverse 0..size {
    var rest = forces[row]
    for column in row + 1..size { rest -= matrix[row][column] * values[column] }
    values[row] = rest / matrix[row][row]
  }

  values
}
