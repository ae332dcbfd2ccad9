// The little linear algebra that the other modules need.

pub inline fn dot(a: [F64], b: [F64]) -> F64 {
  var total = 0.0
  for at, value in a { total += value * b[at] }
  total
}

pub fn length(vector: [F64]) -> F64 { dot(vector, vector).sqrt() }

pub inline fn add_scaled(edit target: [F64], factor: F64, source: [F64]) {
  for at, value in source { target[at] += factor * value }
}

pub inline fn squared_distance(a: [F64], b: [F64]) -> F64 {
  var total = 0.0
  for at, value in a {
    difference = value - b[at]
    total += difference * difference
  }

  total
}

// A matrix counts as singular if an eigenvalue may be below this share of its trace, or of 1 if
// that's more. Above that, its inverse is good to about five digits, and is far from overflowing.
const least_share = 1e-10

// A symmetric matrix, of which only the lower triangle is filled in.
pub type Symmetric { pub readonly size: Size, cells: List<F64> }

pub fn Symmetric.diagonal(size: Size, value: F64) -> Symmetric {
  var cells = List.filled(size * size, 0.0)
  for at in 0..size { cells[at * size + at] = value }
  Symmetric { size, cells }
}

// Adds `weight` times the outer product of `a - b` with itself.
pub fn Symmetric.add_difference(edit self, weight: F64, a: [F64], b: [F64]) {
  for row in 0..@size {
    factor = weight * (a[row] - b[row])
    for column in 0..=row {
      @cells[row * @size + column] += factor * (a[column] - b[column])
    }
  }
}

pub fn Symmetric.scale(edit self, factor: F64) {
  for edit cell in @cells { cell *= factor }
}

fn Symmetric.trace(self) -> F64 {
  var total = 0.0
  for at in 0..@size { total += @cells[at * @size + at] }
  total
}

// The lower triangular L for which a matrix is L times its transpose.
pub type Cholesky { size: Size, cells: List<F64> }

// Returns none if the matrix is singular, or too nearly so to work with.
pub fn Symmetric.cholesky(self) -> Cholesky? {
  floor = least_share * max(@trace(), 1.0)
  var cells = copy @cells
  for row in 0..@size {
    for column in 0..=row {
      rest = cells[row * @size + column]
        - dot(cells.chunk(row, @size)[..column], cells.chunk(column, @size))
      if column < row {
        cells[row * @size + column] = rest / cells[column * @size + column]
      } else if rest > floor {
        cells[row * @size + row] = rest.sqrt()
      } else {
        return none
      }
    }
  }

  // The pivots aren't enough to go by. A small one magnifies the rounding in those after it, and
  // can lift one that should be 0 above the floor.
  factor = Cholesky { size: @size, cells }
  if factor.inverse_trace() * floor < 1.0 { factor } else { none }
}

// Factors the sum of each vector's outer product with itself. It uses Givens rotations and never
// forms the sum, in which a short vector would be lost beside a long one. The sum may be singular,
// and then `solve` gives numbers that aren't finite.
pub fn Cholesky.of_vectors(size: Size, take vectors: List<List<F64>>) -> Cholesky {
  var cells = List.filled(size * size, 0.0)
  for edit vector in vectors {
    for column in 0..size {
      pivot = cells[column * size + column]
      radius = pivot.hypot(vector[column])
      if radius == 0.0 { continue }
      (cosine, sine) = (pivot / radius, vector[column] / radius)
      for row in column..size {
        cell = cells[row * size + column]
        cells[row * size + column] = cosine * cell + sine * vector[row]
        vector[row] = cosine * vector[row] - sine * cell
      }
    }
  }

  Cholesky { size, cells }
}

// The trace of the inverse of the matrix that was factored. No eigenvalue is below 1 over this.
fn Cholesky.inverse_trace(self) -> F64 {
  var total = 0.0
  for at in 0..@size {
    var column = List.filled(@size, 0.0)
    column[at] = 1.0
    @solve(edit column)
    total += dot(column, column)
  }

  total
}

// The logarithm of the determinant of the matrix that was factored.
pub fn Cholesky.log_determinant(self) -> F64 {
  var total = 0.0
  for at in 0..@size { total += @cells[at * @size + at].ln() }
  2.0 * total
}

// Multiplies the vector by the inverse of L. Its squared length is then v' M⁻¹ v.
pub fn Cholesky.solve(self, edit vector: [F64]) {
  for at in 0..@size {
    row = @cells.chunk(at, @size)
    vector[at] = (vector[at] - dot(vector[..at], row)) / row[at]
  }
}
