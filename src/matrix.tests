import random

// If the same mix of coordinates is 0 in every vector, nothing is known about that mix. Rounding
// hides that best where some coordinate has only a small share in it.
test "a singular matrix is never factored, whatever mix it leaves unmeasured" (seed: u16) {
  var rng = random.new(seed)
  for size in 2..=6 {
    shares = List.filled_by(size - 1, _ => 0.1.powi(rng.below(7)))
    var matrix = Symmetric.diagonal(size, 0.0)
    for _ in 0..2 * size {
      var vector = shares.map(_ => rng.float() - 0.5)
      vector.insert(Size(seed) % size, dot(shares, vector))
      matrix.add_difference(1.0, vector, List.filled(size, 0.0))
    }

    expect matrix.cholesky() is none
  }
}

test "a matrix that's good to seven digits is factored" {
  var matrix = Symmetric.diagonal(2, 1e-8)
  matrix.add_difference(1.0, [0.6, 0.8], [0.0, 0.0])
  factor = matrix.cholesky() else panic("its eigenvalues are about 1 and 1e-8")
  expect factor.log_determinant().is_near(1e-8.ln(), 1e-7)
}
