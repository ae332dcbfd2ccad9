// The little linear algebra that the other modules need.

pub inline fn dot(a: [F64], b: [F64]) -> F64 {
  var total = 0.0
  for at, value in a { total += value * b[at] }
  total
}

pub fn length(vector: [F64]) -> F64 { dot(vector, vector).sqrt() }

pub inline fn add_scaled(edit target: [F64], factor: F64, source: [F64]) {
  for at, value in source { target[at] += factor * value }
}
