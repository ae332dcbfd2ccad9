// The logistic choice model. The left face is called older with probability
// p = 1 / (1 + exp(-guesses · d)), where d is its features less those of the right face. A trial
// then adds p (1 - p) d d' to the information matrix.
import ./axes { Axes }
import ./design { Pair }
import ./matrix { Cholesky, Symmetric, dot, length, squared_distance }
import ./study { Catalog }

// The faces are placed in coordinates in which the pairs on offer tell about as much in every
// direction. That doesn't change which design is best, and it keeps a good design's matrix far from
// singular, even if most of a feature's spread comes from faces whose every answer is certain.
pub type Model {
  pub readonly face_count: Size,
  pub readonly feature_count: Size,
  axes: Axes,
  offered: Cholesky,     // Its `solve` turns a position on the axes into these coordinates.
  positions: List<F64>,  // A row for each face, with its coordinates.
  weights: List<F64>,    // A row for each face, with p (1 - p) against each other face.
}

// Beyond this, the square of a distance between faces could overflow.
const farthest = 1e100

// Returns none if the guesses are so large that they overflow, or leave nothing to learn in some
// direction.
pub fn Model.of(catalog: Catalog, take axes: Axes, guesses: [F64]) -> Model? {
  apparent_ages = catalog.faces.map(face => dot(guesses, face.values))
  if not apparent_ages.all(age => age.is_finite()) { return none }

  offered = information_on_offer(axes, apparent_ages)
  var positions = List<F64>(), weights = List<F64>()
  weights.reserve(apparent_ages.size * apparent_ages.size)
  for face, age in apparent_ages {
    var position = axes.axes.map(axis => axis.positions[face])
    offered.solve(edit position)
    positions.append(position)
    for other in apparent_ages { weights.push(uncertainty(age - other)) }
  }

  if not positions.all(position => position.abs() < farthest) { return none }
  Model {
    face_count: catalog.faces.size,
    feature_count: guesses.size,
    axes,
    offered,
    positions,
    weights,
  }
}

// The information, on the axes, from pairing each face with those 1, 2, 4, 8 and so on places above
// it in apparent age. These stand in for all pairs, since any pair's difference is the sum of a few
// of theirs, and each of those is at least as close a call.
fn information_on_offer(axes: Axes, apparent_ages: [F64]) -> Cholesky {
  order =
    List.filled_by(apparent_ages.size, face => Size(face)).sorted_by(face => apparent_ages[face])
  var differences = List<List<F64>>(), stride = 1
  while stride < order.size {
    for at in stride..order.size {
      (older, younger) = (order[at], order[at - stride])
      root = uncertainty(apparent_ages[older] - apparent_ages[younger]).sqrt()
      differences.push(
        axes.axes.map(axis => root * (axis.positions[older] - axis.positions[younger]))
      )
    }

    stride *= 2
  }

  Cholesky.of_vectors(axes.axes.size, differences)
}

// p (1 - p), in a form that stays accurate when p is close to 1.
fn uncertainty(log_odds: F64) -> F64 {
  odds = (-log_odds.abs()).exp()
  odds / ((1.0 + odds) * (1.0 + odds))
}

pub inline fn Model.weight(self, pair: Pair) -> F64 {
  @weights[pair.left * @face_count + pair.right]
}

// Adds the information from showing a pair this many times, which may be negative or a fraction.
pub fn Model.add_trials(self, edit information: Symmetric, pair: Pair, count: F64) {
  information.add_difference(
    count * @weight(pair),
    @positions.chunk(pair.left, @feature_count),
    @positions.chunk(pair.right, @feature_count),
  )
}

// The information matrix, in the model's coordinates, with `ridge` added to its diagonal.
pub fn Model.information(self, trials: [Pair], ridge: F64 = 0.0) -> Symmetric {
  var information = Symmetric.diagonal(@feature_count, ridge)
  for pair in trials { @add_trials(edit information, pair, 1.0) }
  information
}

// The most that any one trial adds to the information matrix's trace.
pub fn Model.most_information(self) -> F64 {
  view = View { feature_count: @feature_count, positions: @positions }
  var most = 0.0
  for right in 0..@face_count {
    for left in 0..right { most = max(most, @worth(view, Pair { left, right })) }
  }

  most
}

// The standard error of each feature's effect, in the units of its guess.
pub fn Model.standard_errors(self, information: Cholesky) -> List<F64> {
  List.filled_by(@feature_count, feature => {
    var shares = @axes.axes.map(axis => axis.recipe[feature])
    @offered.solve(edit shares)
    information.solve(edit shares)
    length(shares) / @axes.scales[feature]
  })
}

// For each feature, about how far rounding its values could move the standard errors and the
// efficiency, as a share of their size. A value is only good to a share of its feature's scale, and
// that moves both a pair's log odds and its difference.
pub fn Model.rounding_errors(
  self,
  catalog: Catalog,
  guesses: [F64],
  information: Cholesky,
  budget: Size,
) -> List<F64> {
  // Any pair may be in the best design, so find the one whose worth is most sensitive to its
  // difference. A worth below a trial's average hardly matters, and equal faces are rounded alike.
  view = @view(information)
  var most = 0.0
  for left, face in catalog.faces {
    for right, other in catalog.faces[..left] {
      pair = Pair { left, right }
      sensitivity = @weight(pair) / max(@worth(view, pair), 1.0 / F64(budget))
      if sensitivity > most and face.values != other.values { most = sensitivity }
    }
  }

  errors = @standard_errors(information)
  List.filled_by(@feature_count, feature => {
    F64.epsilon() * @axes.scales[feature]
      * (guesses[feature].abs() + 2.0 * most.sqrt() * errors[feature])
  })
}

// The faces, in the coordinates in which a given information matrix is the identity. Two faces are
// far apart here if they differ in a way that little is known about.
pub type View { feature_count: Size, positions: List<F64> }

pub fn Model.view(self, information: Cholesky) -> View {
  var positions = copy @positions
  for face in 0..@face_count {
    information.solve(edit positions[face * @feature_count..(face + 1) * @feature_count])
  }

  View { feature_count: @feature_count, positions }
}

pub inline fn View.position(self, face: Size) -> [F64] { @positions.chunk(face, @feature_count) }

// The dot product of two pairs' differences.
pub fn View.overlap(self, first: Pair, second: Pair) -> F64 {
  (a, b) = (@position(first.left), @position(first.right))
  (c, d) = (@position(second.left), @position(second.right))
  var total = 0.0
  for at in 0..@feature_count { total += (a[at] - b[at]) * (c[at] - d[at]) }
  total
}

// How informative a pair is. One more trial of it multiplies the determinant by 1 plus this.
pub inline fn Model.worth(self, view: View, pair: Pair) -> F64 {
  @weight(pair) * squared_distance(view.position(pair.left), view.position(pair.right))
}
