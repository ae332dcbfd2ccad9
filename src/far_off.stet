// Finds values that are far from the rest of their feature's, as a typing slip or a code for a
// missing value would be. They may be real, so they change only what's said, and never the design.
import ./study { Catalog }

// A value is far off beyond this many usual distances from its feature's middle.
const far_distances = 10.0

// A face, by its position in the catalog, and the features in which it's far off, in column order.
pub data FarFace { face: Size, features: List<Text> }

// Each face that has a far-off value, in the catalog's order.
pub fn far_faces(catalog: Catalog) -> List<FarFace> {
  claim result.map(far => far.face) == faces_far_off(catalog, catalog.faces.size)
  claim every far in result {
    far.features == features_far_off(catalog, far.face, catalog.features.size)
  }

  spreads = List.filled_by(catalog.features.size, feature => spread_of(catalog, feature))
  var found = List<FarFace>()
  for at, face in catalog.faces {
    invariant found.map(far => far.face) == faces_far_off(catalog, at)
    invariant every far in found {
      far.face < at and far.features == features_far_off(catalog, far.face, catalog.features.size)
    }

    var features = List<Text>()
    for feature, name in catalog.features {
      invariant features == features_far_off(catalog, at, feature)

      if spreads[feature] is some(spread) and spread.is_far(face.values[feature]) {
        features.push(name)
      }
    }

    if not features.is_empty() { found.push(FarFace { face: at, features }) }
  }

  found
}

// The faces before `end` that have a far-off value.
spec fn faces_far_off(catalog: Catalog, end: Int) -> [Int] {
  range_list(0, end).filter(face => features_far_off(catalog, face, catalog.features.size).size > 0)
}

// The features before `end` in which this face is far off.
spec fn features_far_off(catalog: Catalog, face: Int, end: Int) -> [Text] {
  range_list(0, end)
    .filter(feature => is_far_off(catalog, face, feature))
    .map(feature => catalog.features.get(feature) else "")
}

spec fn is_far_off(catalog: Catalog, face: Int, feature: Int) -> Bool {
  0 <= face < catalog.faces.size
    and 0 <= feature < catalog.features.size
    and spread_of(catalog, feature) is some(spread)
    and spread.is_far(catalog.faces[face].values[feature])
}

type Spread { middle: F64, usual_distance: F64 }

// Returns none if the feature is the same in every face.
fn spread_of(catalog: Catalog, feature: Size) -> Spread? {
  values = catalog.faces.map(face => face.values[feature])
  middle = try lower_median(values)
  distances = values.map(value => (value - middle).abs()).filter(distance => distance > 0.0)
  Spread { middle, usual_distance: try lower_median(distances) }
}

fn lower_median(numbers: [F64]) -> F64? {
  claim (result is none) == numbers.is_empty()

  // Fewer than half are below it, and at least half are no more than it.
  claim if result is some(median) and every number in numbers { not number.is_nan() } {
    2 * numbers.count(number => number < median) < numbers.size
      and 2 * numbers.count(number => number <= median) >= numbers.size
  }

  if numbers.is_empty() { return none }
  numbers.sorted_by(number => number)[(numbers.size - 1) / 2]
}

// Both sides are halved, or with huge values they could both overflow.
fn Spread.is_far(self, value: F64) -> Bool {
  (value / 2.0 - @middle / 2.0).abs() > far_distances / 2.0 * @usual_distance
}
