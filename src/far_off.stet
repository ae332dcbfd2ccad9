// Finds values that are far from the rest of their feature's, as a typing slip or a code for a
// missing value would be. They may be real, so they change only what's said, and never the design.
import big { Integer }
import ./study { Catalog }
import ./written { Written }

// A value is far off beyond this many usual distances from its feature's middle.
const far_distances = 10

// A face, by its position in the catalog, and the features in which it's far off, in column order.
pub data FarFace { face: Size, features: List<Text> }

// Each face that has a far-off value, in the catalog's order.
pub fn far_faces(catalog: Catalog) -> List<FarFace> {
  claim result.map(far => far.face) == faces_far_off(catalog, catalog.faces.size)
  claim every far in result {
    far.features == features_far_off(catalog, far.face, catalog.features.size)
  }

  spreads = List.filled_by(catalog.features.size, feature => spread_of(catalog, feature))
  var found = List<FarFace>()
  for at in 0..catalog.faces.size {
    invariant found.map(far => far.face) == faces_far_off(catalog, at)

    var features = List<Text>()
    for feature, name in catalog.features {
      invariant features == features_far_off(catalog, at, feature)

      if spreads[feature] is some(spread) and spread.is_far(at) { features.push(name) }
    }

    if not features.is_empty() { found.push(FarFace { face: at, features }) }
  }

  found
}

// The faces before `end` that have a far-off value.
spec fn faces_far_off(catalog: Catalog, end: Int) -> [Int] {
  range_list(0, end).filter(face => features_far_off(catalog, face, catalog.features.size).size > 0)
}

// The features before `end` in which this face is far off.
spec fn features_far_off(catalog: Catalog, face: Int, end: Int) -> [Text] {
  range_list(0, end)
    .filter(feature => is_far_off(catalog, face, feature))
    .map(feature => catalog.features.get(feature) else "")
}

spec fn is_far_off(catalog: Catalog, face: Int, feature: Int) -> Bool {
  0 <= face < catalog.faces.size
    and 0 <= feature < catalog.features.size
    and spread_of(catalog, feature) is some(spread)
    and spread.is_far(face)
}

// Each face's distance from the middle, and the usual one, as exact counts of one small unit.
type Spread { distances: List<Integer>, usual_distance: Integer }

// Returns none if the feature is the same in every face.
fn spread_of(catalog: Catalog, feature: Size) -> Spread? {
  numbers = catalog.faces.map(face => Written.of(face.values[feature]))
  unit = try numbers.map(number => number.exponent).min()
  values = numbers.map(number => number.in_units(unit))
  middle = try lower_median(values)
  distances = values.map(value => value.sub(middle).abs())
  usual_distance = try lower_median(distances.filter(distance => not distance.is_zero()))
  Spread { distances, usual_distance }
}

fn lower_median(numbers: [Integer]) -> Integer? {
  claim (result is none) == numbers.is_empty()

  // Fewer than half are below it, and at least half are no more than it.
  claim if result is some(median) {
    2 * numbers.count(number => number.value() < median.value()) < numbers.size
      and 2 * numbers.count(number => number.value() <= median.value()) >= numbers.size
  }

  if numbers.is_empty() { return none }
  var sorted = copy numbers
  sorted.sort_with((a, b) => a.compare(b) < 0)
  sorted[(numbers.size - 1) / 2]
}

fn Spread.is_far(self, face: Size) -> Bool {
  @distances[face].compare(@usual_distance.mul_int(far_distances)) > 0
}
