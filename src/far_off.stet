// Finds values that are far from the rest of their feature's, as a typing slip or a code for a
// missing value would be. They may be real, so they change only what's said, and never the design.
import ./study { Catalog }

// A value is far off beyond this many usual distances from its feature's middle.
const far_distances = 10.0

// A face, by its position in the catalog, and the features in which it's far off, in column order.
pub data FarFace { face: Size, features: List<Text> }

// Each face that has a far-off value, in the catalog's order.
pub fn far_faces(catalog: Catalog) -> List<FarFace> {
  spreads = List.filled_by(catalog.features.size, feature => spread_of(catalog, feature))
  var found = List<FarFace>()
  for at, face in catalog.faces {
    var features = List<Text>()
    for feature, name in catalog.features {
      if spreads[feature] is some(spread) and spread.is_far(face.values[feature]) {
        features.push(name)
      }
    }

    if not features.is_empty() { found.push(FarFace { face: at, features }) }
  }

  found
}

type Spread { middle: F64, usual_distance: F64 }

// Returns none if the feature is the same in every face.
fn spread_of(catalog: Catalog, feature: Size) -> Spread? {
  values = catalog.faces.map(face => face.values[feature])
  middle = try lower_median(values)
  distances = values.map(value => (value - middle).abs()).filter(distance => distance > 0.0)
  Spread { middle, usual_distance: try lower_median(distances) }
}

fn lower_median(numbers: [F64]) -> F64? {
  if numbers.is_empty() { return none }
  numbers.sorted_by(number => number)[(numbers.size - 1) / 2]
}

// Both sides are halved, or with huge values they could both overflow.
fn Spread.is_far(self, value: F64) -> Bool {
  (value / 2.0 - @middle / 2.0).abs() > far_distances / 2.0 * @usual_distance
}
