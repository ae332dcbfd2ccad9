// Finds out whether the faces can tell the features apart. If they can, it replaces the features
// with uncorrelated axes of equal spread. That doesn't change which design is best, and it keeps
// the arithmetic accurate whatever the features' units are.
import ./matrix { add_scaled, dot, length }
import ./study { Catalog }

// Features can't be told apart if one follows from the others to within this share of its spread.
const same_within = 1e-6

// They're hard to tell apart within this share. For two features, it's a correlation of 0.9975.
const close_within = 0.05

// Features of which each is a linear function of the others. One alone is the same in every face.
pub type Tangle = List<Text>

pub data Inseparable { tangles: List<Tangle> }

pub data Axis {
  positions: List<F64>,  // Where each face lies on the axis.
  recipe: List<F64>,     // The axis as a weighted sum of the features, each divided by its scale.
}

pub data Axes { axes: List<Axis>, scales: List<F64> }

pub fn find_axes(catalog: Catalog) -> Axes {
  // Either every feature adds an axis that the others don't give, or some are named.
  claim if succeeds { result.axes.size == catalog.features.size }
  claim if fails Inseparable(found) {
    found.tangles.size > 0 and are_groups_of(found.tangles, catalog.features)
  }

  columns = Columns.of(catalog, same_within)
  (axes, tangles) = columns.separate(catalog.features)
  if not tangles.is_empty() { fail Inseparable { tangles } }

  Axes { axes, scales: columns.scales }
}

pub spec fn are_groups_of(tangles: [Tangle], features: [Text]) -> Bool {
  every tangle in tangles {
    tangle.size > 0 and every name in tangle { features.has(name) }
  }
}

// The features that can be told apart only poorly, such as a length in two units, each rounded.
pub fn near_tangles(catalog: Catalog) -> List<Tangle> {
  Columns.of(catalog, close_within).separate(catalog.features).1
}

// For each feature, its values divided by its scale and centered, and how much of that is noise.
type Columns { values: List<List<F64>>, scales: List<F64>, noise: List<F64> }

fn Columns.of(catalog: Catalog, tolerance: F64) -> Columns {
  var columns = Columns { values: [], scales: [], noise: [] }
  face_count = F64(catalog.faces.size)
  rounding = 8.0 * F64.epsilon() * face_count.sqrt()
  for feature in 0..catalog.features.size {
    raw = catalog.faces.map(face => face.values[feature])
    scale = if raw.map(value => value.abs()).max() is some(top) and top > 0.0 { top } else { 1.0 }
    shifted = raw.map(value => value / scale - raw[0] / scale)
    mean = shifted.sum() / face_count
    centered = shifted.map(value => value - mean)

    columns.noise.push(max(tolerance * length(centered), rounding))
    columns.scales.push(scale)
    columns.values.push(centered)
  }

  columns
}

fn Columns.all(self) -> List<Size> { List.filled_by(@values.size, feature => Size(feature)) }

// Returns an axis for what the feature adds to `axes`, or none if it adds nothing but noise.
fn Columns.new_axis(self, feature: Size, axes: [Axis]) -> Axis? {
  var positions = copy @values[feature], recipe = List.filled(@values.size, 0.0)
  recipe[feature] = 1.0

  // This is Gram-Schmidt. The second round removes what rounding left in the first.
  for _ in 0..2 {
    for axis in axes {
      overlap = dot(positions, axis.positions)
      add_scaled(edit positions, -overlap, axis.positions)
      add_scaled(edit recipe, -overlap, axis.recipe)
    }
  }

  spread = length(positions)
  if spread <= length(@all().map(each => recipe[each] * @noise[each])) { return none }
  Axis { positions: positions.map(x => x / spread), recipe: recipe.map(x => x / spread) }
}

fn Columns.axes(self, features: [Size]) -> List<Axis> {
  var axes = List<Axis>()
  for feature in features {
    if @new_axis(feature, axes) is some(axis) { axes.push(axis) }
  }

  axes
}

// Returns a tangle for each feature that follows from those before it, and an axis for each other.
fn Columns.separate(self, names: [Text]) -> (List<Axis>, List<Tangle>) {
  claim result.0.size + result.1.size == @values.size and are_groups_of(result.1, names)

  var kept = List<Size>(), axes = List<Axis>(), tangles = List<Tangle>()
  for feature in @all() {
    if @new_axis(feature, axes) is some(axis) {
      kept.push(feature)
      axes.push(axis)
    } else {
      tangles.push((@needed_to_explain(feature, kept) + [feature]).map(each => names[each]))
    }
  }

  (axes, tangles)
}

// Leaves out each of `others` that the feature still follows without, so that none is blamed
// wrongly.
fn Columns.needed_to_explain(self, feature: Size, others: [Size]) -> List<Size> {
  var needed = copy others
  for other in others {
    rest = needed.filter(each => each != other)
    if @new_axis(feature, @axes(rest)) is none { needed = rest }
  }

  needed
}
