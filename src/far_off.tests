import ./samples { catalog_of }

// The positions of the far-off values of a single feature.
fn far_among(values: [F64], limits: [Size] = []) -> List<Size> {
  far_faces(catalog_of(values.map(value => [value]), limits)).map(far => far.face)
}

// The middle is 120 and not 123. The distances are 2, 3, 4, 5 and the last face's.
test "exactly 10 usual distances isn't far off, and more is" {
  expect far_among([116.0, 120.0, 118.0, 123.0, 125.0, 160.0]).is_empty()
  expect far_among([116.0, 120.0, 118.0, 123.0, 125.0, 160.001]) == [5]
  expect far_among([116.0, 120.0, 122.0, 123.0, 118.0, 125.0, 90.0]).is_empty()
  expect far_among([116.0, 120.0, 122.0, 123.0, 118.0, 125.0, 89.999]) == [6]
}

test "the usual distance leaves out zeros, and is the lower of two middle ones" {
  expect far_among([0.0, 0.0, 0.0, 0.0, 1.0]).is_empty()
  expect far_among([0.0, 0.0, 0.0, 0.0, 1.0, 999.0]) == [5]
}

test "nothing is far off among one face, two faces or equal ones" {
  expect far_among([7.0]).is_empty()
  expect far_among([0.0, 1e9]).is_empty()
  expect far_among([-0.0, 0.0, 0.0]).is_empty()
}

test "a face that may not be shown doesn't count" {
  expect far_among([999.0, 0.0, 1.0, 2.0], limits: [0]).is_empty()
  expect far_among([50.0, 60.0, 0.0, 1.0, 2.0, 70.0], limits: [0, 0]) == [3]
}

test "distances that overflow are still judged" {
  rest = [-1.7e308, -1.5e308, -1.3e308]
  expect far_among(rest + [1.7e308]) == [3]
  expect far_among(rest + [0.4e308]).is_empty()
  expect far_among([-1.7e308, -1.7e308, 1.7e308]).is_empty()
}

// The rule in whole numbers, with no sorting: the least number that at least half are no more than.
fn median_by_counting(numbers: [Int]) -> Int? {
  numbers.filter(number => 2 * numbers.count(other => other <= number) >= numbers.size).min()
}

fn is_far_by_counting(value: Int, column: [Int]) -> Bool {
  middle = median_by_counting(column) else panic("there's a face")
  distances = column.filter(other => other != middle).map(other => (other - middle).abs())
  median_by_counting(distances) is some(usual) and (value - middle).abs() > 10 * usual
}

type Level = Int where -4 <= it <= 4

// Cubes make ties and far-off values both common.
test "agrees with exact arithmetic, in any units" (
  first: [Level; 3],
  rest: List<[Level; 3]>,
  power: i8,
) {
  var levels = copy rest.first_items(12)
  levels.push(first)
  rows = levels.map(row => row.map(level => level * level * level))
  var expected = List<FarFace>()
  for face, row in rows {
    far = [0, 1, 2].filter(at => is_far_by_counting(row[at], rows.map(other => other[at])))
    if not far.is_empty() {
      expected.push(FarFace { face, features: far.map(at => "{Char(u8('a' + at))}") })
    }
  }

  unit = 2.0.powi(power)
  expect far_faces(catalog_of(rows.map(row => row.map(value => unit * F64(value + 100)))))
    == expected
}

type Digits = Int where -400_000_000_000_000 <= it <= 400_000_000_000_000
type Step = Int where 1 <= it <= 10_000_000_000_000
type Nudge = Int where -1 <= it <= 1

// The last value is 10 steps from the middle, give or take 1 in its last digit. Unless the `others`
// change them, that's the middle and a step is the usual distance.
test "numbers of up to 15 digits are judged exactly as they're written" (
  middle: Digits,
  step: Step,
  others: List<Level>,
  nudge: Nudge,
  is_above: Bool,
  power: i8,
) {
  var column = ([-1, -1, 0, 0, 1, 1] + others.first_items(4)).map(level => middle + level * step)
  column.push(middle + (if is_above { 10 } else { -10 }) * step + nudge)
  var file = "face,a\n"
  for face, digits in column { file.add("f{face},{digits}e{2 * Int(power)}\n") }

  expect far_faces(study.read_faces(file)).map(far => far.face)
    == List
      .filled_by(column.size, face => Size(face))
      .filter(face => is_far_by_counting(column[face], column))
}
