// What the researcher gives: the faces, their features, and a guess at each feature's effect.
import csv
import unicode

const name_column = "face"
const limit_column = "max_showings"
const feature_column = "feature"
const guess_column = "guess"

pub data Face {
  name: Text,
  values: List<F64>,  // One for each feature.
  limit: Size?,
}

pub type Catalog { pub readonly features: List<Text>, pub readonly faces: List<Face> }
  // The lists know a face only by its name, so two with one name would be one face to a volunteer.
  claim @faces.all_distinct(face => face.name)
  claim every face in @faces { face.values.size == @features.size and face.limit != 0 }

// A mistake in an input file, worded for the researcher.
pub data Mistake { message: Text }

// How often each face may be shown. A face with no limit could be in every trial.
pub fn Catalog.limits(self, default_limit: Size?, budget: Size) -> List<Size> {
  claim result.size == @faces.size
  claim every at, face in @faces {
    match face.limit {
      some(own) => result[at] == own
      none => result[at] == (default_limit else budget)
    }
  }

  @faces.map(face => face.limit else default_limit else budget)
}

// About the smallest difference in a feature that matters, to compare with its rounding. It's the
// lower quartile of the nonzero differences from the median, so a few stray values don't move it.
// Returns none if the feature is the same in every face.
pub fn Catalog.small_difference(self, feature: Size) -> F64? {
  values = @faces.map(face => face.values[feature]).sorted_by(value => value)
  median = values[values.size / 2]
  differences = values
    .map(value => (value - median).abs())
    .filter(difference => difference > 0.0)
    .sorted_by(difference => difference)
  differences.get(differences.size / 4)
}

// Reads a table with a row for each face. Every column but its name and its limit is a feature.
pub fn read_faces(bytes: [u8]) -> Catalog {
  sheet = read_sheet(bytes, _ => true)
  name_at = sheet.column(name_column)
  limit_at = sheet.header.find(limit_column)
  features = sheet.header.filter(name => name != name_column and name != limit_column)
  if features.is_empty() { fail Mistake { message: "there's no column for a feature" } }

  var faces = List<Face>(), first_lines = Map<Text, Int>()
  for row in sheet.rows {
    invariant faces.all_distinct(face => face.name)
    invariant every face in faces { first_lines.has(unicode.name_key(face.name)) }

    name = row.cells[name_at]
    if name.is_empty() { fail row.mistake("the face has no name") }

    // Two rows for one face would let it be paired with itself, and double its limit.
    key = unicode.name_key(name)
    if first_lines.get(key) is some(first_line) {
      fail row.mistake("\"{name}\" is already on line {first_line}")
    }

    first_lines[key] = row.line
    faces.push(Face {
      name,
      values: features.map(feature => row.number(sheet.column(feature), feature)),
      limit: if limit_at is some(at) { row.limit(at) } else { none },
    })
  }

  // A face that can't be shown mustn't count toward telling the features apart.
  faces.retain(face => face.limit != 0)
  if faces.is_empty() { fail Mistake { message: "there are no faces to show" } }

  Catalog { features, faces }
}

// Reads a table with a row for each feature, and returns the guesses in the order of `features`.
pub fn read_guesses(bytes: [u8], features: [Text]) -> List<F64> {
  sheet = read_sheet(bytes, heading => heading == feature_column or heading == guess_column)
  feature_at = sheet.column(feature_column)
  guess_at = sheet.column(guess_column)
  keys = features.map(feature => heading_key(feature))

  var guesses = Map<Text, F64>()
  for row in sheet.rows {
    feature = row.cells[feature_at]
    key = heading_key(feature)
    if not keys.has(key) { fail row.mistake("the faces have no feature \"{feature}\"") }
    if guesses.has(key) { fail row.mistake("\"{feature}\" already has a guess") }
    guesses[key] = row.number(guess_at, guess_column)
  }

  features.map(feature => guesses.get(heading_key(feature))
    else fail Mistake { message: "\"{feature}\" has no guess (write 0 if you expect no effect)" })
}

// Headings that differ only in Unicode composition look alike, so they're one. Case still matters.
fn heading_key(heading: Str) -> Text { unicode.nfc(heading) }

// A CSV file, with the spaces around its cells removed. Each row is as long as the header.
type Sheet { header: List<Text>, rows: List<Row> }
type Row { line: Int, cells: List<Text> }

// Each column that's used has to have a heading of its own.
fn read_sheet(bytes: [u8], is_used: fn(Str) -> Bool) -> Sheet {
  text = bytes.utf8() else fail Mistake {
    message: "it isn't UTF-8 (if it's Shift_JIS, save it from Excel as \"CSV UTF-8\")",
  }

  rows = read_rows(text) catch e { fail Mistake { message: "{e}" } }
  header = rows.first() else fail Mistake { message: "it's empty" }
  var keys = Set<Text>()
  for at, name in header.cells {
    if not is_used(name) { continue }
    if name.is_empty() { fail header.mistake("column {at + 1} has no name") }
    if not keys.add(heading_key(name)) { fail header.mistake("two columns are named \"{name}\"") }
  }

  for row in rows {
    if row.cells.size != header.cells.size {
      fail row.mistake("expected {header.cells.size} cells, but found {row.cells.size}")
    }
  }

  Sheet { header: header.cells, rows: rows[1..] }
}

// Leaves out rows of empty cells, which a spreadsheet often adds at the end.
fn read_rows(text: Str) -> List<Row> {
  var reader = csv.reader(text, ','), rows = List<Row>()
  while reader.next() {
    cells = reader.row.map(cell => copy unicode.trim(cell))
    if cells.any(cell => not cell.is_empty()) { rows.push(Row { line: reader.line, cells }) }
  }

  rows
}

fn Sheet.column(self, name: Str) -> Size {
  @header.find(name) else fail Mistake { message: "there's no column named \"{name}\"" }
}

fn Row.mistake(self, message: Str) -> Mistake { Mistake { message: "line {@line}: {message}" } }

fn Row.number(self, at: Size, column: Str) -> F64 {
  if @cells[at].to_float() is some(number) and number.is_finite() { return number }
  fail @mistake("{column} should be a number such as -1.5, but is \"{@cells[at]}\"")
}

fn Row.limit(self, at: Size) -> Size? {
  cell = @cells[at]
  if cell.is_empty() { return none }
  if cell.to_int() is some(number) and Size.of(number) is some(limit) { return limit }
  fail @mistake("{limit_column} should be empty or a count such as 12, but is \"{cell}\"")
}
