// Studies for the other tests, and a plain version of the statistics to compare with.
import random
import ./axes
import ./design { Pair }
import ./model { Model }
import ./schedule { Schedule }
import ./session_rules { SessionRules }
import ./study { Catalog }

fn feature_name(at: Size) -> Text { "{Char(u8('a' + at))}" }

// The features are named a, b, c and so on, and the faces f0, f1, f2 and so on. The first faces get
// the `limits`, and the rest have none of their own.
pub fn faces_file(rows: [List<F64>], limits: [Size] = []) -> Text {
  features = List.filled_by(rows[0].size, at => feature_name(at))
  var file = "face,max_showings,{features.join(",")}\n"
  for at, row in rows {
    limit = if limits.get(at) is some(own) { "{own}" } else { "" }
    file.add("f{at},{limit},{row.map(value => "{value}").join(",")}\n")
  }

  file
}

pub fn catalog_of(rows: [List<F64>], limits: [Size] = []) -> Catalog {
  study.read_faces(faces_file(rows, limits)) catch e { panic("{e.message}") }
}

pub data Sample { rows: List<List<F64>>, guesses: List<F64> }

pub fn Sample.random(face_count: Size, feature_count: Size, seed: Int) -> Sample {
  var rng = random.new(seed)
  rows = List.filled_by(face_count, _ => List.filled_by(feature_count, _ => 4.0 * rng.float()))
  Sample { rows, guesses: List.filled_by(feature_count, _ => 2.0 * rng.float() - 1.0) }
}

pub fn Sample.guesses_file(self) -> Text {
  var file = "feature,guess\n"
  for at, guess in @guesses { file.add("{feature_name(at)},{guess}\n") }
  file
}

pub fn Sample.model(self) -> Model {
  catalog = catalog_of(@rows)
  Model.of(catalog, axes.find_axes(catalog), @guesses) else panic("the guesses are small")
}

// The information matrix as a textbook gives it, in the features' own units.
fn Sample.information(self, trials: [Pair]) -> List<List<F64>> {
  size = @guesses.size
  var matrix = List.filled(size, List.filled(size, 0.0))
  for pair in trials {
    differences = List.filled_by(size, at => @rows[pair.left][at] - @rows[pair.right][at])
    p = 1.0 / (1.0 + (-List.filled_by(size, at => differences[at] * @guesses[at]).sum()).exp())
    for i in 0..size {
      for j in 0..size {
        matrix[i][j] += p * (1.0 - p) * differences[i] * differences[j]
      }
    }
  }

  matrix
}

fn minor(matrix: [List<F64>], row: Size, column: Size) -> List<List<F64>> {
  (matrix[..row] + matrix[row + 1..]).map(cells => cells[..column] + cells[column + 1..])
}

fn by_cofactors(matrix: [List<F64>]) -> F64 {
  if matrix.is_empty() { return 1.0 }
  var total = 0.0
  for at, cell in matrix[0] {
    total += (-1.0).powi(at) * cell * by_cofactors(minor(matrix, 0, at))
  }

  total
}

pub fn Sample.determinant(self, trials: [Pair]) -> F64 { by_cofactors(@information(trials)) }

pub fn Sample.standard_errors(self, trials: [Pair]) -> List<F64> {
  matrix = @information(trials)
  List.filled_by(
    matrix.size,
    at => (by_cofactors(minor(matrix, at, at)) / by_cofactors(matrix)).sqrt(),
  )
}

pub fn all_pairs(face_count: Size) -> List<Pair> {
  var pairs = List<Pair>()
  for right in 0..face_count {
    for left in 0..right { pairs.push(Pair { left, right }) }
  }

  pairs
}

// The highest determinant of any design within the limits, found by trying them all.
pub fn Sample.best_determinant(self, limits: [Size], budget: Size, openers: [Pair] = []) -> F64 {
  @best_completion(openers, all_pairs(limits.size), limits, budget)
}

fn Sample.best_completion(
  self,
  chosen: [Pair],
  pairs: [Pair],
  limits: [Size],
  budget: Size,
) -> F64 {
  if chosen.size == budget { return @determinant(chosen) }
  var best = 0.0
  for at, pair in pairs {
    fits = [pair.left, pair.right].all(face => {
      chosen.count(each => each.left == face or each.right == face) < limits[face]
    })

    if fits {
      best = max(best, @best_completion(chosen + [pair], pairs[at..], limits, budget))
    }
  }

  best
}

// Each session's pairs, in order.
pub fn sessions_of(schedule: Schedule) -> List<List<Pair>> {
  var sessions = List.filled(schedule.session_count, List<Pair>())
  for at, pair in schedule.design.trials { sessions[schedule.grid().session_of(at)].push(pair) }
  sessions
}

// Whether one session keeps the rules, as README.md words them.
pub fn is_fair_session(pairs: [Pair], rules: SessionRules) -> Bool {
  for at, pair in pairs {
    for earlier, other in pairs[..at] {
      if rules.unique_pairs and (other == pair or other == pair.flipped()) { return false }
      between = at - earlier - 1
      if between < rules.gap and (other.has(pair.left) or other.has(pair.right)) { return false }
    }

    for face in [pair.left, pair.right] {
      if rules.max_per_session is some(most) and pairs.count(each => each.has(face)) > most {
        return false
      }
    }
  }

  true
}

type UpToThree = Int where 0 <= it <= 3

// Session rules that are small enough to matter, for a test to generate.
pub data SmallRules { unique_pairs: Bool, most: UpToThree, gap: UpToThree }

pub fn SmallRules.rules(self) -> SessionRules {
  SessionRules {
    unique_pairs: @unique_pairs,
    max_per_session: if @most > 0 { @most } else { none },
    gap: @gap,
  }
}

// Every session of this length that keeps the rules.
pub fn fair_sessions(face_count: Size, length: Size, rules: SessionRules) -> List<List<Pair>> {
  if length == 0 { return [[]] }
  fair_sessions(face_count, length - 1, rules)
    .flat_map(start => all_pairs(face_count).map(pair => start + [pair]))
    .filter(pairs => is_fair_session(pairs, rules))
}

// The highest determinant of any lists that keep the limits and the session rules, found by trying
// them all. It's 0 if there are none. If there's an opener, each session has to begin with it.
pub fn Sample.best_fair_determinant(
  self,
  limits: [Size],
  lengths: [Size],
  rules: SessionRules,
  opener: Pair? = none,
) -> F64 {
  var studies: List<List<Pair>> = [[]]
  for length in lengths {
    var fair = fair_sessions(limits.size, length, rules)
    if opener is some(pair) { fair.retain(pairs => pairs[0] == pair.unordered()) }
    sessions = without_reorderings(fair)
    studies = without_reorderings(studies.flat_map(start => sessions.map(pairs => start + pairs)))
    studies.retain(pairs => pairs.all(pair => {
      [pair.left, pair.right].all(face => pairs.count(each => each.has(face)) <= limits[face])
    }))
  }

  studies.map(pairs => @determinant(pairs)).max() else 0.0
}

fn without_reorderings(lists: [List<Pair>]) -> List<List<Pair>> {
  Set.of(lists.map(pairs => pairs.sorted_by(pair => (pair.left, pair.right)))).keys()
}
