// Chooses the pair that opens each session under --easy-start, and checks that it does.
import big { Integer }
import ./design { Pair }
import ./sessions { Trial, is_either_way, starts_session }
import ./study { Catalog }
import ./written { Written }

// Why a study that has a design has none with an easy start.
pub type Obstacle =
  | all_look_alike
  | over_limit(face: Size, limit: Size)
  | too_few_others
  | search_failed

// The face that the guesses make look oldest, on the left, with the one that they make look
// youngest. A tie goes to the earlier face. Returns none if all the faces look the same age.
pub fn easiest_pair(catalog: Catalog, guesses: [F64]) -> Pair? {
  ages = apparent_ages(catalog, guesses)
  var oldest: Size = 0, youngest: Size = 0
  for face, age in ages {
    if age.compare(ages[oldest]) > 0 { oldest = face }
    if age.compare(ages[youngest]) < 0 { youngest = face }
  }

  if oldest == youngest { none } else { Pair { left: oldest, right: youngest } }
}

// Each face's sum of guess times value, as a count of one small unit.
fn apparent_ages(catalog: Catalog, guesses: [F64]) -> List<Integer> {
  sums = catalog.faces.map(face => {
    List.filled_by(
      guesses.size,
      feature => Written.of(guesses[feature]).times(Written.of(face.values[feature])),
    )
  })

  unit = sums.flat_map(terms => terms.map(term => term.exponent)).min()
    else panic("there's a face and a feature")
  sums.map(terms => {
    var age = Integer.from_int(0)
    for term in terms { age = age.add(term.in_units(unit)) }
    age
  })
}

// Rule 10 of NOTES.md, of trials in running order.
pub spec fn is_opener(pair: Pair, trials: [Trial], session_count: Int) -> Bool {
  (every at, trial in trials {
    if starts_session(trials, at) { is_either_way(trial.pair, pair) }
  })
    and every session in 0..session_count {
      any at, trial in trials { trial.session == session and starts_session(trials, at) }
    }
}

// Checks finished lists, in running order. It shares nothing with the search that made them.
pub fn opens_each_session(pair: Pair, trials: [Trial], session_count: Size) -> Bool {
  claim if result { is_opener(pair, trials, session_count) }

  var opened = 0
  for at, trial in trials {
    invariant every session in 0..opened {
      any done in 0..at {
        trials[done].session == session and starts_session(trials, done)
      }
    }

    if at > 0 and trials[at - 1].session == trial.session { continue }
    if trial.session != opened or trial.pair.unordered() != pair.unordered() { return false }
    opened += 1
  }

  opened == session_count
}
