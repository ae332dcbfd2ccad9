// Works out how much an exchange would raise the determinant.
part of search

// An exchange has to raise the log determinant by more than rounding could.
const least_gain = 1e-9

// The best exchange so far, and how much it raises the log determinant.
type Best { exchange: Exchange? = none, gain: F64 = least_gain }

// The log determinant is concave, so no exchange gains more than the worth that it adds. That rules
// most of them out cheaply.
inline fn Best.consider(
  edit self,
  design: Design,
  view: View,
  model: Model,
  exchange: Exchange,
  added_worth: F64,
) {
  if added_worth <= @gain or not design.allows(exchange) { return }
  gain = determinant_ratio(view, model, changes(design, exchange)).ln()
  if gain > @gain { self = Best { exchange, gain } }
}

// One trial more or fewer of a pair.
type Change { pair: Pair, count: F64 }

// What's added comes first, so that the matrix is never singular on the way.
fn changes(design: Design, exchange: Exchange) -> List<Change> {
  match exchange {
    :replace(at, pair) => [
      Change { pair, count: 1.0 },
      Change { pair: design.trials[at], count: -1.0 },
    ]
    :trade(at, other, side) => {
      (first, second) = traded(design.trials[at], design.trials[other], side)
      [
        Change { pair: first, count: 1.0 },
        Change { pair: second, count: 1.0 },
        Change { pair: design.trials[at], count: -1.0 },
        Change { pair: design.trials[other], count: -1.0 },
      ]
    }
    :swap(_, _) => []
  }
}

// What up to four changes multiply the determinant by. By the matrix determinant lemma, that's the
// determinant of a matrix with a row for each change, however many features there are.
fn determinant_ratio(view: View, model: Model, edits: [Change]) -> F64 {
  var cells = [[0.0; 4]; 4]
  for row, change in edits {
    for column, other in edits {
      cells[row][column] =
        change.count * model.weight(change.pair) * view.overlap(change.pair, other.pair)
    }

    cells[row][row] += 1.0
  }

  var ratio = 1.0
  for pivot in 0..edits.size {
    if cells[pivot][pivot] <= 0.0 { return 0.0 }
    ratio *= cells[pivot][pivot]
    for row in pivot + 1..edits.size {
      factor = cells[row][pivot] / cells[pivot][pivot]
      for column in pivot + 1..edits.size { cells[row][column] -= factor * cells[pivot][column] }
    }
  }

  ratio
}

// An information matrix, and what the search needs to know about it.
type Standing { information: Symmetric, log_determinant: F64, view: View }

fn Standing.of(model: Model, take information: Symmetric) -> Standing? {
  factor = try information.cholesky()
  Standing { information, log_determinant: factor.log_determinant(), view: model.view(factor) }
}

fn Standing.after(self, model: Model, edits: [Change]) -> Standing? {
  var information = copy @information
  for change in edits {
    model.add_trials(edit information, change.pair, change.count)
  }

  Standing.of(model, information)
}
