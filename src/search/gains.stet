// Works out how much an exchange would raise the determinant.
part of search

// An exchange has to raise the log determinant by more than rounding could.
const least_gain = 1e-9

// A look at the exchanges for one trial, which remembers the best.
//
// The log determinant is concave, so no exchange gains more than the worth that it adds. That rules
// most of them out cheaply, before the scan asks whether they're allowed.
type Scan {
  at: Size,
  current: Pair,
  current_worth: F64,
  best: Exchange? = none,
  gain: F64,  // What the next exchange has to beat.
}

fn Scan.of(view: View, model: Model, at: Size, current: Pair, gain: F64) -> Scan {
  Scan { at, current, current_worth: model.worth(view, current), gain }
}

// Tries showing this pair instead.
inline fn Scan.try_pair(
  edit self,
  view: View,
  model: Model,
  pair: Pair,
  is_allowed: fn(Exchange) -> Bool,
) {
  if model.worth(view, pair) - @current_worth > @gain and is_allowed(:replace(@at, pair)) {
    @weigh(view, model, :replace(@at, pair), replacement_changes(@current, pair))
  }
}

// Tries trading for either face of trial `other`, which shows `partner`.
inline fn Scan.try_trades(
  edit self,
  view: View,
  model: Model,
  other: Size,
  partner: Pair,
  is_allowed: fn(Side) -> Bool,
) {
  // The search spends most of its time here, and it's faster with the worths outside the loop.
  lost = @current_worth + model.worth(view, partner)
  won = [
    worth_of_both(view, model, traded(@current, partner, :left)),
    worth_of_both(view, model, traded(@current, partner, :right)),
  ]
  for side in Side.all {
    if won[Int(side)] - lost > @gain and is_allowed(side) {
      @weigh(view, model, :trade(@at, other, side), trade_changes(@current, partner, side))
    }
  }
}

inline fn worth_of_both(view: View, model: Model, pairs: (Pair, Pair)) -> F64 {
  model.worth(view, pairs.0) + model.worth(view, pairs.1)
}

inline fn Scan.weigh(edit self, view: View, model: Model, exchange: Exchange, edits: [Change]) {
  gain = determinant_ratio(view, model, edits).ln()
  if gain > @gain { (@best, @gain) = (exchange, gain) }
}

// One trial more or fewer of a pair.
type Change { pair: Pair, count: F64 }

// What's added comes first, so that the matrix is never singular on the way.
fn changes(design: Design, exchange: Exchange) -> List<Change> {
  match exchange {
    :replace(at, pair) => replacement_changes(design.trials[at], pair)
    :trade(at, other, side) => trade_changes(design.trials[at], design.trials[other], side)
    :swap(_, _) => []
  }
}

fn replacement_changes(current: Pair, pair: Pair) -> List<Change> {
  [Change { pair, count: 1.0 }, Change { pair: current, count: -1.0 }]
}

fn trade_changes(current: Pair, partner: Pair, side: Side) -> List<Change> {
  (first, second) = traded(current, partner, side)
  [
    Change { pair: first, count: 1.0 },
    Change { pair: second, count: 1.0 },
    Change { pair: current, count: -1.0 },
    Change { pair: partner, count: -1.0 },
  ]
}

// What up to four changes multiply the determinant by. By the matrix determinant lemma, that's the
// determinant of a matrix with a row for each change, however many features there are.
fn determinant_ratio(view: View, model: Model, edits: [Change]) -> F64 {
  var cells = [[0.0; 4]; 4]
  for row, change in edits {
    for column, other in edits {
      cells[row][column] =
        change.count * model.weight(change.pair) * view.overlap(change.pair, other.pair)
    }

    cells[row][row] += 1.0
  }

  var ratio = 1.0
  for pivot in 0..edits.size {
    if cells[pivot][pivot] <= 0.0 { return 0.0 }
    ratio *= cells[pivot][pivot]
    for row in pivot + 1..edits.size {
      factor = cells[row][pivot] / cells[pivot][pivot]
      for column in pivot + 1..edits.size { cells[row][column] -= factor * cells[pivot][column] }
    }
  }

  ratio
}

// An information matrix, and what the search needs to know about it.
type Standing { information: Symmetric, log_determinant: F64, view: View }

fn Standing.of(model: Model, take information: Symmetric) -> Standing? {
  factor = try information.cholesky()
  Standing { information, log_determinant: factor.log_determinant(), view: model.view(factor) }
}

fn Standing.after(self, model: Model, edits: [Change]) -> Standing? {
  var information = copy @information
  for change in edits {
    model.add_trials(edit information, change.pair, change.count)
  }

  Standing.of(model, information)
}
