// Raises the determinant of the information matrix by exchanging pairs, from several random starts.
// The result depends only on the arguments, and not on the clock or the number of cores.
import parallel
import random
import ./design { Design, Exchange, Pair, Side, same_budget_and_limits, traded }
import ./grid { Grid }
import ./matrix { Symmetric }
import ./model { Model, View }
import ./schedule { Schedule }
import ./session_rules { SessionRules }
import ./timetable { Timetable }

part session_search

// An exchange has to raise the log determinant by more than rounding could.
const least_gain = 1e-9

// A climb ends when a whole pass raises the efficiency by less than this.
const least_progress = 1e-5

// Each trial looks for a trade with at least this many others.
const least_traders = 200

// In a pass, each trial is tried with every face and with its traders. There are as many starts as
// can each make a pass within this many tries in all.
const effort_per_pass = 4_000_000
const most_starts = 64

// What a search is asked for.
pub data Goal {
  budget: Size,
  limits: List<Size>,  // How often each face may be shown, over all sessions.
  session_count: Size = 1,
  rules: SessionRules = SessionRules {},
  opener: Pair? = none,  // The pair that every session begins with.
  seed: Int,
}

// The trials that a design has to begin with.
fn Goal.openers(self) -> List<Pair> {
  if @opener is some(pair) { List.filled(@session_count, pair) } else { [] }
}

// Returns the best design found, or none if every one leaves some mix of features unmeasured. It
// begins with the openers, so there's also none if the limits have no room for them and the rest.
pub fn best_design(model: Model, goal: Goal) -> Design? {
  require goal.rules.is_empty()
  claim if result is some(best) { best.fills(goal.budget, goal.limits) }

  climbs = parallel.filled_by(goal.start_count(), start => {
    var rng = random.stream(goal.seed, start)
    design = try Design.opened_by(goal.openers(), goal.limits, goal.budget, edit rng)
    climb_from(design, model, edit rng)
  })

  best = try climbs.filter_map(climb => climb).max_by(climb => climb.standing.log_determinant)
  best.design
}

// Small studies have the worst local optima, and can afford the most starts.
fn Goal.start_count(self) -> Size {
  (effort_per_pass / (@limits.size + least_traders) / max(@budget, 1)).clamp(1, most_starts)
}

// A little made-up information, since a determinant of 0 shows no way up.
fn ridge_for(design: Design, model: Model) -> F64 {
  1e-6 * F64(design.trials.size) * model.most_information()
}

type Climb { design: Design, standing: Standing }

fn climb_from(take start: Design, model: Model, edit rng: random.Rng) -> Climb? {
  claim if result is some(climb) { same_budget_and_limits(climb.design, old start) }

  var design = start
  if model.information(design.trials).cholesky() is none {
    _ = try climb(edit design, model, ridge_for(design, model), edit rng)
  }

  standing = try climb(edit design, model, 0.0, edit rng)
  Climb { design, standing }
}

// Makes passes over the trials until one gains too little. `ridge` is added to the diagonal.
fn climb(edit design: Design, model: Model, ridge: F64, edit rng: random.Rng) -> Standing? {
  claim same_budget_and_limits(design, old design)

  var previous = -F64.infinity()
  loop {
    // Each pass adds the matrix up afresh, so that rounding errors don't pile up.
    var standing = try Standing.of(model, model.information(design.trials, ridge))
    progress = (standing.log_determinant - previous) / F64(model.feature_count)
    if progress < least_progress { return standing }
    previous = standing.log_determinant
    improve_each_trial(edit design, edit standing, model, edit rng)
  }
}

fn improve_each_trial(
  edit design: Design,
  edit standing: Standing,
  model: Model,
  edit rng: random.Rng,
) {
  claim same_budget_and_limits(design, old design)

  shortlist = best_partners(design, standing.view, model)

  // Pairs that one trial couldn't improve on, so its repeats needn't try.
  var settled = Set<Pair>()
  for at in design.opener_count..design.trials.size {
    pair = design.trials[at].unordered()
    if settled.has(pair) { continue }
    first_trader = rng.below(design.free_count())
    if best_exchange(design, standing.view, model, at, shortlist, first_trader) is some(exchange)
        and standing.after(model, changes(design, exchange)) is some(next)
        and next.log_determinant > standing.log_determinant {
      design.exchange(exchange)
      standing = next
    } else {
      _ = settled.add(pair)
    }
  }
}

// Weighs every pair of faces that both have showings left, and returns each face's best.
fn best_partners(design: Design, view: View, model: Model) -> List<Pair> {
  free = List.filled_by(model.face_count, face => Size(face)).filter(face => design.has_room(face))
  free.filter_map(left => {
    right = try free.max_by(right => model.worth(view, Pair { left, right }))
    Pair { left, right }
  })
}

// Tries replacing either face of a trial, replacing both, and trading a face with another trial.
// When every face is at its limit, only a trade is possible.
fn best_exchange(
  design: Design,
  view: View,
  model: Model,
  at: Size,
  shortlist: [Pair],
  first_trader: Size,
) -> Exchange? {
  current = design.trials[at]
  current_worth = model.worth(view, current)
  var best = Best {}

  for face in 0..model.face_count {
    if not design.has_room(face) { continue }
    for pair in [Pair { ..current, left: face }, Pair { ..current, right: face }] {
      best.consider(
        design,
        view,
        model,
        :replace(at, pair),
        model.worth(view, pair) - current_worth,
      )
    }
  }

  for pair in shortlist {
    best.consider(design, view, model, :replace(at, pair), model.worth(view, pair) - current_worth)
  }

  for step in 0..min(design.free_count(), max(least_traders, model.face_count)) {
    other = design.free_trial(first_trader + step)
    lost = current_worth + model.worth(view, design.trials[other])
    for side in Side.all {
      (first, second) = traded(current, design.trials[other], side)
      won = model.worth(view, first) + model.worth(view, second)
      best.consider(design, view, model, :trade(at, other, side), won - lost)
    }
  }

  best.exchange
}

// The best exchange so far, and how much it raises the log determinant.
type Best { exchange: Exchange? = none, gain: F64 = least_gain }

// The log determinant is concave, so no exchange gains more than the worth that it adds. That rules
// most of them out cheaply.
inline fn Best.consider(
  edit self,
  design: Design,
  view: View,
  model: Model,
  exchange: Exchange,
  added_worth: F64,
) {
  if added_worth <= @gain or not design.allows(exchange) { return }
  gain = determinant_ratio(view, model, changes(design, exchange)).ln()
  if gain > @gain { self = Best { exchange, gain } }
}

// One trial more or fewer of a pair.
type Change { pair: Pair, count: F64 }

// What's added comes first, so that the matrix is never singular on the way.
fn changes(design: Design, exchange: Exchange) -> List<Change> {
  match exchange {
    :replace(at, pair) => [
      Change { pair, count: 1.0 },
      Change { pair: design.trials[at], count: -1.0 },
    ]
    :trade(at, other, side) => {
      (first, second) = traded(design.trials[at], design.trials[other], side)
      [
        Change { pair: first, count: 1.0 },
        Change { pair: second, count: 1.0 },
        Change { pair: design.trials[at], count: -1.0 },
        Change { pair: design.trials[other], count: -1.0 },
      ]
    }
    :swap(_, _) => []
  }
}

// What up to four changes multiply the determinant by. By the matrix determinant lemma, that's the
// determinant of a matrix with a row for each change, however many features there are.
fn determinant_ratio(view: View, model: Model, edits: [Change]) -> F64 {
  var cells = [[0.0; 4]; 4]
  for row, change in edits {
    for column, other in edits {
      cells[row][column] =
        change.count * model.weight(change.pair) * view.overlap(change.pair, other.pair)
    }

    cells[row][row] += 1.0
  }

  var ratio = 1.0
  for pivot in 0..edits.size {
    if cells[pivot][pivot] <= 0.0 { return 0.0 }
    ratio *= cells[pivot][pivot]
    for row in pivot + 1..edits.size {
      factor = cells[row][pivot] / cells[pivot][pivot]
      for column in pivot + 1..edits.size { cells[row][column] -= factor * cells[pivot][column] }
    }
  }

  ratio
}

// An information matrix, and what the search needs to know about it.
type Standing { information: Symmetric, log_determinant: F64, view: View }

fn Standing.of(model: Model, take information: Symmetric) -> Standing? {
  factor = try information.cholesky()
  Standing { information, log_determinant: factor.log_determinant(), view: model.view(factor) }
}

fn Standing.after(self, model: Model, edits: [Change]) -> Standing? {
  var information = copy @information
  for change in edits {
    model.add_trials(edit information, change.pair, change.count)
  }

  Standing.of(model, information)
}
