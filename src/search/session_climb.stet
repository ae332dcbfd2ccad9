// Improves a timetable that keeps the session rules, by exchanges that bring no clash.
part of search

// A trial tries about this many new pairs that share no face with its own.
const fresh_pairs = 600

// A climb ends after this many passes in a row that each raise the efficiency by less than this.
const most_idle_passes = 4
const idle_progress = 1e-4

// It also ends after the pass in which it has looked at this many trials.
const most_visits = 300_000

// How many times a pass tries to move each trial within its session.
const stirs = 4

// Like `climb`, but no exchange may bring a clash. One that's in the way may not be once the trials
// have been stirred, so it takes several idle passes to end this.
fn climb_within(
  edit timetable: Timetable,
  model: Model,
  ridge: F64,
  edit rng: random.Rng,
) -> Standing? {
  claim same_budget_and_limits(timetable.design, old timetable.design)

  free_count = timetable.design.free_count()
  var previous = -F64.infinity(), idle_passes = 0, visits = 0
  loop {
    var standing = try Standing.of(model, model.information(timetable.design.trials, ridge))
    progress = (standing.log_determinant - previous) / F64(model.feature_count)
    idle_passes = if progress < idle_progress { idle_passes + 1 } else { 0 }
    if idle_passes == most_idle_passes or visits >= most_visits { return standing }
    previous = standing.log_determinant
    visits += free_count

    for turn in timetable.design.opener_count..timetable.design.trials.size {
      at = timetable.in_turn(turn)
      stir(edit timetable, at, edit rng)
      first_trader = rng.below(free_count)
      traders = List.filled_by(
        min(free_count, least_traders),
        step => timetable.design.free_trial(first_trader + step),
      )
      found = best_fit(
        edit timetable,
        standing.view,
        model,
        at,
        Scope { traders, fresh_pairs, least_gain },
        edit rng,
      )
      if found is some(exchange)
          and standing.after(model, changes(timetable.design, exchange)) is some(next)
          and next.log_determinant > standing.log_determinant
          and timetable.attempt(exchange) {
        standing = next
      }
    }
  }
}

// Moves a trial at random within its session, which costs no information. A trade takes its right
// face, so it's flipped as well.
fn stir(edit timetable: Timetable, at: Size, edit rng: random.Rng) {
  timetable.flip(at)
  for _ in 0..stirs {
    _ = timetable.attempt(:swap(at, timetable.random_mate(at, edit rng)))
  }
}

// Where to look for an exchange, and what it has to gain.
type Scope { traders: List<Size>, fresh_pairs: Size, least_gain: F64 }

// The best exchange for a trial that leaves it with no clash.
fn best_fit(
  edit timetable: Timetable,
  view: View,
  model: Model,
  at: Size,
  scope: Scope,
  edit rng: random.Rng,
) -> Exchange? {
  claim same_budget_and_limits(timetable.design, old timetable.design)

  current = timetable.design.trials[at]
  is_open = timetable.open_faces(at)
  var scan = Scan.of(view, model, at, current, scope.least_gain)

  var free = List.filled_by(model.face_count, face => Size(face))
  free.retain(face => is_open[face] and (current.has(face) or timetable.design.has_room(face)))
  kept = [current.left, current.right].filter(face => is_open[face])
  for left in kept + rng.sample(free, min(free.size, scope.fresh_pairs.ceil_div(free.size + 1))) {
    for right in free {
      pair = Pair { left, right }
      scan.try_pair(view, model, pair, exchange => {
        not timetable.is_used_up(at, pair) and timetable.design.allows(exchange)
      })
    }
  }

  for other in scope.traders {
    partner = timetable.design.trials[other]
    scan.try_trades(view, model, other, partner, side => timetable.admits_trade(at, other, side))
  }

  scan.best
}
