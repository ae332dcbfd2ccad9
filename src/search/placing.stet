// Places a timetable's trials, and ends each clash as it comes, losing as little as it can.
part of search

// Placing the trials stops looking far and wide for a way out of a clash after this many misses.
const most_wide_misses = 20

// Places the trials in turn. One that clashes changes places with a later one that fits, or else
// makes the best exchange that ends the clash. Returns the trials for which there was none.
fn place_all(edit timetable: Timetable, model: Model, edit rng: random.Rng) -> Set<Size>? {
  claim same_budget_and_limits(timetable.design, old timetable.design)

  ridge = ridge_for(timetable.design, model)
  var standing = try Standing.of(model, model.information(timetable.design.trials, ridge))
  var clashing = Set<Size>()
  for turn in 0..timetable.design.trials.size {
    at = timetable.in_turn(turn)
    if timetable.place(at) == 0 { continue }
    is_open = timetable.open_faces(at)
    later = timetable.later_trials(at, least_traders / 2, edit rng)
    fitting = later.first_where(other => {
      pair = timetable.design.trials[other]
      is_open[pair.left] and is_open[pair.right] and not timetable.is_used_up(at, pair)
    })

    if fitting is some(other) and timetable.attempt(:swap(at, other)) { continue }
    if refit(edit timetable, edit standing, model, at, breadth: 1, edit rng) { continue }

    // There may be just one pair or one trade left, which a sample would miss.
    if clashing.size < most_wide_misses
        and refit(edit timetable, edit standing, model, at, model.face_count, edit rng) {
      continue
    }

    _ = clashing.add(at)
  }

  clashing
}

// Ends a trial's clash by the best exchange. A trade changes only its right face, so if neither
// face may stay and no other pair has showings left, it first trades for any face that may.
fn refit(
  edit timetable: Timetable,
  edit standing: Standing,
  model: Model,
  at: Size,
  breadth: Size,
  edit rng: random.Rng,
) -> Bool {
  claim same_budget_and_limits(timetable.design, old timetable.design)

  is_open = timetable.open_faces(at)
  later = timetable.later_trials(at, breadth * least_traders / 2, edit rng)
  scope = Scope { traders: later, fresh_pairs: breadth * fresh_pairs, least_gain: -F64.infinity() }
  for _ in 0..2 {
    if not is_open[timetable.design.trials[at].left] { timetable.flip(at) }
    found = best_fit(edit timetable, standing.view, model, at, scope, edit rng)
    if found is none and is_open[timetable.design.trials[at].left] { return false }
    exchange =
      found else trade_for_open_face(timetable.design, is_open, at, later) else return false
    next = standing.after(model, changes(timetable.design, exchange)) else return false
    if not timetable.attempt(exchange) { return false }
    standing = next
    if found is not none { return true }
  }

  false
}

fn trade_for_open_face(design: Design, is_open: [Bool], at: Size, others: [Size]) -> Exchange? {
  for other in others {
    for side in Side.all {
      (first, _) = traded(design.trials[at], design.trials[other], side)
      if is_open[first.right] and design.allows(:trade(at, other, side)) {
        return :trade(at, other, side)
      }
    }
  }

  none
}
