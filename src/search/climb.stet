// Improves a design by exchanges, with no regard to session rules, until they gain too little.
part of search

// A climb ends when a whole pass raises the efficiency by less than this.
const least_progress = 1e-5

// A little made-up information, since a determinant of 0 shows no way up.
fn ridge_for(design: Design, model: Model) -> F64 {
  1e-6 * F64(design.trials.size) * model.most_information()
}

type Climb { design: Design, standing: Standing }

fn climb_from(take start: Design, model: Model, edit rng: random.Rng) -> Climb? {
  claim if result is some(climb) { same_budget_and_limits(climb.design, old start) }

  var design = start
  if model.information(design.trials).cholesky() is none {
    _ = try climb(edit design, model, ridge_for(design, model), edit rng)
  }

  standing = try climb(edit design, model, 0.0, edit rng)
  Climb { design, standing }
}

// Makes passes over the trials until one gains too little. `ridge` is added to the diagonal.
fn climb(edit design: Design, model: Model, ridge: F64, edit rng: random.Rng) -> Standing? {
  claim same_budget_and_limits(design, old design)

  var previous = -F64.infinity()
  loop {
    // Each pass adds the matrix up afresh, so that rounding errors don't pile up.
    var standing = try Standing.of(model, model.information(design.trials, ridge))
    progress = (standing.log_determinant - previous) / F64(model.feature_count)
    if progress < least_progress { return standing }
    previous = standing.log_determinant
    improve_each_trial(edit design, edit standing, model, edit rng)
  }
}

fn improve_each_trial(
  edit design: Design,
  edit standing: Standing,
  model: Model,
  edit rng: random.Rng,
) {
  claim same_budget_and_limits(design, old design)

  shortlist = best_partners(design, standing.view, model)

  // Pairs that one trial couldn't improve on, so its repeats needn't try.
  var settled = Set<Pair>()
  for at in design.opener_count..design.trials.size {
    pair = design.trials[at].unordered()
    if settled.has(pair) { continue }
    first_trader = rng.below(design.free_count())
    if best_exchange(design, standing.view, model, at, shortlist, first_trader) is some(exchange)
        and standing.after(model, changes(design, exchange)) is some(next)
        and next.log_determinant > standing.log_determinant {
      design.exchange(exchange)
      standing = next
    } else {
      _ = settled.add(pair)
    }
  }
}

// Weighs every pair of faces that both have showings left, and returns each face's best.
fn best_partners(design: Design, view: View, model: Model) -> List<Pair> {
  free = List.filled_by(model.face_count, face => Size(face)).filter(face => design.has_room(face))
  free.filter_map(left => {
    right = try free.max_by(right => model.worth(view, Pair { left, right }))
    Pair { left, right }
  })
}

// Tries replacing either face of a trial, replacing both, and trading a face with another trial.
// When every face is at its limit, only a trade is possible.
fn best_exchange(
  design: Design,
  view: View,
  model: Model,
  at: Size,
  shortlist: [Pair],
  first_trader: Size,
) -> Exchange? {
  var scan = Scan.of(view, model, at, design.trials[at], least_gain)
  for face in 0..model.face_count {
    if not design.has_room(face) { continue }
    for pair in [Pair { ..scan.current, left: face }, Pair { ..scan.current, right: face }] {
      scan.try_pair(view, model, pair, exchange => design.allows(exchange))
    }
  }

  for pair in shortlist {
    scan.try_pair(view, model, pair, exchange => design.allows(exchange))
  }

  for step in 0..min(design.free_count(), max(least_traders, model.face_count)) {
    other = design.free_trial(first_trader + step)
    partner = design.trials[other]
    scan.try_trades(view, model, other, partner, side => design.allows(:trade(at, other, side)))
  }

  scan.best
}
