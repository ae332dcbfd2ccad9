// The search within session rules. It schedules a design that's good without them, gets rid of the
// clashes, and then climbs again by exchanges that bring none.
part of search

// A trial tries about this many new pairs that share no face with its own.
const fresh_pairs = 600

// Placing the trials stops looking far and wide for a way out of a clash after this many misses.
const most_wide_misses = 20

// Mending gives up after this many steps for each face that leave it no nearer the end. A clash may
// need one particular face, which it can only find by chance.
const idle_steps_per_face = 2_000

// How many steps of mending may add a clash, to get out of a corner, for each that finds the one
// face that's needed.
const setback_rate = 0.2

// A climb ends after this many passes in a row that each raise the efficiency by less than this.
const most_idle_passes = 4
const idle_progress = 1e-4

// It also ends after the pass in which it has looked at this many trials.
const most_visits = 300_000

// How many times a pass tries to move each trial within its session.
const stirs = 4

// A session is repeated only if its efficiency is within about this much of the best that's found.
const repeated_within = 0.01

// Returns the best schedule found that keeps the rules.
pub fn best_within_rules(model: Model, goal: Goal) -> Schedule? {
  claim if result is some(best) { best.design.fills(goal.budget, goal.limits) }

  climbs = climbs_within_rules(model, goal)
  best = try climbs.max_by(climb => climb.log_determinant)
  best.schedule
}

// Like `best_within_rules`, but it searches for one session by itself, within `own_limits`. Any
// such sessions that could be repeated within `limits` are given out in turn, and then it climbs
// from there. Mending has to succeed in every session at once, so this can find what that misses.
pub fn best_by_repeating(model: Model, goal: Goal, own_limits: [Size]) -> Schedule? {
  claim if result is some(best) { best.design.fills(goal.budget, goal.limits) }

  Goal { budget, limits, session_count, rules, seed, .. } = goal
  grid = Grid { trial_count: budget, session_count }
  length = grid.length_of(0)
  shares = limits.map(limit => Size(limit / session_count))
  var singles = climbs_within_rules(model, Goal {
    ..goal,
    budget: length,
    limits: own_limits,
    session_count: 1,
  })

  singles.retain(single => Design.of(single.schedule.design.trials, shares, 0) is not none)
  highest = try singles.map(single => single.log_determinant).max()
  lowest = highest - repeated_within * F64(model.feature_count)
  singles.retain(single => single.log_determinant >= lowest)

  // A shorter session goes without the last trial.
  trials = List.filled_by(budget, at => {
    singles[grid.session_of(at) % singles.size].schedule.design.trials[grid.row_of(at)]
  })

  design =
    Design.of(trials, limits, goal.openers().size) else panic("each session keeps to its share")
  var rng = random.new(seed)
  timetable = Timetable.of(Schedule { design, session_count }, rules)
  climb = try fit_to_rules(timetable, model, false, edit rng)
  climb.schedule
}

// A schedule that keeps the rules, and how good it is.
type Candidate { schedule: Schedule, log_determinant: F64 }

// The climbs that kept the rules, from several starts.
//
// The best pairs gather at the end of a session that's worked on first. An opener's gap can keep
// the shuffle from turning a session round, so then half are worked on from each end. If the gap is
// too tight for that, they're all built up from their openers.
fn climbs_within_rules(model: Model, goal: Goal) -> List<Candidate> {
  claim every climb in result { climb.schedule.design.fills(goal.budget, goal.limits) }

  Goal { budget, limits, session_count, rules, seed, opener } = goal
  tight = rules.tighten(limits, budget, session_count)
  var is_two_way = rules.has(:gap) and opener is not none
  loop {
    climbs = parallel.filled_by(goal.start_count(), start => {
      var rng = random.stream(seed, start)
      var design = try Design.opened_by(goal.openers(), tight, budget, edit rng)

      // Without the rules, most starts climb to one design. A few go without, for variety.
      is_wild = start % 4 == 3
      if not is_wild { design = (try climb_from(design, model, edit rng)).design }

      // The rules take over from here. The tight limits would let trials that aren't placed yet
      // keep a face from the one that needs it.
      design.raise_limits(limits)
      var schedule = Schedule.even(design, session_count)
      schedule.shuffle(edit rng)
      var timetable = Timetable.of(schedule, rules)
      if is_two_way { timetable.work_from_both_ends(edit rng) }
      fit_to_rules(timetable, model, is_wild, edit rng)
    })

    prove every climb in climbs {
      if climb is some(done) { done.schedule.design.fills(budget, limits) }
    }

    found = climbs.filter_map(climb => climb)
    if not found.is_empty() or not is_two_way { return found }
    is_two_way = false
  }
}

fn fit_to_rules(
  take unplaced: Timetable,
  model: Model,
  is_wild: Bool,
  edit rng: random.Rng,
) -> Candidate? {
  claim if result is some(climb) {
    same_budget_and_limits(climb.schedule.design, (old unplaced).design)
  }

  var timetable = unplaced
  ridge = ridge_for(timetable.design, model)
  clashing = try place_all(edit timetable, model, ridge, edit rng)
  if not mend(edit timetable, clashing, edit rng) { return none }
  if is_wild { scramble(edit timetable, edit rng) }
  if model.information(timetable.design.trials).cholesky() is none {
    _ = try climb_within(edit timetable, model, ridge, edit rng)
  }

  standing = try climb_within(edit timetable, model, 0.0, edit rng)
  Candidate { schedule: timetable.schedule(), log_determinant: standing.log_determinant }
}

// Like `climb`, but no exchange may bring a clash. One that's in the way may not be once the trials
// have been stirred, so it takes several idle passes to end this.
fn climb_within(
  edit timetable: Timetable,
  model: Model,
  ridge: F64,
  edit rng: random.Rng,
) -> Standing? {
  claim same_budget_and_limits(timetable.design, old timetable.design)

  free_count = timetable.design.free_count()
  var previous = -F64.infinity(), idle_passes = 0, visits = 0
  loop {
    var standing = try Standing.of(model, model.information(timetable.design.trials, ridge))
    progress = (standing.log_determinant - previous) / F64(model.feature_count)
    idle_passes = if progress < idle_progress { idle_passes + 1 } else { 0 }
    if idle_passes == most_idle_passes or visits >= most_visits { return standing }
    previous = standing.log_determinant
    visits += free_count

    for turn in timetable.design.opener_count..timetable.design.trials.size {
      at = timetable.in_turn(turn)
      stir(edit timetable, at, edit rng)
      first_trader = rng.below(free_count)
      traders = List.filled_by(
        min(free_count, least_traders),
        step => timetable.design.free_trial(first_trader + step),
      )
      found = best_fit(
        edit timetable,
        standing.view,
        model,
        at,
        Scope { traders, fresh_pairs, least_gain },
        edit rng,
      )
      if found is some(exchange)
          and standing.after(model, changes(timetable.design, exchange)) is some(next)
          and next.log_determinant > standing.log_determinant
          and timetable.attempt(exchange) {
        standing = next
      }
    }
  }
}

// Moves a trial at random within its session, which costs no information. A trade takes its right
// face, so it's flipped as well.
fn stir(edit timetable: Timetable, at: Size, edit rng: random.Rng) {
  timetable.flip(at)
  for _ in 0..stirs {
    _ = timetable.attempt(:swap(at, timetable.random_mate(at, edit rng)))
  }
}

// Places the trials in turn. One that clashes changes places with a later one that fits, or else
// makes the best exchange that ends the clash. Returns the trials for which there was none.
fn place_all(
  edit timetable: Timetable,
  model: Model,
  ridge: F64,
  edit rng: random.Rng,
) -> Set<Size>? {
  claim same_budget_and_limits(timetable.design, old timetable.design)

  var standing = try Standing.of(model, model.information(timetable.design.trials, ridge))
  var clashing = Set<Size>()
  for turn in 0..timetable.design.trials.size {
    at = timetable.in_turn(turn)
    if timetable.place(at) == 0 { continue }
    is_open = timetable.open_faces(at)
    later = timetable.later_trials(at, least_traders / 2, edit rng)
    fitting = later.first_where(other => {
      pair = timetable.design.trials[other]
      is_open[pair.left] and is_open[pair.right] and not timetable.is_used_up(at, pair)
    })

    if fitting is some(other) and timetable.attempt(:swap(at, other)) { continue }
    if refit(edit timetable, edit standing, model, at, breadth: 1, edit rng) { continue }

    // There may be just one pair or one trade left, which a sample would miss.
    if clashing.size < most_wide_misses
        and refit(edit timetable, edit standing, model, at, model.face_count, edit rng) {
      continue
    }

    _ = clashing.add(at)
  }

  clashing
}

// Ends a trial's clash by the best exchange. A trade changes only its right face, so if neither
// face may stay and no other pair has showings left, it first trades for any face that may.
fn refit(
  edit timetable: Timetable,
  edit standing: Standing,
  model: Model,
  at: Size,
  breadth: Size,
  edit rng: random.Rng,
) -> Bool {
  claim same_budget_and_limits(timetable.design, old timetable.design)

  is_open = timetable.open_faces(at)
  later = timetable.later_trials(at, breadth * least_traders / 2, edit rng)
  scope = Scope { traders: later, fresh_pairs: breadth * fresh_pairs, least_gain: -F64.infinity() }
  for _ in 0..2 {
    if not is_open[timetable.design.trials[at].left] { timetable.flip(at) }
    found = best_fit(edit timetable, standing.view, model, at, scope, edit rng)
    if found is none and is_open[timetable.design.trials[at].left] { return false }
    exchange =
      found else trade_for_open_face(timetable.design, is_open, at, later) else return false
    next = standing.after(model, changes(timetable.design, exchange)) else return false
    if not timetable.attempt(exchange) { return false }
    standing = next
    if found is not none { return true }
  }

  false
}

fn trade_for_open_face(design: Design, is_open: [Bool], at: Size, others: [Size]) -> Exchange? {
  for other in others {
    for side in Side.all {
      (first, _) = traded(design.trials[at], design.trials[other], side)
      if is_open[first.right] and design.allows(:trade(at, other, side)) {
        return :trade(at, other, side)
      }
    }
  }

  none
}

// Where to look for an exchange, and what it has to gain.
type Scope { traders: List<Size>, fresh_pairs: Size, least_gain: F64 }

// The best exchange for a trial that leaves it with no clash.
fn best_fit(
  edit timetable: Timetable,
  view: View,
  model: Model,
  at: Size,
  scope: Scope,
  edit rng: random.Rng,
) -> Exchange? {
  claim same_budget_and_limits(timetable.design, old timetable.design)

  current = timetable.design.trials[at]
  current_worth = model.worth(view, current)
  is_open = timetable.open_faces(at)
  var best = Best { gain: scope.least_gain }

  var free = List.filled_by(model.face_count, face => Size(face))
  free.retain(face => is_open[face] and (current.has(face) or timetable.design.has_room(face)))
  kept = [current.left, current.right].filter(face => is_open[face])
  for left in kept + rng.sample(free, min(free.size, scope.fresh_pairs.ceil_div(free.size + 1))) {
    for right in free {
      pair = Pair { left, right }
      added_worth = model.worth(view, pair) - current_worth
      if added_worth > best.gain and not timetable.is_used_up(at, pair) {
        best.consider(timetable.design, view, model, :replace(at, pair), added_worth)
      }
    }
  }

  for other in scope.traders {
    lost = current_worth + model.worth(view, timetable.design.trials[other])
    for side in Side.all {
      (first, second) = traded(current, timetable.design.trials[other], side)
      added_worth = model.worth(view, first) + model.worth(view, second) - lost
      if added_worth > best.gain and timetable.admits_trade(at, other, side) {
        best.consider(timetable.design, view, model, :trade(at, other, side), added_worth)
      }
    }
  }

  best.exchange
}

// Makes random exchanges around the clashes, whatever information that costs, until there are none.
// Every clash has one of its trials among the suspects.
fn mend(edit timetable: Timetable, take suspects: Set<Size>, edit rng: random.Rng) -> Bool {
  claim same_budget_and_limits(timetable.design, old timetable.design)

  face_count = timetable.design.limits.size
  var waiting = suspects.keys(), fewest = suspects.size, idle_steps = 0
  while not waiting.is_empty() {
    if idle_steps >= idle_steps_per_face * face_count { return false }
    pick = rng.below(waiting.size)
    suspect = waiting[pick]
    if not timetable.has_clash(suspect) {
      _ = suspects.swap_remove(waiting.swap_remove(pick))
      if waiting.size < fewest { (fewest, idle_steps) = (waiting.size, 0) }
      continue
    }

    idle_steps += 1
    at = if rng.chance(0.5) { suspect } else { timetable.random_mate(suspect, edit rng) }
    other = if rng.chance(0.5) {
      timetable.random_mate(at, edit rng)
    } else {
      rng.below(timetable.design.trials.size)
    }

    if rng.chance(0.5) { timetable.flip(at) }
    tolerance = if rng.chance(setback_rate / F64(face_count)) { 1 } else { 0 }
    if timetable.attempt(random_exchange(timetable.design, at, other, edit rng), tolerance) {
      for changed in [at, other] {
        if suspects.add(changed) { waiting.push(changed) }
      }
    }
  }

  true
}

// Wanders off within the rules, since placing the trials steers even a random start to a few
// designs.
fn scramble(edit timetable: Timetable, edit rng: random.Rng) {
  claim same_budget_and_limits(timetable.design, old timetable.design)

  trial_count = timetable.design.trials.size
  for step in 0..20 * trial_count {
    exchange =
      random_exchange(timetable.design, step % trial_count, rng.below(trial_count), edit rng)
    _ = timetable.attempt(exchange)
  }
}

fn random_exchange(design: Design, at: Size, other: Size, edit rng: random.Rng) -> Exchange {
  (left, right) = (rng.below(design.limits.size), rng.below(design.limits.size))
  match rng.below(5) {
    0 => :swap(at, other)
    1 => :trade(at, other, :left)
    2 => :trade(at, other, :right)
    3 => :replace(at, Pair { left, right })
    else => :replace(at, Pair { ..design.trials[at], right })
  }
}
