// The search within session rules. Each start schedules a design that's good without them, gets rid
// of the clashes, and then climbs again by exchanges that bring none.
part of search

// Without the rules, most starts climb to the same design. So for variety, one in this many is
// wild: it skips that climb, and is scrambled once it keeps the rules.
const starts_per_wild_one = 4

// A schedule that keeps the rules, and how good it is.
type Candidate { schedule: Schedule, log_determinant: F64 }

// Where the work on the sessions begins.
type Direction = from_the_front | from_both_ends

// Returns the best schedule found that keeps the rules.
pub fn best_within_rules(model: Model, goal: Goal) -> Schedule? {
  claim if result is some(best) { best.design.fills(goal.budget, goal.limits) }

  best = try candidates(model, goal).max_by(candidate => candidate.log_determinant)
  best.schedule
}

// The best pairs gather at the end of a session that's worked on first. An opener's gap can keep
// the shuffle from turning a session round, so then half are worked on from each end. If the gap is
// too tight for that, they're all built up from their openers.
fn candidates(model: Model, goal: Goal) -> List<Candidate> {
  if goal.rules.has(:gap) and goal.opener is not none {
    found = run_starts(model, goal, :from_both_ends)
    if not found.is_empty() { return found }
  }

  run_starts(model, goal, :from_the_front)
}

// Returns a candidate for each start that came to keep the rules.
fn run_starts(model: Model, goal: Goal, direction: Direction) -> List<Candidate> {
  claim every found in result { found.schedule.design.fills(goal.budget, goal.limits) }

  outcomes = parallel.filled_by(goal.start_count(), nth => run_start(model, goal, direction, nth))

  outcomes.filter_map(outcome => outcome)
}

fn run_start(model: Model, goal: Goal, direction: Direction, nth: Size) -> Candidate? {
  claim if result is some(found) { found.schedule.design.fills(goal.budget, goal.limits) }

  is_wild = (nth + 1) % starts_per_wild_one == 0
  var rng = random.stream(goal.seed, nth)
  tight = goal.rules.tighten(goal.limits, goal.budget, goal.session_count)
  var design = try Design.opened_by(goal.openers(), tight, goal.budget, edit rng)
  if not is_wild { design = (try climb_from(design, model, edit rng)).design }

  // The rules take over from here. The tight limits would let trials that aren't placed yet keep a
  // face from the one that needs it.
  design.raise_limits(goal.limits)
  var schedule = Schedule.even(design, goal.session_count)
  schedule.shuffle(edit rng)
  var timetable = Timetable.of(schedule, goal.rules)
  if direction is :from_both_ends { timetable.work_from_both_ends(edit rng) }

  if not end_clashes(edit timetable, model, edit rng) { return none }
  if is_wild { scramble(edit timetable, edit rng) }
  climb_to_candidate(edit timetable, model, edit rng)
}

// Places every trial, and returns whether they could be made to keep the rules.
fn end_clashes(edit timetable: Timetable, model: Model, edit rng: random.Rng) -> Bool {
  claim same_budget_and_limits(timetable.design, old timetable.design)

  clashing = place_all(edit timetable, model, edit rng) else return false
  mend(edit timetable, clashing, edit rng)
}

// Like `climb_from`, for a timetable that has no clashes.
fn climb_to_candidate(edit timetable: Timetable, model: Model, edit rng: random.Rng) -> Candidate? {
  claim if result is some(found) {
    same_budget_and_limits(found.schedule.design, old timetable.design)
  }

  if model.information(timetable.design.trials).cholesky() is none {
    _ = try climb_within(edit timetable, model, ridge_for(timetable.design, model), edit rng)
  }

  standing = try climb_within(edit timetable, model, ridge: 0.0, edit rng)
  Candidate { schedule: timetable.schedule(), log_determinant: standing.log_determinant }
}
