// The search that finds one session by itself, and gives it to every volunteer.
part of search

// A session is repeated only if its efficiency is within about this much of the best that's found.
const repeated_within = 0.01

// Like `best_within_rules`, but it searches for one session by itself, within `own_limits`. The
// sessions that it finds are given out in turn, and then it climbs from there. Mending has to
// succeed in every session at once, so this can find what that misses.
pub fn best_by_repeating(model: Model, goal: Goal, own_limits: [Size]) -> Schedule? {
  claim if result is some(best) { best.design.fills(goal.budget, goal.limits) }

  sessions = repeatable_sessions(model, goal, own_limits)
  if sessions.is_empty() { return none }

  // A shorter session goes without the last trial.
  grid = Grid { trial_count: goal.budget, session_count: goal.session_count }
  trials = List.filled_by(goal.budget, at => {
    sessions[grid.session_of(at) % sessions.size][grid.row_of(at)]
  })

  design = Design.of(trials, goal.limits, goal.openers().size)
    else panic("each session keeps to its share")
  var timetable = Timetable.of(Schedule { design, session_count: goal.session_count }, goal.rules)
  var rng = random.new(goal.seed)
  if not end_clashes(edit timetable, model, edit rng) { return none }
  best = try climb_to_candidate(edit timetable, model, edit rng)
  best.schedule
}

// The best single sessions found that could be repeated within the goal's limits.
fn repeatable_sessions(model: Model, goal: Goal, own_limits: [Size]) -> List<List<Pair>> {
  length = goal.budget.ceil_div(goal.session_count)
  one_session = Goal { ..goal, budget: length, limits: own_limits, session_count: 1 }
  shares = goal.limits.map(limit => Size(limit / goal.session_count))
  var singles = candidates(model, one_session)
  singles.retain(single => Design.of(single.schedule.design.trials, shares, 0) is not none)

  highest = singles.map(single => single.log_determinant).max() else return []
  lowest = highest - repeated_within * F64(model.feature_count)
  singles.retain(single => single.log_determinant >= lowest)
  singles.map(single => copy single.schedule.design.trials)
}
