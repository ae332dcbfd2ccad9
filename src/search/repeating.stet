// The search that finds one session by itself, and gives it to every volunteer.
part of search

// A session is repeated only if its efficiency is within about this much of the best that's found.
const repeated_within = 0.01

// Like `best_within_rules`, but it searches for one session by itself, within `own_limits`. Any
// such sessions that could be repeated within `limits` are given out in turn, and then it climbs
// from there. Mending has to succeed in every session at once, so this can find what that misses.
pub fn best_by_repeating(model: Model, goal: Goal, own_limits: [Size]) -> Schedule? {
  claim if result is some(best) { best.design.fills(goal.budget, goal.limits) }

  Goal { budget, limits, session_count, rules, seed, .. } = goal
  grid = Grid { trial_count: budget, session_count }
  length = grid.length_of(0)
  shares = limits.map(limit => Size(limit / session_count))
  var singles = climbs_within_rules(model, Goal {
    ..goal,
    budget: length,
    limits: own_limits,
    session_count: 1,
  })

  singles.retain(single => Design.of(single.schedule.design.trials, shares, 0) is not none)
  highest = try singles.map(single => single.log_determinant).max()
  lowest = highest - repeated_within * F64(model.feature_count)
  singles.retain(single => single.log_determinant >= lowest)

  // A shorter session goes without the last trial.
  trials = List.filled_by(budget, at => {
    singles[grid.session_of(at) % singles.size].schedule.design.trials[grid.row_of(at)]
  })

  design =
    Design.of(trials, limits, goal.openers().size) else panic("each session keeps to its share")
  var rng = random.new(seed)
  timetable = Timetable.of(Schedule { design, session_count }, rules)
  climb = try fit_to_rules(timetable, model, false, edit rng)
  climb.schedule
}
