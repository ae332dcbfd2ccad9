// The search within session rules. It schedules a design that's good without them, gets rid of the
// clashes, and then climbs again by exchanges that bring none.
part of search

// Returns the best schedule found that keeps the rules.
pub fn best_within_rules(model: Model, goal: Goal) -> Schedule? {
  claim if result is some(best) { best.design.fills(goal.budget, goal.limits) }

  climbs = climbs_within_rules(model, goal)
  best = try climbs.max_by(climb => climb.log_determinant)
  best.schedule
}

// A schedule that keeps the rules, and how good it is.
type Candidate { schedule: Schedule, log_determinant: F64 }

// The climbs that kept the rules, from several starts.
//
// The best pairs gather at the end of a session that's worked on first. An opener's gap can keep
// the shuffle from turning a session round, so then half are worked on from each end. If the gap is
// too tight for that, they're all built up from their openers.
fn climbs_within_rules(model: Model, goal: Goal) -> List<Candidate> {
  claim every climb in result { climb.schedule.design.fills(goal.budget, goal.limits) }

  Goal { budget, limits, session_count, rules, seed, opener } = goal
  tight = rules.tighten(limits, budget, session_count)
  var is_two_way = rules.has(:gap) and opener is not none
  loop {
    climbs = parallel.filled_by(goal.start_count(), start => {
      var rng = random.stream(seed, start)
      var design = try Design.opened_by(goal.openers(), tight, budget, edit rng)

      // Without the rules, most starts climb to one design. A few go without, for variety.
      is_wild = start % 4 == 3
      if not is_wild { design = (try climb_from(design, model, edit rng)).design }

      // The rules take over from here. The tight limits would let trials that aren't placed yet
      // keep a face from the one that needs it.
      design.raise_limits(limits)
      var schedule = Schedule.even(design, session_count)
      schedule.shuffle(edit rng)
      var timetable = Timetable.of(schedule, rules)
      if is_two_way { timetable.work_from_both_ends(edit rng) }
      fit_to_rules(timetable, model, is_wild, edit rng)
    })

    prove every climb in climbs {
      if climb is some(done) { done.schedule.design.fills(budget, limits) }
    }

    found = climbs.filter_map(climb => climb)
    if not found.is_empty() or not is_two_way { return found }
    is_two_way = false
  }
}

fn fit_to_rules(
  take unplaced: Timetable,
  model: Model,
  is_wild: Bool,
  edit rng: random.Rng,
) -> Candidate? {
  claim if result is some(climb) {
    same_budget_and_limits(climb.schedule.design, (old unplaced).design)
  }

  var timetable = unplaced
  ridge = ridge_for(timetable.design, model)
  clashing = try place_all(edit timetable, model, ridge, edit rng)
  if not mend(edit timetable, clashing, edit rng) { return none }
  if is_wild { scramble(edit timetable, edit rng) }
  if model.information(timetable.design.trials).cholesky() is none {
    _ = try climb_within(edit timetable, model, ridge, edit rng)
  }

  standing = try climb_within(edit timetable, model, 0.0, edit rng)
  Candidate { schedule: timetable.schedule(), log_determinant: standing.log_determinant }
}
