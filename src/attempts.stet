// Which searches are tried for a design, and in what order.
import ./axes { Axes }
import ./design { Pair }
import ./model { Model }
import ./opening
import ./request { Request }
import ./schedule { Schedule }
import ./search/search { Goal }
import ./sessions { Draft }
import ./study { Catalog }

// A study, what's asked of it, and its model.
pub data Problem { catalog: Catalog, guesses: List<F64>, request: Request, model: Model }

// Returns none if the guesses are too large to make a model.
pub fn Problem.of(catalog: Catalog, face_axes: Axes, guesses: [F64], request: Request) -> Problem? {
  Problem { catalog, guesses, request, model: try Model.of(catalog, face_axes, guesses) }
}

// With no session rule, there's one search. With rules there are three, and each runs only if those
// before it found nothing.
pub fn Problem.find_design(self, opener: Pair?) -> Draft? {
  claim if result is some(draft) {
    draft.design().fills(@request.budget, @catalog.limits(@request.default_limit, @request.budget))
  }

  goal = @request.goal(@catalog, opener)
  if goal.rules.is_empty() {
    return :unscheduled(try search.best_design(@model, goal), goal.session_count)
  }

  schedule = search.best_within_rules(@model, goal)
    else @repeat_one_session(goal)
    else @repeat_with_borrowed_opener(goal)
    else return none
  :scheduled(schedule, goal.rules.gap)
}

fn Problem.repeat_one_session(self, goal: Goal) -> Schedule? {
  claim if result is some(schedule) { schedule.design.fills(goal.budget, goal.limits) }

  if goal.session_count == 1 { return none }
  for own_limits in limits_for_one_session(@catalog, @request) {
    repeated = search.best_by_repeating(@model, goal, own_limits)
    if repeated is not none { return repeated }
  }

  none
}

// Some sessions are found only by starting from the easiest pair. A goal with no opener has to find
// those too, since an easy start is refused if there's no design without one. So this borrows that
// pair as an opener, and then treats it as an ordinary trial.
fn Problem.repeat_with_borrowed_opener(self, goal: Goal) -> Schedule? {
  if goal.opener is not none { return none }
  borrowed = try opening.easiest_pair(@catalog, @guesses)
  opened = try @repeat_one_session(Goal { ..goal, opener: borrowed })
  opened.with_openers_freed()
}

// The limits under which to look for a session to repeat. Its share of each limit is the likeliest
// to give one. The others are what a run for one session has, with the same limits, with no
// --max-showings or with no limits at all, so that a session that such a run finds is never missed.
fn limits_for_one_session(catalog: Catalog, request: Request) -> List<List<Size>> {
  length = request.longest_session()
  choices = [
    catalog.limits(request.default_limit, request.budget)
      .map(limit => Size(limit / request.session_count)),
    catalog.limits(request.default_limit, length),
    catalog.limits(none, length),
    List.filled(catalog.faces.size, length),
  ]
  Set.of(choices.map(limits => limits.map(limit => Size(min(limit, length))))).keys()
}
