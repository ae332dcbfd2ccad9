// Turns a study into session lists, or says why it can't.
import random
import ./axes { Axes, Inseparable, Tangle }
import ./bound
import ./design { Design, Pair, most_trials, no_design_is_longer }
import ./matrix { Cholesky }
import ./model { Model }
import ./opening { Obstacle }
import ./schedule { Schedule }
import ./search/search { Goal }
import ./session_rules { Overrun, SessionRules }
import ./sessions { Draft, Trial, times_shown }
import ./study { Catalog }

// Any Size but 0. Written as a Size, it would make --help say "at least 0".
pub type Count = Int where 1 <= it <= 1 << 56, "should be a count of at least 1"

pub data Request {
  budget: Count,
  session_count: Count,
  default_limit: Count?,
  seed: Int,
  rules: SessionRules = SessionRules {},
  easy_start: Bool = false,
}

pub fn Request.longest_session(self) -> Size { @budget.ceil_div(@session_count) }

fn Request.goal(self, catalog: Catalog, opener: Pair? = none) -> Goal {
  Goal {
    budget: @budget,
    limits: catalog.limits(@default_limit, @budget),
    session_count: @session_count,
    rules: @rules,
    opener,
    seed: @seed,
  }
}

pub data Plan {
  trials: List<Trial>,
  standard_errors: List<F64>,
  efficiency_bound: F64,
  near_tangles: List<Tangle>,
  opener: Pair? = none,  // Its left face is the older one.
}

pub type Refusal =
  | inseparable(List<Tangle>)
  | too_few_trials
  | too_many_trials(most: i128)
  | session_too_long(Overrun)
  | search_failed
  | guesses_too_large
  | lost_to_rounding(feature: Text)
  | no_easy_start(Obstacle)

// The bound on the efficiency allows for ten times this, and the errors are printed to four digits.
const most_rounding_error = 1e-6

// Values of this many times a feature's small difference use up most of the digits that there are
// to spare.
const most_scale_ratio = 1e7

pub fn make_plan(catalog: Catalog, guesses: [F64], request: Request) -> Plan {
  claim if succeeds { result.trials.size == request.budget }
  claim if succeeds {
    every trial in result.trials { trial.pair.left != trial.pair.right }
  }

  claim if succeeds {
    every at, face in catalog.faces {
      match face.limit {
        some(limit) => times_shown(result.trials, at) <= limit
        none => if request.default_limit is some(limit) { times_shown(result.trials, at) <= limit }
      }
    }
  }

  claim if succeeds { request.rules.hold_for(result.trials) }
  claim if succeeds {
    match result.opener {
      some(pair) =>
        request.easy_start and opening.is_opener(pair, result.trials, request.session_count)
      none => not request.easy_start
    }
  }

  // There's a plan only if the features can be told apart. If they can't, the refusal names them.
  claim if succeeds { axes.find_axes(catalog) returned _ }
  claim every axes.find_axes(_) failed found { fails Refusal.inseparable(found.tangles) }

  // The flag is blamed only if it was given.
  claim if fails Refusal.no_easy_start(_) { request.easy_start }

  // A budget is called too large only if no design has that many trials.
  claim if fails Refusal.too_many_trials(most) {
    most < request.budget and every design: Design {
      if design.limits == catalog.limits(request.default_limit, request.budget) {
        design.trials.size <= most
      }
    }
  }

  // The figures are worked out for these very trials, guesses and limits, and are passed on as they
  // are. What the arithmetic gives is only tested.
  claim if succeeds {
    any bound.efficiency_bound(model, design, rules, session_count) returned efficiency {
      is_model_of(model, catalog, guesses)
        and rules == request.rules
        and session_count == request.session_count
        and sessions.has_same_pairs(result.trials, design.trials)
        and design.limits == catalog.limits(request.default_limit, request.budget)
        and identical(result.efficiency_bound, efficiency)
        and model.information(design.trials).cholesky() is some(information)
        and identical(result.standard_errors, model.standard_errors(information))
    }
  }

  face_axes = axes.find_axes(catalog) catch Inseparable(e) { fail Refusal.inseparable(e.tangles) }
  limits = catalog.limits(request.default_limit, request.budget)
  if request.budget < catalog.features.size { fail Refusal.too_few_trials }
  prove every design: Design { design.trials.size <= most_trials(design.limits) } by {
    no_design_is_longer(design)
  }

  if request.budget > most_trials(limits) { fail Refusal.too_many_trials(most_trials(limits)) }

  if request.rules.overrun(catalog.faces.size, request.longest_session()) is some(overrun) {
    fail Refusal.session_too_long(overrun)
  }

  model = Model.of(catalog, face_axes, guesses)
    else fail explain_failure(catalog, face_axes, guesses, request)
  var draft = find_design(model, catalog, request)
    else repeat_easy_session(model, catalog, guesses, request)
    else fail explain_failure(catalog, face_axes, guesses, request)
  if not has_sound_figures(draft.design(), model, catalog, guesses) {
    fail explain_failure(catalog, face_axes, guesses, request)
  }

  // There's a design without an easy start, so that's to blame for any refusal from here on.
  var opener: Pair? = none
  if request.easy_start {
    pair = choose_opener(catalog, guesses, limits, request)
    draft =
      find_design(model, catalog, request, pair) else fail Refusal.no_easy_start(:search_failed)
    if not has_sound_figures(draft.design(), model, catalog, guesses) {
      fail Refusal.no_easy_start(:search_failed)
    }

    opener = pair
  }

  var rng = random.new(request.seed)
  trials = sessions.arrange(draft, edit rng)
  if not request.rules.are_kept_by(trials) { panic("the search keeps the session rules") }
  if opener is some(pair) and not opening.opens_each_session(pair, trials, request.session_count) {
    panic("the search leaves the openers in place")
  }

  design = draft.design()
  Plan {
    trials,
    standard_errors: model.standard_errors(factored(model, design)),
    efficiency_bound: bound.efficiency_bound(model, design, request.rules, request.session_count),
    near_tangles: axes.near_tangles(catalog),
    opener,
  }
}

// Fails if it's plain without a search that no design can open each session with the easiest pair.
fn choose_opener(catalog: Catalog, guesses: [F64], limits: [Size], request: Request) -> Pair {
  pair = opening.easiest_pair(catalog, guesses) else fail Refusal.no_easy_start(:all_look_alike)
  for face in [pair.left, pair.right] {
    if limits[face] < request.session_count {
      fail Refusal.no_easy_start(:over_limit(face, limits[face]))
    }
  }

  // The openers measure only one mix of the features, however many of them there are.
  if request.budget - request.session_count < catalog.features.size - 1 {
    fail Refusal.no_easy_start(:too_few_others)
  }

  pair
}

fn find_design(model: Model, catalog: Catalog, request: Request, opener: Pair? = none) -> Draft? {
  goal = request.goal(catalog, opener)
  if goal.rules.is_empty() {
    return :unscheduled(try search.best_design(model, goal), goal.session_count)
  }

  found = search.best_within_rules(model, goal) else repeat_session(model, catalog, request, opener)
  :scheduled(try found, goal.rules.gap)
}

fn repeat_session(model: Model, catalog: Catalog, request: Request, opener: Pair?) -> Schedule? {
  if request.rules.is_empty() or request.session_count == 1 { return none }
  for own_limits in limits_for_one_session(catalog, request) {
    repeated = search.best_by_repeating(model, request.goal(catalog, opener), own_limits)
    if repeated is not none { return repeated }
  }

  none
}

// An easy start is refused if there's no design without one. So a session that's found only with an
// easy start has to count here too, with its opener as an ordinary trial.
fn repeat_easy_session(model: Model, catalog: Catalog, guesses: [F64], request: Request) -> Draft? {
  opened = try repeat_session(model, catalog, request, try opening.easiest_pair(catalog, guesses))
  :scheduled(opened.with_openers_freed(), request.rules.gap)
}

// The limits under which to look for a session to repeat. Its share of each limit is the likeliest
// to give one. The others are what a run for one session has, with the same limits, with no
// --max-showings or with no limits at all, so that a session that such a run finds is never missed.
fn limits_for_one_session(catalog: Catalog, request: Request) -> List<List<Size>> {
  length = request.longest_session()
  choices = [
    catalog.limits(request.default_limit, request.budget)
      .map(limit => Size(limit / request.session_count)),
    catalog.limits(request.default_limit, length),
    catalog.limits(none, length),
    List.filled(catalog.faces.size, length),
  ]
  Set.of(choices.map(limits => limits.map(limit => Size(min(limit, length))))).keys()
}

spec fn is_model_of(model: Model, catalog: Catalog, guesses: [F64]) -> Bool {
  any Model.of(faces, face_axes, effects) returned some(made) {
    (any axes.find_axes(catalog_used) returned found {
      identical(catalog_used, catalog) and identical(found, face_axes)
    })
      and identical(faces, catalog)
      and identical(effects, guesses)
      and identical(made, model)
  }
}

fn has_sound_figures(design: Design, model: Model, catalog: Catalog, guesses: [F64]) -> Bool {
  errors = model.rounding_errors(catalog, guesses, factored(model, design), design.trials.size)
  badly_rounded(catalog, errors) is none
}

// The feature whose rounding does most harm, if rounding could spoil the figures.
fn badly_rounded(catalog: Catalog, errors: [F64]) -> Text? {
  if errors.sum() <= most_rounding_error { return none }
  worst = errors.find_max_by(error => error) else panic("there's at least one feature")
  catalog.features[worst]
}

// Says why there's no design with sound figures. The session rules are at fault if there's one
// without them. Otherwise, unless a feature's values are out of all proportion, the same goes for
// the guesses.
fn explain_failure(catalog: Catalog, face_axes: Axes, guesses: [F64], request: Request) -> Refusal {
  if not request.rules.is_empty()
      and Model.of(catalog, face_axes, guesses) is some(guessed)
      and find_design(guessed, catalog, Request { ..request, rules: SessionRules {} }) is some(free)
      and has_sound_figures(free.design(), guessed, catalog, guesses) {
    return :search_failed
  }

  for at, feature in catalog.features {
    difference = catalog.small_difference(at) else panic("a feature that has an axis varies")
    if face_axes.scales[at] > most_scale_ratio * difference { return :lost_to_rounding(feature) }
  }

  zeros = List.filled(catalog.features.size, 0.0)
  model = Model.of(catalog, face_axes, zeros) else panic("with guesses of 0, every pair counts")
  draft = find_design(model, catalog, request) else return :search_failed
  errors = model.rounding_errors(catalog, zeros, factored(model, draft.design()), request.budget)
  if badly_rounded(catalog, errors) is some(feature) {
    :lost_to_rounding(feature)
  } else {
    :guesses_too_large
  }
}

inline fn factored(model: Model, design: Design) -> Cholesky {
  model.information(design.trials).cholesky()
    else panic("the search only returns a design that measures every feature")
}
