// Turns a study into session lists, or says why it can't.
import random
import ./attempts { Problem }
import ./axes { Axes, Inseparable, Tangle }
import ./bound
import ./design { Design, Pair, most_trials, no_design_is_longer }
import ./matrix { Cholesky }
import ./model { Model }
import ./opening { Obstacle }
import ./request { Request }
import ./session_rules { Overrun, SessionRules }
import ./sessions { Draft, Trial, times_shown }
import ./study { Catalog }

pub data Plan {
  trials: List<Trial>,
  standard_errors: List<F64>,
  efficiency_bound: F64,
  near_tangles: List<Tangle>,
  opener: Pair? = none,  // Its left face is the older one.
}

pub type Refusal =
  | inseparable(List<Tangle>)
  | too_few_trials
  | too_many_trials(most: i128)
  | session_too_long(Overrun)
  | search_failed
  | guesses_too_large
  | lost_to_rounding(feature: Text)
  | no_easy_start(Obstacle)

// The bound on the efficiency allows for ten times this, and the errors are printed to four digits.
const most_rounding_error = 1e-6

// Values of this many times a feature's small difference use up most of the digits that there are
// to spare.
const most_scale_ratio = 1e7

pub fn make_plan(catalog: Catalog, guesses: [F64], request: Request) -> Plan {
  claim if succeeds { result.trials.size == request.budget }
  claim if succeeds {
    every trial in result.trials { trial.pair.left != trial.pair.right }
  }

  claim if succeeds {
    every at, face in catalog.faces {
      match face.limit {
        some(limit) => times_shown(result.trials, at) <= limit
        none => if request.default_limit is some(limit) { times_shown(result.trials, at) <= limit }
      }
    }
  }

  claim if succeeds { request.rules.hold_for(result.trials) }
  claim if succeeds {
    match result.opener {
      some(pair) =>
        request.easy_start and opening.is_opener(pair, result.trials, request.session_count)
      none => not request.easy_start
    }
  }

  // There's a plan only if the features can be told apart. If they can't, the refusal names them.
  claim if succeeds { axes.find_axes(catalog) returned _ }
  claim every axes.find_axes(_) failed found { fails Refusal.inseparable(found.tangles) }

  // The flag is blamed only if it was given.
  claim if fails Refusal.no_easy_start(_) { request.easy_start }

  // A budget is called too large only if no design has that many trials.
  claim if fails Refusal.too_many_trials(most) {
    most < request.budget and every design: Design {
      if design.limits == catalog.limits(request.default_limit, request.budget) {
        design.trials.size <= most
      }
    }
  }

  // The figures are worked out for these very trials, guesses and limits, and are passed on as they
  // are. What the arithmetic gives is only tested.
  claim if succeeds {
    any bound.efficiency_bound(model, design, rules, session_count) returned efficiency {
      is_model_of(model, catalog, guesses)
        and rules == request.rules
        and session_count == request.session_count
        and sessions.has_same_pairs(result.trials, design.trials)
        and design.limits == catalog.limits(request.default_limit, request.budget)
        and identical(result.efficiency_bound, efficiency)
        and model.information(design.trials).cholesky() is some(information)
        and identical(result.standard_errors, model.standard_errors(information))
    }
  }

  face_axes = axes.find_axes(catalog) catch Inseparable(e) { fail Refusal.inseparable(e.tangles) }
  prove every design: Design { design.trials.size <= most_trials(design.limits) } by {
    no_design_is_longer(design)
  }

  check_budget(catalog, request)

  // A study that's refused without an easy start gets the same refusal with one. So this search
  // comes first, even if its design won't be used.
  (problem, plain) = solve(catalog, face_axes, guesses, request)
    else fail explain_failure(catalog, face_axes, guesses, request)
  if not request.easy_start { return finish(problem, plain, opener: none) }

  opener = choose_opener(catalog, guesses, request)
  opened = sound_design(problem, opener) else fail Refusal.no_easy_start(:search_failed)
  finish(problem, opened, opener)
}

spec fn is_model_of(model: Model, catalog: Catalog, guesses: [F64]) -> Bool {
  any Model.of(faces, face_axes, effects) returned some(made) {
    (any axes.find_axes(catalog_used) returned found {
      identical(catalog_used, catalog) and identical(found, face_axes)
    })
      and identical(faces, catalog)
      and identical(effects, guesses)
      and identical(made, model)
  }
}

// Fails if it's plain without a search that the budget is too small or too large.
fn check_budget(catalog: Catalog, request: Request) {
  if request.budget < catalog.features.size { fail Refusal.too_few_trials }

  most = most_trials(catalog.limits(request.default_limit, request.budget))
  if request.budget > most { fail Refusal.too_many_trials(most) }

  if request.rules.overrun(catalog.faces.size, request.longest_session()) is some(overrun) {
    fail Refusal.session_too_long(overrun)
  }
}

// Sets up the problem, and finds a sound design for it that has no opener.
fn solve(catalog: Catalog, face_axes: Axes, guesses: [F64], request: Request) -> (Problem, Draft)? {
  problem = try Problem.of(catalog, face_axes, guesses, request)
  draft = try sound_design(problem, opener: none)
  (problem, draft)
}

// A design is sound if rounding can't spoil its figures.
fn sound_design(problem: Problem, opener: Pair?) -> Draft? {
  draft = try problem.find_design(opener)
  if badly_rounded(problem, draft.design()) is none { draft } else { none }
}

// The feature whose rounding does most harm, if rounding could spoil the figures.
fn badly_rounded(problem: Problem, design: Design) -> Text? {
  Problem { catalog, guesses, model, .. } = problem
  errors = model.rounding_errors(catalog, guesses, factored(model, design), design.trials.size)
  if errors.sum() <= most_rounding_error { return none }
  worst = errors.find_max_by(error => error) else panic("there's at least one feature")
  catalog.features[worst]
}

// Says why there's no sound design. The session rules are at fault if there's one without them.
// Otherwise, unless a feature's values are out of all proportion, the same goes for the guesses.
fn explain_failure(catalog: Catalog, face_axes: Axes, guesses: [F64], request: Request) -> Refusal {
  no_rules = Request { ..request, rules: SessionRules {} }
  if not request.rules.is_empty() and solve(catalog, face_axes, guesses, no_rules) is not none {
    return :search_failed
  }

  for at, feature in catalog.features {
    difference = catalog.small_difference(at) else panic("a feature that has an axis varies")
    if face_axes.scales[at] > most_scale_ratio * difference { return :lost_to_rounding(feature) }
  }

  zeros = List.filled(catalog.features.size, 0.0)
  no_guesses = Problem.of(catalog, face_axes, zeros, request)
    else panic("with guesses of 0, every pair counts")
  draft = no_guesses.find_design(opener: none) else return :search_failed
  feature = badly_rounded(no_guesses, draft.design()) else return :guesses_too_large
  :lost_to_rounding(feature)
}

// Fails if it's plain without a search that no design can open each session with the easiest pair.
fn choose_opener(catalog: Catalog, guesses: [F64], request: Request) -> Pair {
  pair = opening.easiest_pair(catalog, guesses) else fail Refusal.no_easy_start(:all_look_alike)
  limits = catalog.limits(request.default_limit, request.budget)
  for face in [pair.left, pair.right] {
    if limits[face] < request.session_count {
      fail Refusal.no_easy_start(:over_limit(face, limits[face]))
    }
  }

  // The openers measure only one mix of the features, however many of them there are.
  if request.budget - request.session_count < catalog.features.size - 1 {
    fail Refusal.no_easy_start(:too_few_others)
  }

  pair
}

// Makes the lists, checks what the search isn't proved to keep, and works out the figures.
fn finish(problem: Problem, draft: Draft, opener: Pair?) -> Plan {
  Problem { catalog, request, model, .. } = problem
  var rng = random.new(request.seed)
  trials = sessions.arrange(draft, edit rng)
  if not request.rules.are_kept_by(trials) { panic("the search keeps the session rules") }
  if opener is some(pair) and not opening.opens_each_session(pair, trials, request.session_count) {
    panic("the search leaves the openers in place")
  }

  design = draft.design()
  Plan {
    trials,
    standard_errors: model.standard_errors(factored(model, design)),
    efficiency_bound: bound.efficiency_bound(model, design, request.rules, request.session_count),
    near_tangles: axes.near_tangles(catalog),
    opener,
  }
}

inline fn factored(model: Model, design: Design) -> Cholesky {
  model.information(design.trials).cholesky()
    else panic("the search only returns a design that measures every feature")
}
