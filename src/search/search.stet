// Raises the determinant of the information matrix by exchanging pairs, from several random starts.
// The result depends only on the arguments, and not on the clock or the number of cores.
import parallel
import random
import ../design { Design, Exchange, Pair, Side, same_budget_and_limits, traded }
import ../grid { Grid }
import ../matrix { Symmetric }
import ../model { Model, View }
import ../schedule { Schedule }
import ../session_rules { SessionRules }
import ./timetable { Timetable }

part climb, gains, mending, placing, repeating, session_climb, session_search

// Each trial looks for a trade with at least this many others.
const least_traders = 200

// In a pass, each trial is tried with every face and with its traders. There are as many starts as
// can each make a pass within this many tries in all.
const effort_per_pass = 4_000_000
const most_starts = 64

// What a search is asked for.
pub data Goal {
  budget: Size,
  limits: List<Size>,  // How often each face may be shown, over all sessions.
  session_count: Size = 1,
  rules: SessionRules = SessionRules {},
  opener: Pair? = none,  // The pair that every session begins with.
  seed: Int,
}

// The trials that a design has to begin with.
fn Goal.openers(self) -> List<Pair> {
  if @opener is some(pair) { List.filled(@session_count, pair) } else { [] }
}

// Returns the best design found, or none if every one leaves some mix of features unmeasured. It
// begins with the openers, so there's also none if the limits have no room for them and the rest.
pub fn best_design(model: Model, goal: Goal) -> Design? {
  require goal.rules.is_empty()
  claim if result is some(best) { best.fills(goal.budget, goal.limits) }

  climbs = parallel.filled_by(goal.start_count(), start => {
    var rng = random.stream(goal.seed, start)
    design = try Design.opened_by(goal.openers(), goal.limits, goal.budget, edit rng)
    climb_from(design, model, edit rng)
  })

  best = try climbs.filter_map(climb => climb).max_by(climb => climb.standing.log_determinant)
  best.design
}

// Small studies have the worst local optima, and can afford the most starts.
fn Goal.start_count(self) -> Size {
  (effort_per_pass / (@limits.size + least_traders) / max(@budget, 1)).clamp(1, most_starts)
}
