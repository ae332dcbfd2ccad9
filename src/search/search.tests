import ../samples { Sample, SmallRules, is_fair_session, sessions_of }

fn trials_for(sample: Sample, limits: [Size], budget: Size) -> List<Pair> {
  goal = Goal { budget, limits, seed: 1 }
  (best_design(sample.model(), goal) else panic("a design exists")).trials
}

test "with one feature, it picks the difference that theory says is best" {
  // p (1 - p) d² is highest where the log odds are 2.399, and not at the largest difference.
  sample = Sample { rows: [[0.0], [0.5], [2.9], [4.0], [12.0]], guesses: [1.0] }
  trials = trials_for(sample, List.filled(5, 10), 10)
  expect trials.all(pair => pair.unordered() == Pair { left: 1, right: 2 })
}

test "finds the best of all designs in small studies" {
  seed = each(0..12)
  (limits, budget) = each(([4, 4, 4, 4, 4, 4], 4), ([2, 2, 2, 2, 1, 1], 5), ([3, 1, 2, 1, 2, 2], 4))
  sizes = limits.map(limit => Size(limit))
  sample = Sample.random(6, 2 + seed % 2, seed)
  found = sample.determinant(trials_for(sample, sizes, budget))
  expect (found / sample.best_determinant(sizes, budget)).is_near(1.0, 1e-6)
}

test "finds the best of all designs that begin with the openers, in small studies" {
  (seed, opener_count) = (each(0..12), each(1, 2))
  limits =
    each([5, 5, 5, 5, 5, 5], [2, 2, 2, 2, 1, 1], [3, 2, 2, 1, 2, 2]).map(limit => Size(limit))
  sample = Sample.random(6, 1 + seed % 3, seed)
  opener = Pair { left: 1, right: 0 }
  openers = List.filled(opener_count, opener)
  goal = Goal { budget: 5, limits, session_count: opener_count, opener, seed: 1 }
  design = best_design(sample.model(), goal) else panic("a design exists")
  expect design.trials[..opener_count] == openers
  best = sample.best_determinant(limits, 5, openers)
  expect (sample.determinant(design.trials) / best).is_near(1.0, 1e-6)
}

test "the determinant's ratio matches working it out again" (seed: u16, side: Side) {
  sample = Sample.random(12, 3, seed)
  model = sample.model()
  var rng = random.new(seed)
  var design = Design.random(List.filled(12, 3), 10, edit rng)
  standing = Standing.of(model, model.information(design.trials)) else panic("it isn't singular")
  exchange = each(Exchange.replace(0, Pair { left: 3, right: 4 }), Exchange.trade(0, 1, side))
  if not design.allows(exchange) { return }

  ratio = determinant_ratio(standing.view, model, changes(design, exchange))
  before = sample.determinant(design.trials)
  design.exchange(exchange)
  expect ratio.is_near(sample.determinant(design.trials) / before, 1e-6)
}

test "finds the few faces that differ, from a start that measures nothing" {
  var rows = List.filled(300, List.filled(3, 0.0))
  for feature in 0..3 { rows[100 * feature][feature] = 1.0 }
  sample = Sample { rows, guesses: [0.0, 0.0, 0.0] }
  expect sample.determinant(trials_for(sample, List.filled(300, 1), 3)) > 0.0
}

test "finds nothing if the limits leave a feature unmeasured" {
  // With one showing each, only the square's diagonals measure both features.
  square = Sample { rows: [[0.0, 0.0], [1.0, 0.0], [0.0, 1.0], [1.0, 1.0]], guesses: [0.0, 0.0] }
  expect best_design(square.model(), Goal { budget: 2, limits: [1, 1, 1, 1], seed: 1 }) is not none
  expect best_design(square.model(), Goal { budget: 2, limits: [2, 2, 0, 0], seed: 1 }) is none
}

// Also checks that the design keeps the rules, and that each session begins with any opener.
fn trials_within(
  sample: Sample,
  limits: [Size],
  budget: Size,
  rules: SessionRules,
  session_count: Size,
  opener: Pair? = none,
) -> List<Pair>? {
  goal = Goal { budget, limits, session_count, rules, opener, seed: 1 }
  schedule = try best_within_rules(sample.model(), goal)
  sessions = sessions_of(schedule)
  expect sessions.size == session_count
  expect sessions.all(pairs => is_fair_session(pairs, rules))
  if opener is some(pair) { expect sessions.all(pairs => pairs[0] == pair) }
  schedule.design.trials
}

test "finds a design for the longest sessions that each rule allows, with every showing taken" {
  set_time_limit(120s)
  (rules, length) = each(
    (SessionRules { unique_pairs: true }, 45),
    (SessionRules { max_per_session: 1 }, 5),
    (SessionRules { max_per_session: 3 }, 15),
    (SessionRules { gap: 4 }, 40),
    (SessionRules { gap: 9 }, 5),
    (SessionRules { unique_pairs: true, max_per_session: 4, gap: 2 }, 20),
  )
  limits = List.filled(10, Size(each(3 * length / 5, 3 * length)))
  opener: Pair? = each(none, some(Pair { left: 7, right: 2 }))
  expect trials_within(Sample.random(10, 2, 1), limits, 3 * length, rules, 3, opener) is not none
}

test "finds a design in which every volunteer sees each of many faces once, with none to spare" {
  set_time_limit(120s)
  rules = SessionRules { max_per_session: 1 }
  expect trials_within(Sample.random(200, 2, 1), List.filled(200, 30), 3000, rules, 30) is not none
}

// With four faces and a gap of 1, a session can only go back and forth between two pairs.
test "finds nothing if the rules clash with each other, or leave a feature unmeasured" {
  (rules, feature_count) =
    each((SessionRules { unique_pairs: true, gap: 1 }, 1), (SessionRules { gap: 1 }, 3))
  expect trials_within(Sample.random(4, feature_count, 1), [4, 4, 4, 4], 4, rules, 1) is none
}

test "finds a design for many faces, though a session's last trial can show only two of them" {
  set_time_limit(120s)
  (rules, length) = each((SessionRules { gap: 39 }, 100), (SessionRules { max_per_session: 1 }, 40))
  limits = List.filled(80, Size(10 * length))
  expect trials_within(Sample.random(80, 2, 1), limits, 10 * length, rules, 10) is not none
}

test "finds the best of all designs that keep the rules, in small studies" {
  seed = each(0..6)
  rules = each(
    SessionRules { unique_pairs: true },
    SessionRules { max_per_session: 1 },
    SessionRules { gap: 1 },
    SessionRules { unique_pairs: true, max_per_session: 2, gap: 1 },
  )
  limits: List<Size> = [5, 5, 3, 2, 2, 1]
  sample = Sample.random(6, 1 + seed % 3, seed)
  found = sample.determinant(trials_within(sample, limits, 5, rules, 2) else panic("one exists"))
  expect (found / sample.best_fair_determinant(limits, [3, 2], rules)).is_near(1.0, 1e-6)
}

// The first session pairs off all four faces, so no replacement can change it.
test "finds the best design where the rules leave little room to climb" {
  (sample, rules) = (Sample.random(4, 2, each(0..40)), SessionRules { max_per_session: 1 })
  limits = List.filled(4, Size(3))
  found = sample.determinant(trials_within(sample, limits, 3, rules, 2) else panic("one exists"))
  expect (found / sample.best_fair_determinant(limits, [2, 1], rules)).is_near(1.0, 1e-6)
}

type Limit = Int where 1 <= it <= 4

test "with an opener and any rules, it finds a design just when there's one, and a good one" (
  few: [Limit; 5],
  small: SmallRules,
  seed: u16,
) {
  set_time_limit(120s)
  (limits, rules) = (few.map(limit => Size(limit)), small.rules())
  choices: List<List<Size>> = [[2], [3], [4], [1, 1], [2, 1], [2, 2], [3, 2], [2, 1, 1]]
  (lengths, opener) = (choices[seed % 8], Pair { left: 3, right: 1 })
  sample = Sample.random(5, 1 + seed / 8 % 2, seed)
  best = sample.best_fair_determinant(limits, lengths, rules, opener)
  found = trials_within(sample, limits, lengths.sum(), rules, lengths.size, opener)
  expect (found is not none) == (best > 1e-12)
  if found is some(trials) {
    expect (sample.determinant(trials) / best).is_near(1.0, 1e-6)
  }
}

test "repeating finds a design just when one session fits its share, though some may be shorter" (
  few: [Limit; 5],
  small: SmallRules,
  has_opener: Bool,
  seed: u16,
) {
  set_time_limit(120s)
  (shares, rules) = (few.map(limit => Size(limit)), small.rules())
  (length, count) = (2 + seed % 2, 2 + seed / 2 % 3)
  budget = length * count - seed / 6 % count
  limits = shares.map(share => Size(share * count + seed % count))
  opener: Pair? = if has_opener { Pair { left: 3, right: 1 } } else { none }
  openers = if opener is some(pair) { List.filled(count, pair) } else { List<Pair>() }
  sample = Sample.random(5, 1 + seed % 2, seed)

  goal = Goal { budget, limits, session_count: count, rules, opener, seed }
  found = best_by_repeating(sample.model(), goal, shares)
  expect (found is not none)
    == (sample.best_fair_determinant(shares, [length], rules, opener) > 1e-12)
  schedule = found else return
  trials = schedule.design.trials
  expect trials.size == budget and trials[..openers.size] == openers
  sessions = sessions_of(schedule)
  expect sessions.size == count
  expect sessions.all(pairs => is_fair_session(pairs, rules))
}

test "a session isn't repeated if that would take a face over its limit" {
  // The best session shows the last face twice.
  model = Sample { rows: [[0.0], [1.0], [9.0]], guesses: [0.0] }.model()
  rules = SessionRules { unique_pairs: true }
  goal = Goal { budget: 6, limits: [6, 6, 6], session_count: 3, rules, seed: 1 }
  expect best_by_repeating(model, goal, [2, 2, 2]) is not none
  expect best_by_repeating(model, Goal { ..goal, limits: [6, 6, 5] }, [2, 2, 2]) is none
}
