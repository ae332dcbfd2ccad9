import ./request { Count }
import ./samples { Sample, catalog_of }

fn request_for(budget: Count, default_limit: Count? = none) -> Request {
  Request { budget, session_count: 2, default_limit, seed: 1 }
}

const square: List<List<F64>> = [[0.0, 0.0], [1.0, 0.0], [0.0, 1.0], [1.0, 1.0]]

test "the budget has to cover the features, and fit the limits" {
  expect make_plan(catalog_of(square), [0.0, 0.0], request_for(1)) fails :too_few_trials
  expect make_plan(catalog_of(square), [0.0, 0.0], request_for(7, 3)) fails :too_many_trials(6)
  expect make_plan(catalog_of(square), [0.0, 0.0], request_for(6, 3)).trials.size == 6
}

test "a face with no limit still needs partners" {
  catalog = catalog_of(square, [2, 2, 2])
  expect make_plan(catalog, [0.0, 0.0], request_for(50)) fails :too_many_trials(6)
}

test "features that can't be told apart are refused before anything else" {
  catalog = catalog_of([[1.0, 2.0], [2.0, 4.0], [5.0, 10.0]])
  expect make_plan(catalog, [1.0, 1.0], request_for(each(1, 3, 99), 2)) fails :inseparable([
    ["a", "b"],
  ])
}

test "guesses that leave no answer in doubt are refused" {
  guess = each(1e3, 1e308)
  expect make_plan(
    catalog_of(square),
    [guess, 1.7 * guess],
    request_for(6),
  ) fails :guesses_too_large
}

test "large guesses are fine if some pairs are close calls" {
  catalog = catalog_of([[0.0], [100.0], [200.0], [201.0], [300.0], [400.0], [500.0]])
  plan = make_plan(catalog, [10.0], request_for(2))
  expect plan.trials.all(trial => trial.pair.has(2) and trial.pair.has(3))
}

// Unchecked, a stray 1e16 gave errors that were several times too small, and efficiencies of 200%.
test "a stray value or an offset gives true figures, or is refused if it's huge" {
  (power, is_stray) = (each(0..=17), each(true, false))
  large = 10.0.powi(power)
  values = [0.25, 1.5, 2.0, 3.75]
  sample = Sample {
    rows: if is_stray {
      [[-100.0 * large]] + values.map(x => [x])
    } else {
      values.map(x => [x + large])
    },
    guesses: [0.7],
  }

  plan = make_plan(catalog_of(sample.rows), sample.guesses, request_for(3, 2)) catch _ {
    expect power >= 8
    return
  }

  pairs = plan.trials.map(trial => trial.pair)
  expect (plan.standard_errors[0] / sample.standard_errors(pairs)[0]).is_near(1.0, 1e-6)
  best = sample.best_determinant(List.filled(sample.rows.size, 2), 3)
  expect plan.efficiency_bound <= sample.determinant(pairs) / best
}

test "a better pair that rounding would hide is a reason to refuse" {
  // The last two faces make much the best pair, but they're rounded to one position.
  catalog = catalog_of([[1e17], [0.0], [1.0]])
  expect make_plan(catalog, [1e-15], request_for(2)) fails :lost_to_rounding("a")
}

test "so are log odds that rounding would move" {
  catalog = catalog_of([[1e9], [1e9 + 1.0]])
  expect make_plan(catalog, [0.1], request_for(2)) succeeds
  expect make_plan(catalog, [400.1], request_for(2)) fails :lost_to_rounding("a")
}

test "huge errors are still reported if they're right, even beside two faces that are alike" {
  plan = make_plan(catalog_of([[0.0], [0.0], [1.0]]), [100.0], request_for(4))
  expect (plan.standard_errors[0] / (50.0.exp() / 2.0)).is_near(1.0, 1e-9)
}

type Limit = Int where 1 <= it <= 5

test "the errors are those of the lists, and the lists keep the rules" (
  limits: [Limit; 7],
  spare: Limit,
  seed: u16,
) {
  sample = Sample.random(7, 2, seed)
  catalog = catalog_of(sample.rows, limits.map(limit => Size(limit)))
  budget = max(limits.sum() / 2 + 1 - spare, 2)
  plan = make_plan(catalog, sample.guesses, request_for(budget))

  pairs = plan.trials.map(trial => trial.pair)
  expect pairs.size == budget and pairs.all(pair => pair.left != pair.right)
  for at, limit in limits { expect pairs.count(pair => pair.has(at)) <= limit }
  for at, error in sample.standard_errors(pairs) {
    expect (plan.standard_errors[at] / error).is_near(1.0, 1e-6)
  }
}

type Level = Int where 0 <= it <= 1
type Tight = Int where 1 <= it <= 2

// Faces that repeat each other and have few showings are the likeliest to strand the search.
test "the search never gives up on features that can be told apart" (
  faces: [([Level; 3], Tight); 7],
  seed: u8,
) {
  rows = faces.map(face => face.0.map(level => F64(level)))
  catalog = catalog_of(rows, faces.map(face => Size(face.1)))
  plan = make_plan(catalog, [0.5, 0.0, -1.0], Request {
    ..request_for(3),
    seed,
  }) catch :inseparable(_) {
    return
  }

  expect plan.trials.size == 3
}

test "guesses of any size give finite numbers or a refusal" (seed: u16, size: u8) {
  sample = Sample.random(6, 1 + seed % 3, seed)
  guesses = sample.guesses.map(guess => guess * 1.04.powi(size))
  plan = make_plan(catalog_of(sample.rows), guesses, request_for(5, 3)) catch :guesses_too_large {
    return
  }

  expect plan.standard_errors.all(error => error.is_finite() and error > 0.0)
  expect 0.0 <= plan.efficiency_bound < 1.0
}

// Three faces can measure only two features, and any answer about the fourth face is certain.
test "lists that can't measure every feature get no standard errors" {
  catalog =
    catalog_of([[1.85, 1.2, 3.55], [2.52, 2.29, 2.45], [1.52, 3.64, 0.98], [1.64, 9999.0, 2.83]])
  expect make_plan(catalog, [0.0, -1.87, 0.12], request_for(3)) fails :guesses_too_large
}

// Any answer about the last face is certain, so it's of no use, and should do no harm.
test "a missing-value code in one face leaves the best design for the others" {
  sample = Sample {
    rows: [[0.33, 0.14], [2.51, 0.72], [0.19, 2.88], [1.32, 2.24], [1.16, 3.51]]
      + [[each(99999.0, 999999.0, 9999999.0), 1.29]],
    guesses: [1.67, -1.54],
  }

  plan = make_plan(catalog_of(sample.rows), sample.guesses, request_for(4))
  found = sample.determinant(plan.trials.map(trial => trial.pair))
  expect (found / sample.best_determinant(List.filled(6, 4), 4)).is_near(1.0, 1e-6)
}

type Power = Int where 1 <= it <= 7

// One or two faces are moved far off in either feature. The rest still make a sound study.
test "faces that are far off never cost a sound study its design, or much of its worth" (
  power: Power,
  seed: u16,
) {
  var sample = Sample.random(7, 2, seed)
  for face in 0..=seed % 2 {
    sample.rows[(Int(seed) + face) % 7][seed / 2 % 2] += 10.0.powi(power)
  }

  plan = make_plan(catalog_of(sample.rows), sample.guesses, request_for(3, 2))
  pairs = plan.trials.map(trial => trial.pair)
  efficiency = (sample.determinant(pairs) / sample.best_determinant(List.filled(7, 2), 3)).sqrt()
  expect efficiency > 0.9 and plan.efficiency_bound <= efficiency
  for at, error in sample.standard_errors(pairs) {
    expect (plan.standard_errors[at] / error).is_near(1.0, 1e-5)
  }
}

test "a stray value that's too large to work with is blamed, and not the guesses" {
  (feature, stray) = (each(0..3), each(1e11, -1e16, 3.4e38, 1.7e308))
  var sample = Sample.random(8, 3, 1)
  sample.rows[4][feature] = stray
  catalog = catalog_of(sample.rows)
  _ = make_plan(catalog, [0.5, -1.0, 2.0], request_for(6)) catch refusal {
    expect refusal == :lost_to_rounding(catalog.features[feature])
    return
  }

  panic("it should be refused")
}

test "guesses of 0 aren't blamed when an offset and a near copy together spoil the figures" {
  catalog = catalog_of([[1e6, 0.0], [1e6 + 1.0, 1.00001], [1e6 + 2.0, 2.0]])
  expect make_plan(catalog, [0.0, 0.0], request_for(4)) fails :lost_to_rounding("a")
}

test "large guesses give the best design, though its errors are very unequal" {
  sample = Sample { rows: [[0.0, 0.0], [1.0, 0.0], [0.0, 1.0], [1.0, 1.0]], guesses: [0.0, 30.0] }
  plan = make_plan(catalog_of(sample.rows), sample.guesses, request_for(2))
  expect plan.standard_errors[0].is_near(2.0, 1e-6)
  expect (plan.standard_errors[1] / 15.0.exp()).is_near(1.0, 1e-6)
}
