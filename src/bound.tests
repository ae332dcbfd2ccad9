import random
import ./design { most_trials }
import ./samples { Sample, SmallRules }
import ./search/search { Goal }

type Limit = Int where 1 <= it <= 5

fn searched(model: Model, limits: [Size], budget: Size) -> Design {
  search.best_design(model, Goal { budget, limits, seed: 1 }) else panic("a design exists")
}

test "never exceeds the true efficiency, of a good design or a poor one" (
  few: [Limit; 5],
  wanted: Limit,
  seed: u16,
) {
  limits = few.map(limit => Size(limit))
  budget = min(max(wanted, 2), Int(most_trials(limits)))
  sample = Sample.random(5, 1 + seed % min(budget, 3), seed)
  model = sample.model()
  best = sample.best_determinant(limits, budget)

  var rng = random.new(seed)
  for design in [searched(model, limits, budget), Design.random(limits, budget, edit rng)] {
    if model.information(design.trials).cholesky() is none { continue }
    efficiency = (sample.determinant(design.trials) / best).pow(1.0 / F64(model.feature_count))
    expect 0.0 < efficiency_bound(model, design) <= efficiency
  }
}

test "is close to the true efficiency of a poor design" {
  // A square's sides give a quarter of the determinant that its diagonals do.
  square = Sample { rows: [[0.0, 0.0], [1.0, 0.0], [0.0, 1.0], [1.0, 1.0]], guesses: [0.0, 0.0] }
  var design = searched(square.model(), [4, 4, 4, 4], 4)
  for at, (left, right) in [(0, 1), (2, 3), (0, 2), (1, 3)] {
    design.exchange(:replace(at, Pair { left, right }))
  }

  expect 0.499 < efficiency_bound(square.model(), design) <= 0.5
}

test "a study of a real size is shown to be near the best, however tight its limits" {
  model = Sample.random(40, 4, 7).model()
  limit = each(6, 9, 120)
  expect efficiency_bound(model, searched(model, List.filled(40, Size(limit)), 120)) > 0.98
}

test "with high limits, it's just under the true efficiency of a poor design" {
  // The best design shows the difference of 4 all 300 times that it can, and that of 1 for the
  // rest.
  sample = Sample { rows: [[0.0], [1.0], [4.0]], guesses: [0.0] }
  best = (300.0 * 16.0 + 700.0) / 4.0
  var rng = random.new(1)
  design = Design.random([1000, 1000, 300], 1000, edit rng)
  efficiency = sample.determinant(design.trials) / best
  expect 0.99 * efficiency < efficiency_bound(sample.model(), design) <= efficiency
}

test "in a study too large to try every design, it allows for a better one that's known" {
  sample = Sample.random(150, 3, 2)
  (model, limits) = (sample.model(), List.filled(150, Size(each(4, 200))))
  var rng = random.new(1)
  poor = Design.random(limits, 200, edit rng)
  ratio = sample.determinant(poor.trials) / sample.determinant(searched(model, limits, 200).trials)
  expect efficiency_bound(model, poor) <= ratio.pow(1.0 / 3.0)
}

// The designs that are judged needn't keep the rules, so this tests the ceiling from many sides.
test "never exceeds the true efficiency under session rules" (
  few: [Limit; 5],
  small: SmallRules,
  seed: u16,
) {
  (limits, rules) = (few.map(limit => Size(limit)), small.rules())
  choices: List<List<Size>> = [[2], [3], [4], [2, 1], [2, 2], [3, 2], [2, 1, 1]]
  lengths = choices[seed % 7]
  sample = Sample.random(5, 1 + seed % 2, seed)
  best = sample.best_fair_determinant(limits, lengths, rules)
  if best < 1e-9 { return }

  var rng = random.new(seed)
  (model, budget) = (sample.model(), lengths.sum())
  for design in [searched(model, limits, budget), Design.random(limits, budget, edit rng)] {
    if model.information(design.trials).cholesky() is none { continue }
    efficiency = (sample.determinant(design.trials) / best).pow(1.0 / F64(model.feature_count))
    expect 0.0 < efficiency_bound(model, design, rules, lengths.size) <= efficiency
  }
}

test "with unique pairs, it's just under the true efficiency of a poor design" {
  // Each of 100 sessions is best with the differences of 7, 6 and 4.
  sample = Sample { rows: [[0.0], [1.0], [3.0], [7.0]], guesses: [0.0] }
  best = 100.0 * (49.0 + 36.0 + 16.0) / 4.0
  var rng = random.new(1)
  design = Design.random(List.filled(4, 300), 300, edit rng)
  efficiency = sample.determinant(design.trials) / best
  bound = efficiency_bound(sample.model(), design, SessionRules { unique_pairs: true }, 100)
  expect 0.999 * efficiency < bound <= efficiency
}

// With a gap of 2, four trials can show only two faces twice. So the best are the differences of
// 21 twice, 14 and 4, and not 21 and 14 twice each.
test "it allows for a gap that lets only some faces reach their limit" {
  sample = Sample { rows: [[0.0], [1.0], [5.0], [9.0], [15.0], [21.0]], guesses: [0.0] }
  (limits, rules) = (List.filled(6, Size(4)), SessionRules { gap: 2 })
  best = sample.best_fair_determinant(limits, [4], rules)
  expect best.is_near((2.0 * 441.0 + 196.0 + 16.0) / 4.0, 1e-9)

  var rng = random.new(1)
  design = Design.random(limits, 4, edit rng)
  efficiency = sample.determinant(design.trials) / best
  expect 0.99 * efficiency < efficiency_bound(sample.model(), design, rules) <= efficiency
}

type Scarcity = Int where 1 <= it <= 30
type Power = Int where 7 <= it <= 14

// The first face has no feature, and each other face has one of its own. No determinant is above
// the product of its matrix's diagonal, and a feature's cell there grows only with its own face's
// trials. That gives a ceiling on the best design, which pairing each face with the first all but
// reaches.
test "is within 1% of the true efficiency, however few trials can measure some features" (
  scarce: [Scarcity; 3],
  power: Power,
  seed: u16,
) {
  var rng = random.new(seed)
  budget = Size((1 << power) + rng.below(100))
  limits = [budget, budget] + scarce[..=seed % 3].map(limit => Size(limit))
  feature_count = limits.size - 1
  sizes = List.filled_by(feature_count, _ => 0.1 + 9.0 * rng.float())
  sample = Sample {
    rows: List.filled_by(limits.size, face => {
      List.filled_by(feature_count, feature => if face == feature + 1 {
        sizes[feature]
      } else {
        0.0
      })
    }),
    guesses: List.filled(feature_count, 0.0),
  }

  var trials = List<Pair>(), ceiling = 1.0
  for face in 2..limits.size { trials.grow_by(limits[face], Pair { left: 0, right: face }) }
  trials.grow_to(budget, Pair { left: 0, right: 1 })
  for feature, size in sizes { ceiling *= F64(limits[feature + 1]) * size * size / 4.0 }

  design = Design.of(trials, limits, 0) else panic("it keeps the limits")
  at_least = (sample.determinant(trials) / ceiling).pow(1.0 / F64(feature_count))
  expect 0.99 * at_least < efficiency_bound(sample.model(), design) < 1.0
}

// Losing one trial of a scarce face costs a known amount, which the bound has to show.
test "where a few faces have a rare feature, it's high for a good design and true of a worse one" (
  scarce: [Scarcity; 3],
  seed: u16,
) {
  set_time_limit(120s)
  var sample = Sample.random(8, 3, seed)
  rare_count = 1 + seed % 3
  for face in 0..8 {
    sample.rows[face][2] = if face < rare_count { 1.0 } else { 0.0 }
  }

  limits = List.filled_by(8, face => Size(if face < rare_count { scarce[face] + 1 } else { 300 }))
  model = sample.model()
  good = searched(model, limits, 300)
  expect efficiency_bound(model, good) > 0.97

  var worse = copy good
  at = good.trials.find_where(pair => pair.has(0)) else return
  worse.exchange(:replace(at, Pair { left: 6, right: 7 }))
  ratio = sample.determinant(worse.trials) / sample.determinant(good.trials)
  expect efficiency_bound(model, worse) <= ratio.pow(1.0 / 3.0)
}
