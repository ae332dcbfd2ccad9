// A lower bound on a design's D-efficiency, which is the p-th root of its determinant over that of
// the best design within the same budget, limits and session rules, for p features. The rules count
// only through limits that they imply, on each face and on each pair.
//
// Take any positive definite matrix A, and let a pair's worth be measured against it. The geometric
// mean of eigenvalues is at most their arithmetic mean, so every design's matrix M has
//
//     det M <= det A * (the total worth of its trials / p)^p.
//
// Now charge any price of 0 or more for showing each face. No design's trials are worth more than
//
//     budget * (the highest worth of a pair, less its two prices) + the sum of limit * price.
//
// If no pair may have more than c trials, take any level in place of that highest profit, and add c
// times each pair's profit above the level. It's best to take the profit of the last pair that the
// budget reaches, when each gets c trials in turn.
//
// A gap may keep the faces from all reaching their limits at once. Then the sum of limit * price
// gives way to the most that any design's showings could cost.
//
// So every A and every list of prices gives a ceiling on the determinant. `Ceiling.of` works that
// out, and the rest of this module only looks for the A and the prices that make it low.
import ./design { Design, Pair }
import ./matrix { Cholesky, Symmetric }
import ./model { Model }
import ./session_rules { SessionRules }
import ./supply { Supply }

const rounds = 200
const sweeps_per_round = 4

// The temperature says how much less than the best pair another may be worth and still get a share
// of the trials. It's a fraction of an average trial's worth, and falls from round to round.
const first_temperature = 0.05
const last_temperature = 1e-4

// A pair that's this many temperatures behind the best would get too small a share to matter.
const reach = 16.0

// The report has one decimal place, so there's no use in going on after this.
const high_enough = 0.9991

// This is taken off the bound, to allow for rounding in the worst matrix that can be factored.
const rounding_allowance = 1e-5

pub fn efficiency_bound(
  model: Model,
  design: Design,
  rules: SessionRules = SessionRules {},
  session_count: Size = 1,
) -> F64 {
  require design.limits.all(limit => limit >= 1)

  budget = F64(design.trials.size)
  feature_count = F64(model.feature_count)
  supply = Supply.of(design, rules, session_count)
  pair_limit = if rules.unique_pairs { F64(session_count) } else { F64.infinity() }

  var reference = model.information(design.trials), prices = List.filled(model.face_count, 0.0)
  achieved =
    (reference.cholesky() else panic("the design measures every feature")).log_determinant()
  var bound = 0.0
  for round in 0..rounds {
    temperature =
      first_temperature * (last_temperature / first_temperature).pow(F64(round) / F64(rounds))
    softness = temperature * feature_count / budget
    factor = reference.cholesky() else break
    ceiling = Ceiling.of(model, factor, prices, supply, budget, pair_limit, reach * softness)
    bound = max(bound, ((achieved - ceiling.log_determinant) / feature_count).exp())
    if bound >= high_enough { break }

    // Share out the budget softly among the best pairs, and move toward that design.
    var shares = ceiling.contenders.map(each => Share {
      pair: each.pair,
      // A pair that's far ahead has a full share anyway, and mustn't overflow.
      wanted: min((each.profit - ceiling.level) / softness, 4.0 * reach).exp(),
      most: pair_limit,
    })

    for _ in 0..sweeps_per_round {
      adjust_prices(edit prices, edit shares, supply, budget, softness)
    }

    step = 2.0 * temperature  // A longer step would overshoot, as the shares grow more sensitive.
    reference.scale(1.0 - step)
    for share in shares {
      model.add_trials(edit reference, share.pair, step * share.trials())
    }
  }

  bound * (1.0 - rounding_allowance)
}

// A pair's profit is its worth less the prices of its two faces.
type Contender { pair: Pair, profit: F64 }

type Ceiling {
  log_determinant: F64,         // No design's is higher.
  level: F64,                   // The profit of the last pair that the budget reaches.
  contenders: List<Contender>,  // The pairs whose profit is above that, or within a margin of it.
}

fn Ceiling.of(
  model: Model,
  reference: Cholesky,
  prices: [F64],
  supply: Supply,
  budget: F64,
  pair_limit: F64,
  margin: F64,
) -> Ceiling {
  require prices.all(price => price >= 0.0)

  view = model.view(reference)
  per_pair = min(pair_limit, budget)
  pair_count = (budget / per_pair).ceil().to_int() else panic("a budget is small")
  var highest = Heap.of(List.filled(pair_count, -F64.infinity()), (a, b) => a < b)
  var level = -F64.infinity(), contenders = List<Contender>()
  for left in 0..model.face_count {
    for right in 0..left {
      pair = Pair { left, right }
      profit = model.worth(view, pair) - prices[left] - prices[right]
      if profit > level {
        highest.replace_first(profit, (a, b) => a < b)
        level = highest.peek() else panic("the budget reaches at least one pair")
      }

      if profit >= level - margin { contenders.push(Contender { pair, profit }) }
    }
  }

  contenders.retain(each => each.profit >= level - margin)
  surplus = per_pair * highest.unordered().sum(profit => profit - level)
  most_worth = budget * level + surplus + supply.cost(prices)
  feature_count = F64(model.feature_count)
  Ceiling {
    log_determinant: reference.log_determinant()
      + feature_count * (most_worth / feature_count).ln(),
    level,
    contenders,
  }
}

// How many trials a pair gets, in a design that may have fractions of trials.
type Share { pair: Pair, wanted: F64, most: F64 }

fn Share.trials(self) -> F64 { min(@wanted, @most) }

// Raises the price of each face that the shares show too often, and lowers the others'. The shares
// respond to the new prices, and are left adding up to the budget. This is Sinkhorn's method.
fn adjust_prices(
  edit prices: [F64],
  edit shares: [Share],
  supply: Supply,
  budget: F64,
  softness: F64,
) {
  scale_to(budget, edit shares)
  var demands = List.filled(prices.size, 0.0)
  for share in shares {
    demands[share.pair.left] += share.trials()
    demands[share.pair.right] += share.trials()
  }

  limits = supply.ration(demands, prices, softness)
  var responses = List<F64>()
  for face, demand in demands {
    // Each of a pair's two faces makes half of the correction.
    rise = max(softness * (0.5 * (demand / limits[face]).ln()).clamp(-2.0, 2.0), -prices[face])
    prices[face] += rise
    responses.push((-rise / softness).exp())
  }

  for edit share in shares {
    share.wanted *= responses[share.pair.left] * responses[share.pair.right]
  }

  scale_to(budget, edit shares)
}

// A share that's full can't grow, so the others make up for it, which may fill more of them.
fn scale_to(budget: F64, edit shares: [Share]) {
  var factor = budget / shares.sum(share => share.wanted), full_count = 0
  loop {
    var count = 0, left_over = budget, rest = 0.0
    for share in shares {
      if factor * share.wanted >= share.most {
        count += 1
        left_over -= share.most
      } else {
        rest += share.wanted
      }
    }

    if count <= full_count or left_over <= 0.0 or rest == 0.0 { break }
    (factor, full_count) = (left_over / rest, count)
  }

  for edit share in shares { share.wanted *= factor }
}
