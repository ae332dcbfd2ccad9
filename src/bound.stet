// A lower bound on a design's D-efficiency, which is the p-th root of its determinant over that of
// the best design within the same budget, limits and session rules, for p features. The rules count
// only through limits that they imply, on each face and on each pair.
//
// Take any positive definite matrix A, and let a pair's worth be measured against it. The geometric
// mean of eigenvalues is at most their arithmetic mean, so every design's matrix M has
//
//     det M <= det A * (the total worth of its trials / p)^p.
//
// Now charge any price of 0 or more for showing each face. No design's trials are worth more than
//
//     budget * (the highest worth of a pair, less its two prices) + the sum of limit * price.
//
// If no pair may have more than c trials, take any level in place of that highest profit, and add c
// times each pair's profit above the level. It's best to take the profit of the last pair that the
// budget reaches, when each gets c trials in turn.
//
// A gap may keep the faces from all reaching their limits at once. Then the sum of limit * price
// gives way to the most that any design's showings could cost.
//
// So every A and every list of prices gives a ceiling on the determinant. `Ceiling.of` works that
// out, and the rest of this module only looks for the A and the prices that make it low.
import ./design { Design, Pair }
import ./matrix { Cholesky, Symmetric }
import ./model { Model }
import ./session_rules { SessionRules }
import ./supply { Supply }

const rounds = 200
const sweeps_per_round = 4

// The temperature says how much less than the best pair another may be worth and still get a share
// of the trials. It's a fraction of the pair's own worth, and falls from round to round.
const first_temperature = 0.05
const last_temperature = 1e-4

// A pair that's this many temperatures behind the best would get too small a share to matter.
// The more a pair is worth, the smaller the share that matters, down to a part of one trial in a
// million.
const least_reach = 10.0
const most_reach = 24.0

// A pair that's this many temperatures ahead has a full share anyway, and mustn't overflow.
const most_lead = 64.0

// The report has one decimal place, so there's no use in going on after this.
const high_enough = 0.9991

// This is taken off the bound, to allow for rounding in the worst matrix that can be factored.
const rounding_allowance = 1e-5

pub fn efficiency_bound(
  model: Model,
  design: Design,
  rules: SessionRules = SessionRules {},
  session_count: Size = 1,
) -> F64 {
  require design.limits.all(limit => limit >= 1)

  budget = F64(design.trials.size)
  feature_count = F64(model.feature_count)
  supply = Supply.of(design, rules, session_count)
  pair_limit = if rules.unique_pairs { F64(session_count) } else { F64.infinity() }

  var reference = model.information(design.trials), prices = List.filled(model.face_count, 0.0)
  achieved =
    (reference.cholesky() else panic("the design measures every feature")).log_determinant()
  var bound = 0.0
  for round in 0..rounds {
    temperature =
      first_temperature * (last_temperature / first_temperature).pow(F64(round) / F64(rounds))
    softness = Softness { temperature, average_worth: feature_count / budget }
    factor = reference.cholesky() else break
    ceiling = Ceiling.of(model, factor, prices, supply, budget, pair_limit, softness)
    bound = max(bound, ((achieved - ceiling.log_determinant) / feature_count).exp())
    if bound >= high_enough { break }

    // Share out the budget softly among the best pairs, and move toward that design.
    var shares = ceiling.contenders.map(each => {
      own = softness.at(each.worth)
      wanted = min((each.profit - ceiling.level) / own, most_lead).exp()
      Share { pair: each.pair, wanted, most: pair_limit, softness: own }
    })

    for _ in 0..sweeps_per_round {
      adjust_prices(edit prices, edit shares, supply, budget, softness)
    }

    step = 2.0 * temperature  // A longer step would overshoot, as the shares grow more sensitive.
    reference.scale(1.0 - step)

    // Until its price has caught up, a scarce face could swamp the reference with its trials.
    demands = demands_of(shares, model.face_count)
    for share in shares {
      overload =
        max(supply.overload(share.pair.left, demands), supply.overload(share.pair.right, demands))
      model.add_trials(edit reference, share.pair, step * share.trials() / overload)
    }
  }

  bound * (1.0 - rounding_allowance)
}

type Softness { temperature: F64, average_worth: F64 }

// The change in profit that multiplies the share of a pair of this worth by e. Prices move in steps
// of about this much. If few trials can measure a feature, each is worth thousands of average ones,
// so its face's price has to take steps to match.
fn Softness.at(self, worth: F64) -> F64 { @temperature * max(worth, @average_worth) }

// How far behind a pair of this worth may be, and still get a share.
inline fn Softness.reach(self, worth: F64) -> F64 {
  min(least_reach + max(worth / @average_worth, 1.0), most_reach) * @at(worth)
}

// A pair's profit is its worth less the prices of its two faces.
type Contender { pair: Pair, worth: F64, profit: F64 }

type Ceiling {
  log_determinant: F64,         // No design's is higher.
  level: F64,                   // The profit of the last pair that the budget reaches.
  contenders: List<Contender>,  // The pairs whose profit is above that, or within reach of it.
}

fn Ceiling.of(
  model: Model,
  reference: Cholesky,
  prices: [F64],
  supply: Supply,
  budget: F64,
  pair_limit: F64,
  softness: Softness,
) -> Ceiling {
  require prices.all(price => price >= 0.0)

  view = model.view(reference)
  per_pair = min(pair_limit, budget)
  pair_count = (budget / per_pair).ceil().to_int() else panic("a budget is small")
  var highest = Heap.of(List.filled(pair_count, -F64.infinity()), (a, b) => a < b)
  var level = -F64.infinity(), contenders = List<Contender>()
  for left in 0..model.face_count {
    for right in 0..left {
      pair = Pair { left, right }
      worth = model.worth(view, pair)
      profit = worth - prices[left] - prices[right]
      if profit > level {
        highest.replace_first(profit, (a, b) => a < b)
        level = highest.peek() else panic("the budget reaches at least one pair")
      }

      if profit >= level - softness.reach(worth) {
        contenders.push(Contender { pair, worth, profit })
      }
    }
  }

  contenders.retain(each => each.profit >= level - softness.reach(each.worth))
  surplus = per_pair * highest.unordered().sum(profit => profit - level)
  most_worth = budget * level + surplus + supply.cost(prices)
  feature_count = F64(model.feature_count)
  Ceiling {
    log_determinant: reference.log_determinant()
      + feature_count * (most_worth / feature_count).ln(),
    level,
    contenders,
  }
}

// How many trials a pair gets, in a design that may have fractions of trials.
type Share { pair: Pair, wanted: F64, most: F64, softness: F64 }

fn Share.trials(self) -> F64 { min(@wanted, @most) }

// How often the shares show each face.
fn demands_of(shares: [Share], face_count: Size) -> List<F64> {
  var demands = List.filled(face_count, 0.0)
  for share in shares {
    demands[share.pair.left] += share.trials()
    demands[share.pair.right] += share.trials()
  }

  demands
}

// Raises the price of each face that the shares show too often, and lowers the others'. The shares
// respond to the new prices, and are left adding up to the budget. This is Sinkhorn's method.
fn adjust_prices(
  edit prices: [F64],
  edit shares: [Share],
  supply: Supply,
  budget: F64,
  softness: Softness,
) {
  scale_to(budget, edit shares)
  demands = demands_of(shares, prices.size)

  // How fast each face's demand falls as its price rises.
  var slopes = List.filled(prices.size, 0.0)
  for share in shares {
    slopes[share.pair.left] += share.trials() / share.softness
    slopes[share.pair.right] += share.trials() / share.softness
  }

  limits = supply.ration(demands, prices, softness.at(0.0))
  var rises = List<F64>()
  for face, demand in demands {
    stride = if slopes[face] > 0.0 { demand / slopes[face] } else { softness.at(prices[face]) }

    // Each of a pair's two faces makes half of the correction.
    rise = max(stride * (0.5 * (demand / limits[face]).ln()).clamp(-2.0, 2.0), -prices[face])
    prices[face] += rise
    rises.push(rise)
  }

  // A face's long stride mustn't make the share of one of its lesser pairs overflow.
  for edit share in shares {
    rise = rises[share.pair.left] + rises[share.pair.right]
    share.wanted *= (-rise / share.softness).clamp(-4.0, 4.0).exp()
  }

  scale_to(budget, edit shares)
}

// A share that's full can't grow, so the others make up for it, which may fill more of them.
fn scale_to(budget: F64, edit shares: [Share]) {
  var factor = budget / shares.sum(share => share.wanted), full_count = 0
  loop {
    var count = 0, left_over = budget, rest = 0.0
    for share in shares {
      if factor * share.wanted >= share.most {
        count += 1
        left_over -= share.most
      } else {
        rest += share.wanted
      }
    }

    if count <= full_count or left_over <= 0.0 or rest == 0.0 { break }
    (factor, full_count) = (left_over / rest, count)
  }

  for edit share in shares { share.wanted *= factor }
}
