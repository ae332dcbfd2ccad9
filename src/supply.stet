// The showings that a design could have at most, for the bound on its efficiency.
import ./design { Design }
import ./matrix { dot }
import ./session_rules { SessionRules }

pub type Supply {
  limits: List<F64>,
  usual: List<F64>,  // What each face can have without taking from the spare showings.
  spare: F64?,       // It's none if there are enough for every face to reach its limit.
}

pub fn Supply.of(design: Design, rules: SessionRules, session_count: Size) -> Supply {
  (face_count, budget) = (design.limits.size, design.trials.size)
  limits = rules.tighten(design.limits, budget, session_count).map(limit => min(limit, budget))
  allowance = rules.allowance(face_count, budget, session_count)
  usual = limits.map(limit => min(limit, allowance.usual))
  Supply {
    limits: limits.map(limit => F64(limit)),
    usual: usual.map(count => F64(count)),
    spare: if limits.sum() - usual.sum() > allowance.spare { F64(allowance.spare) } else { none },
  }
}

// The most that any design's showings cost. The spare ones go to the dearest faces.
pub fn Supply.cost(self, prices: [F64]) -> F64 {
  var left = @spare else return dot(@limits, prices)
  var total = dot(@usual, prices)
  for face in List.filled_by(prices.size, each => Size(each)).sorted_by(each => -prices[each]) {
    taken = min(@limits[face] - @usual[face], left)
    total += taken * prices[face]
    left -= taken
  }

  total
}

// How many times over its limit a face is wanted, or 1 if it's within it.
pub fn Supply.overload(self, face: Size, demands: [F64]) -> F64 {
  max(demands[face] / @limits[face], 1.0)
}

// How many showings to allow each face, given how many are wanted at these prices. The spare ones
// all go at one price, the lowest at which they suffice.
pub fn Supply.ration(self, demands: [F64], prices: [F64], softness: F64) -> List<F64> {
  spare = @spare else return copy @limits
  most = @usual.sum() + spare
  var low = 0.0, high = (prices.max() else panic("there are faces")) + 16.0 * softness
  for _ in 0..30 {
    middle = (low + high) / 2.0
    if @wanted_at(middle, demands, prices, softness).sum() > most {
      low = middle
    } else {
      high = middle
    }
  }

  @wanted_at(high, demands, prices, softness)
}

fn Supply.wanted_at(self, price: F64, demands: [F64], prices: [F64], softness: F64) -> List<F64> {
  List.filled_by(demands.size, face => {
    wanted = (demands[face].ln() + (prices[face] - price) / softness).exp()
    wanted.clamp(@usual[face], @limits[face])
  })
}
