// A design is a list of trials that keeps to the showing limits. Only this module can change one,
// so the search is free to try anything. Its order means nothing after the openers, unless it's in
// a Schedule or a Timetable.
import random

part design_proofs

// The two faces of a trial, by their positions in the list of faces.
pub data Pair { left: Size, right: Size }

pub fn Pair.has(self, face: Int) -> Bool { @left == face or @right == face }

pub fn Pair.shares_face(self, other: Pair) -> Bool { @has(other.left) or @has(other.right) }

pub fn Pair.flipped(self) -> Pair { Pair { left: @right, right: @left } }

// The same for both ways of showing the two faces.
pub fn Pair.unordered(self) -> Pair {
  if @left <= @right { self } else { @flipped() }
}

pub spec fn showings(trials: [Pair], face: Int) -> Int {
  trials.count(pair => pair.left == face or pair.right == face)
}

pub type Design {
  pub readonly trials: List<Pair>,
  pub readonly limits: List<Size>,
  pub readonly opener_count: Size = 0,  // This many trials come first, and never change or move.
  shown: List<Int>,
}
  claim @opener_count <= @trials.size
  claim @shown.size == @limits.size and @shown.sum() == 2 * @trials.size
  claim every pair in @trials {
    pair.left != pair.right and pair.left < @limits.size and pair.right < @limits.size
  }
  claim every face in 0..@limits.size { @shown[face] == showings(@trials, face) }
  claim every face in 0..@limits.size { @shown[face] <= @limits[face] }

// It has just this many trials, and these are the limits that it keeps.
pub spec fn Design.fills(self, budget: Int, limits: [Size]) -> Bool {
  @trials.size == budget and @limits == limits
}

pub spec fn same_budget_and_limits(a: Design, b: Design) -> Bool {
  a.fills(b.trials.size, b.limits)
}

// The most trials that these limits allow. Each takes two showings, and at least one of those is of
// a face other than the one with the highest limit.
pub fn most_trials(limits: [Size]) -> i128 {
  total = limits.sum(limit => i128(limit))
  min(total / 2, total - (limits.max() else 0))
}

// Returns an arbitrary design, which shows the faces about equally often.
pub fn Design.random(limits: [Size], budget: Size, edit rng: random.Rng) -> Design {
  proved require budget <= most_trials(limits)
  claim result.fills(budget, limits)
  claim never panics

  // A face's showings are next to each other, and there are at most `budget` of them. So two that
  // are `budget` apart are of different faces.
  faces = spread_showings(limits, budget, edit rng)
  var design = Design { trials: [], limits, shown: List.filled(limits.size, 0) }
  for at in 0..budget {
    invariant design.limits == limits and design.trials.size == at
    invariant every face in 0..limits.size {
      design.shown[face] == faces[..at].count_of(face) + faces[budget..budget + at].count_of(face)
    }

    proof two_more_fit(faces, budget, at, faces[at])
    proof two_more_fit(faces, budget, at, faces[at + budget])
    design.add(Pair { left: faces[at], right: faces[at + budget] })
  }

  rng.shuffle(edit design.trials)
  design
}

// Returns an arbitrary design that begins with the openers, or none if the limits allow none.
pub fn Design.opened_by(
  openers: [Pair],
  limits: [Size],
  budget: Size,
  edit rng: random.Rng,
) -> Design? {
  require openers.size <= budget
  require every pair in openers {
    pair.left != pair.right and pair.left < limits.size and pair.right < limits.size
  }

  claim if result is some(design) { design.fills(budget, limits) }
  claim if openers.is_empty() and budget <= most_trials(limits) { result is not none }
  claim never panics

  var design = try Design.of(openers, limits, openers.size)
  spare = List.filled_by(limits.size, face => Size(limits[face] - design.shown[face]))
  if budget - openers.size > most_trials(spare) { return none }
  others = Design.random(spare, budget - openers.size, edit rng)
  for at, pair in others.trials {
    invariant every face in 0..limits.size {
      design.shown[face] + showings(others.trials[at..], face) <= limits[face]
    }

    design.add(pair)
  }

  design
}

// Returns the design with just these trials, or none if they go over a limit.
pub fn Design.of(trials: [Pair], limits: [Size], opener_count: Size) -> Design? {
  require opener_count <= trials.size
  require every pair in trials {
    pair.left != pair.right and pair.left < limits.size and pair.right < limits.size
  }

  claim if result is some(design) { design.trials == trials and design.limits == limits }
  claim if trials.is_empty() { result is not none }

  var design = Design { trials: [], limits, shown: List.filled(limits.size, 0) }
  for pair in trials {
    if not design.has_room(pair.left) or not design.has_room(pair.right) { return none }
    design.add(pair)
  }

  design.opener_count = opener_count
  design
}

// Lists a face for each of the budget's showings, with each face's showings together.
fn spread_showings(limits: [Size], budget: Size, edit rng: random.Rng) -> List<Size> {
  proved require budget <= most_trials(limits)
  claim result.size == 2 * budget
  claim every face in result { face < limits.size }
  claim every face in 0..limits.size { result.count_of(face) <= limits[face] }
  claim every at in 0..budget { result[at] != result[at + budget] }

  var order = List.filled_by(limits.size, face => Size(face))

  // The faces have enough showings between them, in whatever order they come.
  spec in_turn = order
  proof enough_showings(limits, budget)
  prove usable(in_turn, limits, budget) >= 2 * budget

  rng.shuffle(edit order)

  // The faces with low limits go first, so that the others can share what they leave.
  order.sort_by(face => min(limits[face], budget))
  var faces = List<Size>()
  prove order.all_distinct(face => face)
  prove every face in order { face < limits.size }
  prove usable(order, limits, budget) >= 2 * budget
  for done, face in order {
    // The faces that are left can cover the showings that are still needed.
    invariant 0 <= 2 * budget - faces.size <= usable(order[done..], limits, budget)
    invariant every each in faces { each < limits.size }
    invariant every later in done..order.size { not faces.has(order[later]) }
    invariant every each in 0..limits.size { faces.count_of(each) <= limits[each] }
    invariant every at in 0..faces.size - budget { faces[at] != faces[at + budget] }

    proof rest_can_share(order[done..], limits, budget, 2 * budget - faces.size)
    fair_share = (2 * budget - faces.size).ceil_div(order.size - done)
    faces.grow_by(min(fair_share, min(limits[face], budget)), face)
  }

  faces
}

pub fn Design.has_room(self, face: Size) -> Bool { @shown[face] < @limits[face] }

fn Design.add(edit self, pair: Pair) {
  proved require pair.left != pair.right and pair.left < @limits.size and pair.right < @limits.size
  proved require @has_room(pair.left) and @has_room(pair.right)
  claim @trials.size == old @trials.size + 1 and @limits == old @limits

  @trials.push(pair)
  @shown[pair.left] += 1
  @shown[pair.right] += 1
}

pub type Exchange =
  | replace(at: Size, pair: Pair)       // Show another pair in one trial.
  | trade(at: Size, other: Size, Side)  // Trade the right face of `at` for a face of `other`.
  | swap(at: Size, other: Size)         // Let two trials change places.

pub type Side = left | right

// What two trials become when the right face of the first is traded for a face of the second.
pub fn traded(first: Pair, second: Pair, side: Side) -> (Pair, Pair) {
  match side {
    :left => (Pair { ..first, right: second.left }, Pair { ..second, left: first.right })
    :right => (Pair { ..first, right: second.right }, Pair { ..second, right: first.right })
  }
}

pub fn Design.allows(self, exchange: Exchange) -> Bool {
  match exchange {
    :replace(at, pair) => at >= @opener_count
      and pair.left != pair.right
      and (@trials[at].has(pair.left) or @has_room(pair.left))
      and (@trials[at].has(pair.right) or @has_room(pair.right))
    :trade(at, other, side) => {
      (first, second) = traded(@trials[at], @trials[other], side)
      @are_two_free(at, other) and first.left != first.right and second.left != second.right
    }
    :swap(at, other) => @are_two_free(at, other)
  }
}

fn Design.are_two_free(self, at: Size, other: Size) -> Bool {
  at != other and min(at, other) >= @opener_count
}

// How many trials aren't openers.
pub fn Design.free_count(self) -> Size { @trials.size - @opener_count }

// The position of one of those, counting round and round.
pub fn Design.free_trial(self, nth: Size) -> Size { @opener_count + nth % @free_count() }

// Makes the exchange if it's allowed.
pub fn Design.exchange(edit self, exchange: Exchange) {
  claim same_budget_and_limits(self, old self)

  if not @allows(exchange) { return }
  match exchange {
    :replace(at, pair) => {
      @shown[@trials[at].left] -= 1
      @shown[@trials[at].right] -= 1
      @trials[at] = pair
      @shown[pair.left] += 1
      @shown[pair.right] += 1
    }
    :trade(at, other, side) => {
      (first, second) = traded(@trials[at], @trials[other], side)
      @trials[at] = first
      @trials[other] = second
    }
    :swap(at, other) => @trials.swap(at, other)
  }
}

pub fn Design.raise_limits(edit self, limits: [Size]) {
  proved require limits.size == @limits.size
  proved require every face, limit in @limits { limit <= limits[face] }
  claim @trials == old @trials and @limits == limits

  @limits = limits
}

// Puts each pair's repeats next to each other, after the openers.
pub fn Design.sort(edit self) {
  claim same_budget_and_limits(self, old self) and is_permutation(@trials, old @trials)

  @trials[@opener_count..].sort_by(pair => (pair.unordered().left, pair.unordered().right))
}
