// Puts each session's trials in a random order that keeps the gap. The search leaves them in one
// that's far from random, since it places the best pairs first and fits the rest around them.
//
// Each move here is as likely as the one that undoes it, so it favors no order. A tight gap blocks
// most moves, but a session that's read backward always keeps it. So a session with no opener is
// exactly as likely to come out one way round as the other.
import random
import ./design { Pair }
import ./sessions { Trial }

// Each round tries a swap for every trial, and this many reversals of a stretch of them.
const rounds = 40
const reversals_per_round = 8

// Takes trials in running order that keep the gap. Any openers stay first.
pub fn shuffle_sessions(
  edit trials: List<Trial>,
  has_openers: Bool,
  gap: Int,
  edit rng: random.Rng,
) {
  claim trials.size == old trials.size and is_permutation(trials, old trials)

  var start = 0
  for length in trials.chunks_by(trial => trial.session).map(session => session.size) {
    shuffle(edit trials[start..start + length], if has_openers { 1 } else { 0 }, gap, edit rng)
    start += length
  }
}

// Shuffles one session's trials, from `first` on.
fn shuffle(edit trials: [Trial], first: Size, gap: Int, edit rng: random.Rng) {
  claim is_permutation(trials, old trials)

  // If the gap spans the whole session, no face comes twice.
  if gap == 0 or gap >= trials.size - 1 {
    rng.shuffle(edit trials[first..])
    return
  }

  (count, last) = (trials.size - first, trials.size - 1)
  for _ in 0..rounds {
    for at in first..trials.size { try_swap(edit trials, at, first + rng.below(count), gap) }

    for _ in 0..reversals_per_round {
      (a, b) = (first + margin(count, gap, edit rng), last - margin(count, gap, edit rng))
      try_reversal(edit trials, min(a, b), max(a, b), gap)
    }

    try_recasting(edit trials, first, edit rng)
    if rng.chance(0.5) { try_reversal(edit trials, first, last, gap) }
  }
}

// How many trials a reversal leaves out at one end. It's often few, so that most of a session can
// turn round even if the opener's gap stops the whole from doing so.
fn margin(count: Size, gap: Int, edit rng: random.Rng) -> Size {
  rng.below(if rng.chance(0.5) { count } else { min(count, 2 * (gap + 1)) })
}

fn keeps_gap(trials: [Trial], at: Size, gap: Int) -> Bool {
  pair = trials[at].pair
  for near in max(at - gap, 0)..min(at + gap + 1, trials.size) {
    if near != at and trials[near].pair.shares_face(pair) { return false }
  }

  true
}

fn try_swap(edit trials: [Trial], at: Size, other: Size, gap: Int) {
  claim is_permutation(trials, old trials)

  trials.swap(at, other)
  if not keeps_gap(trials, at, gap) or not keeps_gap(trials, other, gap) { trials.swap(at, other) }
}

// Only the trials near the ends of the stretch get new neighbors.
fn try_reversal(edit trials: [Trial], low: Size, high: Size, gap: Int) {
  claim is_permutation(trials, old trials)

  trials[low..=high].reverse()
  for step in 0..min(gap, high - low + 1) {
    if not keeps_gap(trials, low + step, gap) or not keeps_gap(trials, high - step, gap) {
      trials[low..=high].reverse()
      return
    }
  }
}

// Lets the faces of two trials take each other's places all through the session, if that leaves it
// with the same pairs. It keeps any gap, so it can change an order in which no one trial can move,
// such as a cycle.
fn try_recasting(edit trials: [Trial], first: Size, edit rng: random.Rng) {
  claim is_permutation(trials, old trials)

  (a, b) = (random_pair(trials[first..], edit rng), random_pair(trials[first..], edit rng))
  moves = List
    .filled_by(trials.size, at => {
      pair = trials[at].pair
      recast = Pair { left: stand_in(pair.left, a, b), right: stand_in(pair.right, a, b) }
      Move { at, from: pair.unordered(), to: recast.unordered() }
    })
    .filter(move => move.from != move.to)

  givers = moves.sorted_by(move => (move.from.left, move.from.right))
  takers = moves.sorted_by(move => (move.to.left, move.to.right))
  if givers.map(move => move.from) != takers.map(move => move.to) { return }
  if moves.any(move => move.at < first) { return }

  // Recasting twice changes nothing, so each giver takes from its own taker.
  for nth, giver in givers {
    if giver.at < takers[nth].at { trials.swap(giver.at, takers[nth].at) }
  }
}

type Move { at: Size, from: Pair, to: Pair }

fn random_pair(trials: [Trial], edit rng: random.Rng) -> Pair {
  pair = trials[rng.below(trials.size)].pair
  if rng.chance(0.5) { pair } else { pair.flipped() }
}

// The two left faces change places, and so do the right ones if all four are different.
fn stand_in(face: Size, a: Pair, b: Pair) -> Size {
  if face == a.left { return b.left }
  if face == b.left { return a.left }
  if a.shares_face(b) { return face }
  if face == a.right { b.right } else if face == b.right { a.right } else { face }
}
