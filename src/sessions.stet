// Turns what the search found into the lists: it chooses the trials' running order, and which face
// goes on the left. None of that changes the information matrix.
import random
import ./design { Design, Pair, showings }
import ./order
import ./schedule { Schedule }

pub data Trial { session: Size, pair: Pair }  // Sessions count from 0.

// What a search hands over. With no session rule, any trial may go in any session. With rules, the
// search has chosen the sessions, and only their order may change, within the gap.
pub type Draft =
  | unscheduled(design: Design, session_count: Size)
  | scheduled(schedule: Schedule, gap: Int)

pub fn Draft.design(self) -> read Design {
  match self {
    :unscheduled(design, _) => design
    :scheduled(schedule, _) => schedule.design
  }
}

// Returns the trials in running order, one session after another. Any openers stay first.
pub fn arrange(draft: Draft, edit rng: random.Rng) -> List<Trial> {
  spec design = draft.design()
  claim result.size == design.trials.size
  claim every trial in result { trial.pair.left != trial.pair.right }
  claim every face in 0..design.limits.size {
    times_shown(result, face) == showings(design.trials, face)
  }

  claim has_same_pairs(result, design.trials)

  var trials = match draft {
    :unscheduled(pairs, session_count) => order_freely(pairs, session_count, edit rng)
    :scheduled(schedule, gap) => order_within_gap(schedule, gap, edit rng)
  }

  for at, is_flipped in balancing_flips(trials, edit rng) {
    // A flip changes neither who is shown nor who meets whom.
    invariant every face: Int { times_shown(trials, face) == showings(design.trials, face) }
    invariant has_same_pairs(trials, design.trials)

    if is_flipped {
      trials[at] = Trial { ..trials[at], pair: trials[at].pair.flipped() }
    }
  }

  trials
}

fn order_freely(design: Design, session_count: Size, edit rng: random.Rng) -> List<Trial> {
  var trials = deal(Schedule.even(design, session_count))
  shuffle_from(edit trials, design.opener_count, edit rng)
  trials.sort_by(trial => trial.session)
  trials
}

fn order_within_gap(schedule: Schedule, gap: Int, edit rng: random.Rng) -> List<Trial> {
  var trials = deal(schedule)
  trials.sort_by(trial => trial.session)
  order.shuffle_sessions(edit trials, schedule.design.opener_count > 0, gap, edit rng)
  trials
}

pub spec fn times_shown(trials: [Trial], face: Int) -> Int {
  trials.count(trial => trial.pair.left == face or trial.pair.right == face)
}

// Each two faces meet as often in both, whichever is on the left.
pub spec fn has_same_pairs(trials: [Trial], pairs: [Pair]) -> Bool {
  every wanted: Pair {
    trials.count(trial => is_either_way(trial.pair, wanted))
      == pairs.count(pair => is_either_way(pair, wanted))
  }
}

pub spec fn is_either_way(a: Pair, b: Pair) -> Bool {
  a == b or (a.left == b.right and a.right == b.left)
}

pub spec fn starts_session(trials: [Trial], at: Int) -> Bool {
  0 <= at < trials.size and (at == 0 or trials[at - 1].session != trials[at].session)
}

// Deals each of the schedule's pairs to its session.
fn deal(schedule: Schedule) -> List<Trial> {
  require schedule.session_count >= 1
  spec pairs = schedule.design.trials
  claim result.size == pairs.size
  claim every face: Int { times_shown(result, face) == showings(pairs, face) }
  claim has_same_pairs(result, pairs)

  var trials = List<Trial>()
  for at, pair in schedule.design.trials {
    trials.push(Trial { session: schedule.grid().session_of(at), pair })
  }

  trials
}

fn shuffle_from(edit trials: List<Trial>, first: Size, edit rng: random.Rng) {
  claim trials.size == old trials.size and is_permutation(trials, old trials)

  rng.shuffle(edit trials[first..])
}

// Another trial that shows one of the same faces, and whether it has that face on the same side.
type Link { trial: Size, is_same_side: Bool }

// Says which trials to flip so that each face's first and second showings are on opposite sides,
// and its third and fourth, and so on. Then a habit of choosing one side favors no face. A trial
// has at most one link for each of its faces, so the links form paths and rings that never
// conflict.
fn balancing_flips(trials: [Trial], edit rng: random.Rng) -> List<Bool> {
  links = link_showings(trials)
  var flips = List.filled(trials.size, false), is_decided = List.filled(trials.size, false)
  for start in 0..trials.size {
    var waiting: List<(Size, Bool)> = [(start, rng.chance(0.5))]
    while waiting.pop() is some((at, is_flipped)) {
      if is_decided[at] { continue }
      is_decided[at] = true
      flips[at] = is_flipped
      for link in links[at] { waiting.push((link.trial, is_flipped != link.is_same_side)) }
    }
  }

  flips
}

fn link_showings(trials: [Trial]) -> List<List<Link>> {
  var links = List.filled(trials.size, List<Link>()), unmatched = Map<Size, Size>()
  for at, trial in trials {
    for face in [trial.pair.left, trial.pair.right] {
      if unmatched.swap_remove(face) is some(earlier) {
        is_same_side = (trials[earlier].pair.left == face) == (trial.pair.left == face)
        links[at].push(Link { trial: earlier, is_same_side })
        links[earlier].push(Link { trial: at, is_same_side })
      } else {
        unmatched[face] = at
      }
    }
  }

  links
}
