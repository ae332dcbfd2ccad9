import random
import ./samples { SmallRules, all_pairs, fair_sessions, is_fair_session }

fn trials_of(sessions: [List<Pair>]) -> List<Trial> {
  var trials = List<Trial>()
  for session, pairs in sessions {
    for pair in pairs { trials.push(Trial { session, pair }) }
  }

  trials
}

test "the check agrees with the rules as they're worded" (small: SmallRules, seed: u16) {
  var rng = random.new(seed)
  choices = all_pairs(7).flat_map(pair => [pair, pair.flipped()])
  for _ in 0..20 {
    sessions =
      List.filled_by(2, _ => List.filled_by(rng.below(5), _ => choices[rng.below(choices.size)]))
    expect small.rules().are_kept_by(trials_of(sessions))
      == sessions.all(pairs => is_fair_session(pairs, small.rules()))
  }
}

test "no rule reaches into the next session, and a pair is the same either way round" {
  pair = Pair { left: 0, right: 1 }
  rules = each(
    SessionRules { unique_pairs: true },
    SessionRules { max_per_session: 1 },
    SessionRules { gap: 1 },
    SessionRules { gap: Int.max_value() },
  )
  expect rules.are_kept_by(trials_of([[pair], [pair]]))
  expect not rules.are_kept_by(trials_of([[pair, pair.flipped()]]))
}

test "a rule alone is overrun just if no session keeps it, and the longest that does is given" {
  (face_count, length) = (each(2..=5), each(1..=4))
  rules = each(
    SessionRules { unique_pairs: true },
    SessionRules { max_per_session: 1 },
    SessionRules { max_per_session: 2 },
    SessionRules { max_per_session: Int.max_value() },
    SessionRules { gap: 0 },
    SessionRules { gap: 1 },
    SessionRules { gap: 2 },
    SessionRules { gap: Int.max_value() },
  )

  overrun = rules.overrun(face_count, length)
  expect (overrun is not none) == fair_sessions(face_count, length, rules).is_empty()
  if overrun is some(found) {
    expect rules.has(found.rule)
    expect not fair_sessions(face_count, Size(found.longest), rules).is_empty()
    expect fair_sessions(face_count, Size(found.longest + 1), rules).is_empty()
  }
}

test "the first rule that's overrun is named, though a later one allows less" {
  rules = SessionRules { unique_pairs: true, max_per_session: 2, gap: 2 }
  expect rules.overrun(5, 11) == Overrun { rule: :unique_pairs, longest: 10 }
  expect rules.overrun(5, 10) == Overrun { rule: :max_per_session, longest: 5 }
  expect rules.overrun(5, 5) == Overrun { rule: :gap, longest: 2 }
  expect rules.overrun(5, 2) is none
}

test "a tightened limit still allows every session that keeps the rules" (small: SmallRules) {
  most = [3, 2].map(length => {
    fair_sessions(5, length, small.rules()).map(pairs => pairs.count(pair => pair.has(0))).max()
  })

  if most is [some(longer), some(shorter)] {
    expect small.rules().tighten([8, 1, 8, 8, 8], 8, 3)[..2] == [2 * longer + shorter, 1]
  }
}

test "the allowance covers every session that keeps the rules" {
  (gap, length, most) = (each(1, 2), each(2..=4), each(1, 2))
  rules = SessionRules { gap, max_per_session: most }
  allowance = rules.allowance(6, length, 1)
  for pairs in fair_sessions(6, length, rules) {
    shown = List.filled_by(6, face => pairs.count(pair => pair.has(face)))
    expect shown.sum(times => max(times - allowance.usual, 0)) <= allowance.spare
  }
}
