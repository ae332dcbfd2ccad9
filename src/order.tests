import ./samples { all_pairs, is_fair_session }
import ./session_rules { SessionRules }

type Gap = Int where 0 <= it <= 3

fn shuffled(pairs: [Pair], has_opener: Bool, gap: Int, edit rng: random.Rng) -> List<Pair> {
  var trials = pairs.map(pair => Trial { session: 0, pair })
  shuffle_sessions(edit trials, has_opener, gap, edit rng)
  trials.map(trial => trial.pair)
}

fn random_session(face_count: Size, length: Size, gap: Gap, edit rng: random.Rng) -> List<Pair> {
  var pairs = List<Pair>()
  for _ in 0..length {
    fitting =
      all_pairs(face_count).filter(pair => is_fair_session(pairs + [pair], SessionRules { gap }))
    pairs.push(rng.choice(fitting) else panic("there are faces enough for the gap"))
  }

  pairs
}

test "each session keeps its own pairs, its gap and any opener" (
  gap: Gap,
  has_openers: Bool,
  seed: u16,
) {
  var rng = random.new(seed), trials = List<Trial>()
  before =
    List.filled_by(3, _ => random_session(2 * gap + 2 + seed % 3, 1 + rng.below(10), gap, edit rng))
  for session, pairs in before { trials.append(pairs.map(pair => Trial { session, pair })) }

  shuffle_sessions(edit trials, has_openers, gap, edit rng)
  after = trials.chunks_by(trial => trial.session).map(own => own.map(trial => trial.pair))
  expect after.size == 3
  for session, pairs in after {
    expect is_fair_session(pairs, SessionRules { gap })
    expect pairs.sorted_by(pair => (pair.left, pair.right))
      == before[session].sorted_by(pair => (pair.left, pair.right))
    expect not has_openers or pairs[0] == before[session][0]
  }
}

// Every order that begins with `start`, goes on with `rest` and keeps the gap.
fn fair_orders(start: [Pair], rest: [Pair], gap: Gap) -> List<List<Pair>> {
  if not is_fair_session(start, SessionRules { gap }) { return [] }
  if rest.is_empty() { return [copy start] }
  var orders = Set<List<Pair>>()
  for at, pair in rest {
    orders.extend(fair_orders(start + [pair], rest[..at] + rest[at + 1..], gap))
  }

  orders.keys()
}

test "in small sessions, every order that keeps the gap is about as likely as any other" {
  (faces, gap) = each(
    ([(0, 1), (0, 2), (1, 2), (0, 3)], 0),
    ([(0, 1), (2, 3), (0, 4), (1, 2), (3, 4)], 1),
    ([(0, 1), (2, 3), (4, 5), (0, 6), (1, 2)], 2),
    // No swap can change this cycle.
    ([(0, 1), (2, 3), (4, 5), (0, 1), (2, 3), (4, 5), (0, 1), (2, 3), (4, 5)], 2),
    ([(0, 1), (2, 3), (4, 5)], 9),
  )
  first = each(0, 1)
  pairs = faces.map(((left, right)) => Pair { left, right })
  orders = fair_orders(pairs[..first], pairs[first..], min(gap, 3))
  var rng = random.new(1), counts = Map<List<Pair>, Int>()
  for _ in 0..100 * orders.size { counts.increment(shuffled(pairs, first == 1, gap, edit rng)) }
  expect counts.size == orders.size
  for order in orders { expect 60 <= (counts.get(order) else 0) <= 140 }
}
