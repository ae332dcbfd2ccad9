import ./samples { SmallRules, all_pairs, is_fair_session }

type Sessions = Int where 1 <= it <= 4

fn Timetable.sessions(self) -> List<List<Pair>> {
  var sessions = List.filled(@grid.session_count, List<Pair>())
  for at, pair in @design.trials { sessions[@grid.session_of(at)].push(pair) }
  sessions
}

test "dealing shares every pair evenly among the sessions" (count: Sessions, seed: u8) {
  var rng = random.new(seed)
  design = Design.random([30, 30, 9, 9, 9], 30, edit rng)
  sessions = Timetable.deal(design, SessionRules {}, count, edit rng).sessions()
  for pair in all_pairs(5) {
    repeats = sessions.map(pairs => pairs.count(each => each.unordered() == pair))
    expect repeats.all(a => repeats.all(b => a - b <= 1))
    expect repeats.sum() == design.trials.count(each => each.unordered() == pair)
  }
}

test "through any exchanges, there are clashes just when a rule is broken" (
  small: SmallRules,
  count: Sessions,
  seed: u16,
) {
  var rng = random.new(seed)
  design = Design.random(List.filled(7, 3), 7, edit rng)
  var timetable = Timetable.deal(design, small.rules(), count, edit rng), clashes = 0
  for at in 0..7 { clashes += timetable.place(at) }
  for _ in 0..60 {
    (at, other) = (rng.below(7), rng.below(7))
    exchange = match rng.below(3) {
      0 => Exchange.replace(at, Pair { left: rng.below(7), right: rng.below(7) })
      1 => Exchange.trade(at, other, Side.all[rng.below(2)])
      else => Exchange.swap(at, other)
    }

    // An attempt either is the exchange, or changes nothing.
    var attempted = copy timetable
    before = copy timetable.design.trials
    change = timetable.exchange(exchange)
    added = change.after - change.before
    is_made = attempted.attempt(exchange)
    expect not is_made or added <= 0
    expect attempted.design.trials == if added <= 0 { timetable.design.trials } else { before }

    clashes += added
    is_fair = timetable.sessions().all(pairs => is_fair_session(pairs, small.rules()))
    expect clashes >= 0 and (clashes == 0) == is_fair
    expect is_fair == [0, 1, 2, 3, 4, 5, 6].all(each => not timetable.has_clash(each))
  }
}

test "every trial gets one turn, and some sessions are worked on backward" (count: Sessions) {
  var rng = random.new(1), backward_count = 0
  openers = List.filled(each(0, 1) * count, Pair { left: 0, right: 1 })
  for budget in 12..40 {
    design =
      Design.opened_by(openers, List.filled(5, 40), budget, edit rng) else panic("there's room")
    timetable = Timetable.deal(design, SessionRules { gap: 1 }, count, edit rng, is_two_way: true)
    for session in 0..count {
      own = List
        .filled_by(budget, at => Size(at))[openers.size..]
        .filter(at => at % count == session)
      turns = own.map(turn => timetable.in_turn(turn))
      expect turns == own or turns == own.reversed()
      if turns != own { backward_count += 1 }
    }

    for opener in 0..openers.size { expect timetable.in_turn(opener) == opener }
  }

  expect 7 * count <= backward_count <= 21 * count
}
