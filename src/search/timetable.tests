import ../samples { SmallRules, all_pairs, is_fair_session, sessions_of }

type Sessions = Int where 1 <= it <= 4

fn shuffled_timetable(
  design: Design,
  rules: SessionRules,
  session_count: Size,
  edit rng: random.Rng,
) -> Timetable {
  var schedule = Schedule.even(design, session_count)
  schedule.shuffle(edit rng)
  Timetable.of(schedule, rules)
}

test "through any exchanges, there are clashes just when a rule is broken" (
  small: SmallRules,
  count: Sessions,
  seed: u16,
) {
  var rng = random.new(seed)
  design = Design.random(List.filled(7, 3), 7, edit rng)
  var timetable = shuffled_timetable(design, small.rules(), count, edit rng), clashes = 0
  for at in 0..7 { clashes += timetable.place(at) }
  for _ in 0..60 {
    (at, other) = (rng.below(7), rng.below(7))
    exchange = match rng.below(3) {
      0 => Exchange.replace(at, Pair { left: rng.below(7), right: rng.below(7) })
      1 => Exchange.trade(at, other, Side.all[rng.below(2)])
      else => Exchange.swap(at, other)
    }

    // An attempt either is the exchange, or changes nothing.
    var attempted = copy timetable
    before = copy timetable.design.trials
    change = timetable.exchange(exchange)
    added = change.after - change.before
    is_made = attempted.attempt(exchange)
    expect not is_made or added <= 0
    expect attempted.design.trials == if added <= 0 { timetable.design.trials } else { before }

    clashes += added
    is_fair = sessions_of(timetable.schedule()).all(pairs => is_fair_session(pairs, small.rules()))
    expect clashes >= 0 and (clashes == 0) == is_fair
    expect is_fair == [0, 1, 2, 3, 4, 5, 6].all(each => not timetable.has_clash(each))
  }
}

test "every trial gets one turn, and some sessions are worked on backward" (count: Sessions) {
  var rng = random.new(1), backward_count = 0
  openers = List.filled(each(0, 1) * count, Pair { left: 0, right: 1 })
  for budget in 12..40 {
    design =
      Design.opened_by(openers, List.filled(5, 40), budget, edit rng) else panic("there's room")
    var timetable = shuffled_timetable(design, SessionRules { gap: 1 }, count, edit rng)
    timetable.work_from_both_ends(edit rng)
    for session in 0..count {
      own = List
        .filled_by(budget, at => Size(at))[openers.size..]
        .filter(at => timetable.grid.session_of(at) == session)
      turns = own.map(turn => timetable.in_turn(turn))
      expect turns == own or turns == own.reversed()
      if turns != own { backward_count += 1 }
    }

    for opener in 0..openers.size { expect timetable.in_turn(opener) == opener }
  }

  expect 7 * count <= backward_count <= 21 * count
}
