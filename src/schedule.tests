import ./samples { all_pairs, sessions_of }

type Sessions = Int where 1 <= it <= 4

test "an even schedule shares every pair evenly, even when shuffled" (count: Sessions, seed: u8) {
  var rng = random.new(seed)
  design = Design.random([30, 30, 9, 9, 9], 30, edit rng)
  var schedule = Schedule.even(design, count)
  schedule.shuffle(edit rng)
  sessions = sessions_of(schedule)
  for pair in all_pairs(5) {
    repeats = sessions.map(pairs => pairs.count(each => each.unordered() == pair))
    expect repeats.all(a => repeats.all(b => a - b <= 1))
    expect repeats.sum() == design.trials.count(each => each.unordered() == pair)
  }
}
