type Few = Int where 0 <= it <= 6

// Counts the trials that fit by always pairing the two faces that have the most showings left.
fn count_greedily(limits: [Size]) -> Int {
  var left = limits.map(limit => Int(limit)), trials = 0
  loop {
    left.sort_by(count => -count)
    if left.size < 2 or left[1] == 0 { return trials }
    left[0] -= 1
    left[1] -= 1
    trials += 1
  }
}

test "the most trials are as many as can be paired off" (few: List<Few>) {
  limits = few.map(limit => Size(limit))
  expect most_trials(limits) == count_greedily(limits)
}

test "every budget that fits gets a design" (few: List<Few>, seed: u8) {
  limits = few.map(limit => Size(limit))
  var rng = random.new(seed)
  for budget in 0..=count_greedily(limits) {
    trials = Design.random(limits, budget, edit rng).trials
    expect trials.size == budget
    for face, limit in limits { expect trials.count(pair => pair.has(face)) <= limit }
  }
}

fn design_of(limits: [Size], pairs: [(Size, Size)]) -> Design {
  var design = Design { trials: [], limits, shown: List.filled(limits.size, 0) }
  for (left, right) in pairs { design.add(Pair { left, right }) }
  design
}

test "a replacement may reuse the showings that it frees, and no others" {
  var design = design_of([1, 1, 1, 1, 1], [(0, 1), (2, 3)])
  expect not design.allows(:replace(0, Pair { left: 0, right: 2 }))
  expect not design.allows(:replace(0, Pair { left: 4, right: 4 }))

  design.exchange(:replace(0, Pair { left: 4, right: 0 }))
  expect design.trials == [Pair { left: 4, right: 0 }, Pair { left: 2, right: 3 }]
  expect design.has_room(1) and not design.has_room(4)
}

test "a trade works when every face is at its limit, but can't pair a face with itself" {
  var design = design_of([2, 1, 1, 1, 1], [(0, 1), (2, 3), (0, 4)])
  expect not design.allows(:trade(0, 2, :left))

  design.exchange(:trade(0, 1, :left))
  expect design.trials[..2] == [Pair { left: 0, right: 2 }, Pair { left: 1, right: 3 }]
}
