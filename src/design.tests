type Few = Int where 0 <= it <= 6

// Counts the trials that fit by always pairing the two faces that have the most showings left.
fn count_greedily(limits: [Size]) -> Int {
  var left = limits.map(limit => Int(limit)), trials = 0
  loop {
    left.sort_by(count => -count)
    if left.size < 2 or left[1] == 0 { return trials }
    left[0] -= 1
    left[1] -= 1
    trials += 1
  }
}

test "the most trials are as many as can be paired off" (few: List<Few>) {
  limits = few.map(limit => Size(limit))
  expect most_trials(limits) == count_greedily(limits)
}

test "every budget that fits gets a design" (few: List<Few>, seed: u8) {
  limits = few.map(limit => Size(limit))
  var rng = random.new(seed)
  for budget in 0..=count_greedily(limits) {
    trials = Design.random(limits, budget, edit rng).trials
    expect trials.size == budget
    for face, limit in limits { expect trials.count(pair => pair.has(face)) <= limit }
  }
}

fn design_of(limits: [Size], pairs: [(Size, Size)]) -> Design {
  var design = Design { trials: [], limits, shown: List.filled(limits.size, 0) }
  for (left, right) in pairs { design.add(Pair { left, right }) }
  design
}

test "a replacement may reuse the showings that it frees, and no others" {
  var design = design_of([1, 1, 1, 1, 1], [(0, 1), (2, 3)])
  expect not design.allows(:replace(0, Pair { left: 0, right: 2 }))
  expect not design.allows(:replace(0, Pair { left: 4, right: 4 }))

  design.exchange(:replace(0, Pair { left: 4, right: 0 }))
  expect design.trials == [Pair { left: 4, right: 0 }, Pair { left: 2, right: 3 }]
  expect design.has_room(1) and not design.has_room(4)
}

test "a trade works when every face is at its limit, but can't pair a face with itself" {
  var design = design_of([2, 1, 1, 1, 1], [(0, 1), (2, 3), (0, 4)])
  expect not design.allows(:trade(0, 2, :left))

  design.exchange(:trade(0, 1, :left))
  expect design.trials[..2] == [Pair { left: 0, right: 2 }, Pair { left: 1, right: 3 }]
}

test "openers get a design just when the limits have room for them and the rest" (
  few: [Few; 5],
  opener_count: Few,
  others: Few,
  seed: u8,
) {
  limits = few.map(limit => Size(limit))
  openers = List.filled(opener_count, Pair { left: 1, right: 0 })
  fits = min(few[0], few[1]) >= opener_count
    and others <= count_greedily([limits[0] - opener_count, limits[1] - opener_count] + limits[2..])

  var rng = random.new(seed)
  found = Design.opened_by(openers, limits, opener_count + others, edit rng)
  expect (found is not none) == fits
  design = found else return
  expect design.trials.size == opener_count + others and design.trials[..opener_count] == openers
  for face, limit in limits { expect design.trials.count(pair => pair.has(face)) <= limit }
}

test "no exchange or sort changes or moves an opener" {
  var rng = random.new(1)
  opener = Pair { left: 5, right: 4 }
  var design = Design.opened_by([opener], List.filled(6, 9), 4, edit rng) else panic("there's room")
  other = each(1..4)
  design.exchange(
    each(
      Exchange.replace(0, Pair { left: 0, right: 1 }),
      Exchange.trade(0, other, :left),
      Exchange.trade(other, 0, :right),
      Exchange.swap(0, other),
      Exchange.swap(other, 0),
    )
  )
  design.sort()
  expect design.trials[0] == opener
}
