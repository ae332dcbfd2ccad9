import ./samples { all_pairs }

type Budget = Int where 0 <= it <= 40
type Sessions = Int where 1 <= it <= 7

fn is_even_split(counts: [Int]) -> Bool { counts.all(a => counts.all(b => a - b <= 1)) }

test "the sessions share every pair evenly, and lose none" (
  budget: Budget,
  count: Sessions,
  seed: u8,
) {
  var rng = random.new(seed)
  design = Design.random([30, 30, 9, 9, 9], budget, edit rng)
  trials = arrange(:unscheduled(design, count), edit rng)

  expect trials.map(trial => trial.session).is_sorted()
  expect is_even_split(List.filled_by(count, at => trials.count(trial => trial.session == at)))
  for pair in all_pairs(5) {
    repeats = List.filled_by(count, at => {
      trials.count(trial => trial.session == at and trial.pair.unordered() == pair)
    })

    expect is_even_split(repeats)
    expect repeats.sum() == design.trials.count(each => each.unordered() == pair)
  }
}

test "no face is ever more than one showing ahead on a side" (
  budget: Budget,
  count: Sessions,
  seed: u8,
) {
  var rng = random.new(seed), leads = [0; 7]
  design = Design.random([30, 30, 9, 9, 9, 4, 1], budget, edit rng)
  for trial in arrange(:unscheduled(design, count), edit rng) {
    leads[trial.pair.left] += 1
    leads[trial.pair.right] -= 1
    expect leads.all(lead => lead.abs() <= 1)
  }
}

test "a pair's repeats aren't left together" {
  var rng = random.new(1)
  trials = arrange(:unscheduled(Design.random(List.filled(20, 10), 100, edit rng), 1), edit rng)
  repeats = List.filled_by(99, at => trials[at].pair.unordered() == trials[at + 1].pair.unordered())
  expect repeats.count(is_repeat => is_repeat) < 20  // It would be 90 without the shuffle.
}

test "each session begins with its opener, and the sessions still share every pair evenly" (
  others: Budget,
  count: Sessions,
  seed: u8,
) {
  var rng = random.new(seed)
  opener = Pair { left: 0, right: 3 }
  design = Design.opened_by(
    List.filled(count, opener),
    [40, 30, 9, 16, 9],
    count + others,
    edit rng,
  ) else panic("there's room")
  sessions = arrange(:unscheduled(design, count), edit rng)
    .chunks_by(trial => trial.session)
    .map(trials => trials.map(trial => trial.pair.unordered()))

  expect sessions.size == count and sessions.all(pairs => pairs[0] == opener)
  for pair in all_pairs(5) {
    expect is_even_split(sessions.map(pairs => pairs.count(each => each == pair)))
  }
}
