// Random exchanges, which end the clashes that placing left, or take a start somewhere new.
part of search

// Mending gives up after this many steps for each face that leave it no nearer the end. A clash may
// need one particular face, which it can only find by chance.
const idle_steps_per_face = 2_000

// How many steps of mending may add a clash, to get out of a corner, for each that finds the one
// face that's needed.
const setback_rate = 0.2

// How many random exchanges a scramble tries for each trial.
const scrambles_per_trial = 20

// Makes random exchanges around the clashes, whatever information that costs, until there are none.
// Every clash has one of its trials among the suspects.
fn mend(edit timetable: Timetable, take suspects: Set<Size>, edit rng: random.Rng) -> Bool {
  claim same_budget_and_limits(timetable.design, old timetable.design)

  face_count = timetable.design.limits.size
  var waiting = suspects.keys(), fewest = suspects.size, idle_steps = 0
  while not waiting.is_empty() {
    if idle_steps >= idle_steps_per_face * face_count { return false }
    pick = rng.below(waiting.size)
    suspect = waiting[pick]
    if not timetable.has_clash(suspect) {
      _ = suspects.swap_remove(waiting.swap_remove(pick))
      if waiting.size < fewest { (fewest, idle_steps) = (waiting.size, 0) }
      continue
    }

    idle_steps += 1
    at = if rng.chance(0.5) { suspect } else { timetable.random_mate(suspect, edit rng) }
    other = if rng.chance(0.5) {
      timetable.random_mate(at, edit rng)
    } else {
      rng.below(timetable.design.trials.size)
    }

    if rng.chance(0.5) { timetable.flip(at) }
    tolerance = if rng.chance(setback_rate / F64(face_count)) { 1 } else { 0 }
    if timetable.attempt(random_exchange(timetable.design, at, other, edit rng), tolerance) {
      for changed in [at, other] {
        if suspects.add(changed) { waiting.push(changed) }
      }
    }
  }

  true
}

// Wanders off within the rules, since placing the trials steers even a random start to a few
// designs.
fn scramble(edit timetable: Timetable, edit rng: random.Rng) {
  claim same_budget_and_limits(timetable.design, old timetable.design)

  trial_count = timetable.design.trials.size
  for step in 0..scrambles_per_trial * trial_count {
    exchange =
      random_exchange(timetable.design, step % trial_count, rng.below(trial_count), edit rng)
    _ = timetable.attempt(exchange)
  }
}

fn random_exchange(design: Design, at: Size, other: Size, edit rng: random.Rng) -> Exchange {
  (left, right) = (rng.below(design.limits.size), rng.below(design.limits.size))
  match rng.below(5) {
    0 => :swap(at, other)
    1 => :trade(at, other, :left)
    2 => :trade(at, other, :right)
    3 => :replace(at, Pair { left, right })
    else => :replace(at, Pair { ..design.trials[at], right })
  }
}
