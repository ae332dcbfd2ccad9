// Why every budget up to `most_trials` can be filled, and no larger one can.
part of design

// How many showings these faces could have, given that none is shown twice in a trial.
spec fn usable(faces: [Size], limits: [Size], budget: Int) -> Int {
  faces.sum(face => min(limits.get(face) else 0, budget))
}

// If one limit is above the budget, only its excess is lost. If two are, they fill the budget.
proof fn enough_showings(limits: [Size], budget: Size) {
  require limits.size <= 1 << 48 and budget <= most_trials(limits)
  claim limits.sum(limit => min(limit, budget)) >= 2 * budget
}

// After the face with the lowest limit takes its share, the others can cover what's still needed.
proof fn rest_can_share(faces: [Size], limits: [Size], budget: Size, needed: Int) {
  require faces.size > 0 and every face in faces { face < limits.size }
  require every face in faces { min(limits[faces[0]], budget) <= min(limits[face], budget) }
  require 0 <= needed <= usable(faces, limits, budget)

  spec share = min(needed.ceil_div(faces.size), min(limits[faces[0]], budget))
  claim 0 <= share <= needed and needed - share <= usable(faces[1..], limits, budget)

  prove usable(faces[1..], limits, budget) >= (faces.size - 1) * share
}

// The showings in the trials up to and including `at` are among all of a face's showings.
proof fn two_more_fit(faces: [Size], budget: Size, at: Int, face: Size) {
  require faces.size == 2 * budget and 0 <= at < budget
  claim faces[..at + 1].count_of(face) + faces[budget..budget + at + 1].count_of(face)
    <= faces.count_of(face)
}

// A face is in each trial at most once, so the other faces have at least a showing for every trial.
pub proof fn no_design_is_longer(design: Design) {
  claim design.trials.size <= most_trials(design.limits)

  prove every face in 0..design.limits.size {
    design.shown.sum() - design.shown[face] <= design.limits.sum() - design.limits[face]
      and design.shown[face] <= design.trials.size
  }
}
