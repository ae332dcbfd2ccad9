// A design whose order matters. Each trial's position gives its session and its place there, as
// src/grid.stet shows.
import random
import ./design { Design, same_budget_and_limits }
import ./grid { Grid }

pub data Schedule { design: Design, session_count: Size }

pub fn Schedule.grid(self) -> Grid {
  Grid { trial_count: @design.trials.size, session_count: @session_count }
}

// Shares each pair's repeats evenly among the sessions, by giving them positions in a row.
pub fn Schedule.even(take design: Design, session_count: Size) -> Schedule {
  design.sort()
  Schedule { design, session_count }
}

// Puts each session's trials in a random order after any opener, with no regard to session rules.
pub fn Schedule.shuffle(edit self, edit rng: random.Rng) {
  claim same_budget_and_limits(@design, old @design)

  grid = @grid()
  for at in @design.opener_count..grid.trial_count {
    earlier_count = grid.row_of(at - @design.opener_count)
    @design.exchange(:swap(at, grid.moved(at, -rng.below(earlier_count + 1))))
  }
}

// The same sessions, with any openers as ordinary trials that are free to move.
pub fn Schedule.with_openers_freed(self) -> Schedule {
  design = Design.of(@design.trials, @design.limits, 0) else panic("a design keeps its limits")
  Schedule { design, session_count: @session_count }
}
