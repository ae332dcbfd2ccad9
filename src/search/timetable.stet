// A schedule that's being worked on, which keeps count of its clashes with the session rules.
import random
import ../design { Design, Exchange, Pair, Side, same_budget_and_limits, traded }
import ../grid { Grid }
import ../schedule { Schedule }
import ../session_rules { SessionRules }

pub type Timetable {
  pub readonly design: Design,
  pub readonly grid: Grid,
  rules: SessionRules,
  is_backward: List<Bool>,         // Whether each session is worked on from its end.
  is_placed: List<Bool>,           // A trial that isn't placed clashes with nothing.
  shown: Map<(Size, Size), Size>,  // The placed trials, by session and face.
  met: Map<(Size, Pair), Size>,    // The placed trials, by session and pair.
}
  claim every method { same_budget_and_limits(@design, old @design) }

// No trial is placed yet.
pub fn Timetable.of(take schedule: Schedule, rules: SessionRules) -> Timetable {
  grid = schedule.grid()
  Timetable {
    design: take schedule.design,
    grid,
    rules,
    is_backward: List.filled(grid.session_count, false),
    is_placed: List.filled(grid.trial_count, false),
    shown: Map(),
    met: Map(),
  }
}

pub fn Timetable.schedule(self) -> Schedule {
  Schedule { design: @design, session_count: @grid.session_count }
}

// Chooses about half of the sessions to be worked on from their ends.
pub fn Timetable.work_from_both_ends(edit self, edit rng: random.Rng) {
  @is_backward = List.filled_by(@grid.session_count, _ => rng.chance(0.5))
}

// The trial to work on at this turn. The openers always come first. Since it only mirrors a
// session, it also gives a trial's turn.
pub fn Timetable.in_turn(self, turn: Size) -> Size {
  session = @grid.session_of(turn)
  if turn < @design.opener_count or not @is_backward[session] { return turn }
  first_row = if session < @design.opener_count { 1 } else { 0 }
  @grid.position(session, first_row + @grid.rows_after(turn))
}

// Some trials whose turns come after this one's: up to `most` of its own session, and then up to
// `most` of any.
pub fn Timetable.later_trials(self, at: Size, most: Size, edit rng: random.Rng) -> List<Size> {
  turn = @in_turn(at)
  var later = List<Size>()
  for_some_steps(@grid.rows_after(turn), most, edit rng, step => {
    later.push(@in_turn(@grid.moved(turn, step)))
  })

  for_some_steps(@grid.trial_count - 1 - turn, most, edit rng, step => {
    later.push(@in_turn(turn + step))
  })

  later
}

// Visits up to `most` of the numbers from 1 to `count`, going round from a random one.
fn for_some_steps(count: Size, most: Size, edit rng: random.Rng, visit: fn(Size)) {
  first = rng.below(count + 1)
  for done in 0..min(count, most) { visit(1 + (first + done) % count) }
}

// Any trial of the same session.
pub fn Timetable.random_mate(self, at: Size, edit rng: random.Rng) -> Size {
  session = @grid.session_of(at)
  @grid.position(session, rng.below(@grid.length_of(session)))
}

// Places a trial, and returns how many clashes that adds.
pub fn Timetable.place(edit self, at: Size) -> Int {
  require not @is_placed[at]

  (session, pair) = (@grid.session_of(at), @design.trials[at])
  var clashes = @close_showings(at)
  if @rules.unique_pairs and count_in(edit @met, (session, pair.unordered())) > 1 { clashes += 1 }
  if @rules.max_per_session is some(most) {
    for face in [pair.left, pair.right] {
      if count_in(edit @shown, (session, face)) > most { clashes += 1 }
    }
  }

  @is_placed[at] = true
  clashes
}

// Undoes `place`, and returns how many clashes that removes.
pub fn Timetable.lift(edit self, at: Size) -> Int {
  require @is_placed[at]

  (session, pair) = (@grid.session_of(at), @design.trials[at])
  var clashes = @close_showings(at)
  if @rules.unique_pairs and count_out(edit @met, (session, pair.unordered())) > 1 { clashes += 1 }
  if @rules.max_per_session is some(most) {
    for face in [pair.left, pair.right] {
      if count_out(edit @shown, (session, face)) > most { clashes += 1 }
    }
  }

  @is_placed[at] = false
  clashes
}

// Returns the new count.
fn count_in<K: Key + Plain>(edit counts: Map<K, Size>, key: K) -> Size {
  from key

  edit count = counts.get_or_insert(key, 0)
  count += 1
  count
}

// Returns the old count.
fn count_out<K: Key + Plain>(edit counts: Map<K, Size>, key: K) -> Size {
  from key

  count = counts.swap_remove(key) else panic("it was counted in")
  if count > 1 { counts[key] = count - 1 }
  count
}

// How often the placed trials that are too close to this one show one of its faces.
fn Timetable.close_showings(self, at: Size) -> Int {
  pair = @design.trials[at]
  var showings = 0
  for other in @grid.around(at, @rules.gap) {
    if other == at or not @is_placed[other] { continue }
    if @design.trials[other].has(pair.left) { showings += 1 }
    if @design.trials[other].has(pair.right) { showings += 1 }
  }

  showings
}

pub fn Timetable.has_clash(edit self, at: Size) -> Bool {
  _ = @lift(at)
  @place(at) > 0
}

// Which faces this trial could show in place of its own, as far as other placed trials go.
pub fn Timetable.open_faces(self, at: Size) -> List<Bool> {
  var is_open = List.filled(@design.limits.size, true)
  if @rules.max_per_session is some(most) {
    for face in 0..is_open.size {
      own = if @is_placed[at] and @design.trials[at].has(face) { 1 } else { 0 }
      is_open[face] = (@shown.get((@grid.session_of(at), face)) else 0) - own < most
    }
  }

  for other in @grid.around(at, @rules.gap) {
    if other == at or not @is_placed[other] { continue }
    is_open[@design.trials[other].left] = false
    is_open[@design.trials[other].right] = false
  }

  is_open
}

// Whether the rules keep this trial's session from having the pair once more.
pub fn Timetable.is_used_up(self, at: Size, pair: Pair) -> Bool {
  @rules.unique_pairs and @met.has((@grid.session_of(at), pair.unordered()))
}

// Whether a placed trial other than these two shows the face too close to the first of them.
fn Timetable.shows_nearby(self, face: Size, at: Size, other: Size) -> Bool {
  for near in @grid.around(at, @rules.gap) {
    if @design.trials[near].has(face) and @is_placed[near] and near != at and near != other {
      return true
    }
  }

  false
}

// Whether the design allows the trade, and its trials would have no clash. The first has to be
// placed.
pub fn Timetable.admits_trade(edit self, at: Size, other: Size, side: Side) -> Bool {
  trade = Exchange.trade(at, other, side)
  if not @design.allows(trade) { return false }

  // Most trades can be ruled out much faster than they can be made and undone.
  (first, _) = traded(@design.trials[at], @design.trials[other], side)
  if @is_used_up(at, first) or @shows_nearby(first.right, at, other) { return false }

  clashes = @exchange(trade)
  _ = @exchange(trade)
  clashes.after == 0
}

// Swaps a trial's sides, which no rule looks at.
pub fn Timetable.flip(edit self, at: Size) {
  @design.exchange(:replace(at, @design.trials[at].flipped()))
}

// Makes the exchange if the design allows it and it adds at most this many clashes.
pub fn Timetable.attempt(edit self, exchange: Exchange, tolerance: Int = 0) -> Bool {
  if not @design.allows(exchange) { return false }
  undo = match exchange {
    :replace(at, _) => Exchange.replace(at, @design.trials[at])
    :trade(_, _, _) | :swap(_, _) => exchange
  }

  clashes = @exchange(exchange)
  if clashes.after - clashes.before <= tolerance { return true }
  _ = @exchange(undo)
  false
}

// The clashes of the trials that an exchange changes.
type Clashes { before: Int = 0, after: Int = 0 }

fn Timetable.exchange(edit self, exchange: Exchange) -> Clashes {
  (at, other) = match exchange {
    :replace(at, _) => (at, at)
    :trade(at, other, _) | :swap(at, other) => (at, other)
  }

  (is_first_placed, is_second_placed) = (@is_placed[at], other != at and @is_placed[other])
  var clashes = Clashes {}
  if is_first_placed { clashes.before += @lift(at) }
  if is_second_placed { clashes.before += @lift(other) }
  @design.exchange(exchange)
  if is_first_placed { clashes.after += @place(at) }
  if is_second_placed { clashes.after += @place(other) }
  clashes
}
