// Gives each position in a list of trials a place in the sessions. The list is read as a table with
// a column for each session, row by row, so it begins with every session's first trial. These are
// the positions of 8 trials in 3 sessions:
//
//     session    0  1  2
//     row 0      0  1  2
//     row 1      3  4  5
//     row 2      6  7

pub data Grid { trial_count: Size, session_count: Size }

pub fn Grid.session_of(self, at: Size) -> Size { at % @session_count }

// How many of its session's trials come before this one.
pub fn Grid.row_of(self, at: Size) -> Size { at / @session_count }

// How many of its session's trials come after this one.
pub fn Grid.rows_after(self, at: Size) -> Size { (@trial_count - 1 - at) / @session_count }

pub fn Grid.position(self, session: Size, row: Size) -> Size { session + row * @session_count }

// The position this many trials later in the same session, or earlier if it's negative.
pub fn Grid.moved(self, at: Size, rows: Int) -> Size { at + rows * @session_count }

pub fn Grid.length_of(self, session: Size) -> Size {
  (@trial_count - session).ceil_div(@session_count)
}

// The positions in the same session that are at most this many rows away, including `at` itself.
pub fn Grid.around(self, at: Size, rows: Int) -> Stretch {
  Stretch {
    first: @moved(at, -min(rows, @row_of(at))),
    last: @moved(at, min(rows, @rows_after(at))),
    stride: @session_count,
  }
}

pub type Stretch { first: Int, last: Size, stride: Size }

pub Stretch is Iterator {
  fn next(edit self) -> Int? {
    if @first > @last { return none }
    at = @first
    @first += @stride
    at
  }
}
