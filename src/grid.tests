const three_sessions = Grid { trial_count: 8, session_count: 3 }

test "each position has its own place, and the longer sessions come first" {
  sessions: List<List<Size>> = [[0, 3, 6], [1, 4, 7], [2, 5]]
  for session, positions in sessions {
    expect three_sessions.length_of(session) == positions.size
    for row, at in positions {
      expect three_sessions.position(session, row) == at
      expect three_sessions.session_of(at) == session and three_sessions.row_of(at) == row
      expect three_sessions.rows_after(at) == positions.size - 1 - row
      expect three_sessions.moved(at, -row) == positions[0]
    }
  }
}

test "the positions around a trial stop at its session's ends" {
  expect three_sessions.around(4, 0).list() == [4]
  expect three_sessions.around(4, 1).list() == [1, 4, 7]
  expect three_sessions.around(0, 1).list() == [0, 3]
  expect three_sessions.around(5, Int.max_value()).list() == [2, 5]
}
