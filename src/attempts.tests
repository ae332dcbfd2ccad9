import ./samples { catalog_of }

test "a session to repeat is sought within its share, and then as a run for one would seek it" {
  square: List<List<F64>> = [[0.0, 0.0], [1.0, 0.0], [0.0, 1.0], [1.0, 1.0]]
  request = Request { budget: 10, session_count: 2, default_limit: none, seed: 1 }
  expect limits_for_one_session(catalog_of(square, [1, 7]), Request { ..request, default_limit: 4 })
    == [[0, 3, 2, 2], [1, 5, 4, 4], [1, 5, 5, 5], [5, 5, 5, 5]]
  expect limits_for_one_session(catalog_of(square), request) == [[5, 5, 5, 5]]
}
