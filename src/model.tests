import ./samples { Sample, all_pairs, catalog_of }

fn factored(model: Model, trials: [Pair]) -> Cholesky {
  model.information(trials).cholesky() else panic("these trials measure every feature")
}

test "a coin toss between faces 2 apart, 100 times, gives an error of 0.1" {
  model = Sample { rows: [[5.0], [7.0]], guesses: [0.0] }.model()
  errors = model.standard_errors(factored(model, List.filled(100, Pair { left: 0, right: 1 })))
  expect errors[0].is_near(0.1, 1e-12)
}

test "standard errors and worths match the textbook's formulas" (seed: u16) {
  sample = Sample.random(8, 1 + seed % 4, seed)
  model = sample.model()
  trials = all_pairs(8)[..20]
  information = factored(model, trials)

  expected = sample.standard_errors(trials)
  for at, error in model.standard_errors(information) {
    expect (error / expected[at]).is_near(1.0, 1e-8)
  }

  extra = Pair { left: 7, right: 2 }
  growth = sample.determinant(trials + [extra]) / sample.determinant(trials)
  expect (1.0 + model.worth(model.view(information), extra)).is_near(growth, 1e-8)
}

test "a change of unit changes only that feature's error" {
  unit = each(1e-200, 1e200)
  sample = Sample.random(6, 2, 1)
  model = Sample {
    rows: sample.rows.map(row => [row[0] * unit, row[1] + 1e6]),
    guesses: [sample.guesses[0] / unit, sample.guesses[1]],
  }.model()

  errors = model.standard_errors(factored(model, all_pairs(6)))
  expected = sample.standard_errors(all_pairs(6))
  expect (errors[0] * unit).is_near(expected[0], 1e-8) and errors[1].is_near(expected[1], 1e-8)
}

test "one pair can't measure two features" {
  model = Sample.random(4, 2, 1).model()
  expect model.information(List.filled(9, Pair { left: 0, right: 1 })).cholesky() is none
}

test "guesses that overflow give no model" {
  catalog = catalog_of([[1e200], [2e200]])
  expect Model.of(catalog, axes.find_axes(catalog), [1e200]) is none
}
