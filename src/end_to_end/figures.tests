// The summary's counts, standard errors and efficiency.
import server/scenarios { CommandResult, write_file }
import ../main { with_tool }
import ../samples { Sample }
import ./helpers/outcome { Budget, Limit, expect_true_to_lists, outcome_of }
import ./helpers/summary { Effect, Summary, printed_figure, printed_percent }
import ./helpers/tool { example_faces, example_guesses, expect_summary, run_with, saved_rows }

// The diagonals, 8 times each, give the information matrix [[4, 0], [0, 16]]. This test spells the
// summary out, and the others get the same layout from `Summary.text`.
test "a square's diagonals are chosen, with the errors that they should have" with scenarios {
  with_tool(() => {
    expect run_with("--trials 16 --sessions 3") == CommandResult {
      stdout: """
        Trials                   16
        Sessions                 3
        Different pairs          2
        Faces used               4 of 4
        Most showings of a face  8
        D-efficiency             at least 99.9%

        Feature  Guess  Standard error
        しわ         0             0.5
        gray         0            0.25

        """,
    }

    rows = saved_rows()
    expect rows[0] == ["session", "trial", "left", "right"]
    expect rows[1..].map(row => "{row[0]}.{row[1]}").join(" ")
      == "1.1 1.2 1.3 1.4 1.5 1.6 2.1 2.2 2.3 2.4 2.5 3.1 3.2 3.3 3.4 3.5"
    for pair in ["ann di", "di ann", "bo cy", "cy bo"] {
      expect rows.count(row => row[2..].join(" ") == pair) == 4
    }
  })
}

test "the printed figures are true of the saved lists" (few: [Limit; 5], budget: Budget, seed: u16)
    with scenarios {
  limits = few.map(limit => Size(limit))
  sample = Sample.random(5, 1 + seed % 2, seed)
  with_tool(() => {
    outcome = outcome_of(sample, limits, "--trials {budget} --sessions 2 --seed {seed}")
    expect_true_to_lists(outcome, sample, limits, budget)
    ratio = sample.determinant(outcome.pairs) / sample.best_determinant(limits, budget)
    expect 0.0 < outcome.efficiency() <= ratio.pow(1.0 / F64(sample.guesses.size))
  })
}

test "the printed figures are true of long sessions, and of very different units" with scenarios {
  plain = Sample.random(6, 3, 1)
  sample = Sample {
    rows: plain.rows.map(row => [1e-4 * row[0], row[1] + 50.0, 3e5 * row[2]]),
    guesses: [plain.guesses[0] / 1e-4, plain.guesses[1], plain.guesses[2] / 3e5],
  }

  limits = List.filled(6, Size(500))
  with_tool(() => {
    outcome = outcome_of(sample, limits, "--trials 1201 --sessions 2")
    expect_true_to_lists(outcome, sample, limits, 1201)
  })
}

// The bound compares a design with the best one that may split trials. That gives each of a
// square's diagonals half of n trials. If n is odd, whole trials get the square root of 1 - 1/n² of
// that.
test "the printed efficiency is the bound that theory gives, rounded down" with scenarios {
  (budget, percent) = each((3, "94.2"), (5, "97.9"), (7, "98.9"))
  with_tool(() => {
    expect printed_figure(run_with("--trials {budget}").stdout, "D-efficiency")
      == "at least {percent}%"
  })
}

// In the small studies above, the search finds the best design, so no figure could be too high.
test "where another seed does better, the printed efficiency allows for it" with scenarios {
  sample = Sample.random(60, 7, 2)
  with_tool(() => {
    outcomes =
      [1, 2, 3].map(seed => outcome_of(sample, [], "--trials 8 --max-showings 1 --seed {seed}"))
    scores = outcomes.map(outcome => sample.determinant(outcome.pairs).pow(1.0 / 7.0))
    best = scores.max() else panic("there are three")
    expect scores.any(score => score < 0.998 * best)  // If not, find a harder study.
    for at, outcome in outcomes { expect outcome.efficiency() <= scores[at] / best }
  })
}

test "a perfect design is reported as one, though a feature's only face has a low limit"
    with scenarios {
  set_time_limit(120s)
  (budget, error) = each((120, " 0.2094"), (1200, "0.06521"), (6000, "0.02912"))
  expect_summary(
    "face,wrinkles,glasses,max_showings\na,0,0,\nb,1,0,\nc,0,1,4\n",
    "feature,guess\nwrinkles,1\nglasses,0\n",
    "--trials {budget}",
    Summary {
      trials: budget,
      different_pairs: 2,
      faces_used: "3 of 3",
      most_showings: budget,
      effects: [Effect("wrinkles", guess: "1", error), Effect("glasses", guess: "0", error: "1")],
    },
  )
}

test "the example is reported as 97% or better if only its two limited faces have glasses"
    with scenarios {
  set_time_limit(120s)
  var faces = ""
  for line in example_faces.utf8_lossy().lines() {
    glasses = match line.cut(',').0 {
      "face" => "glasses"
      "f03" | "f18" => "1"
      else => "0"
    }

    faces.add("{line},{glasses}\n")
  }

  with_tool(() => {
    write_file("faces", faces)
    write_file("guesses", example_guesses.utf8_lossy() + "glasses,0.3\n")
    expect printed_percent(run_with("--trials 1200 --sessions 4").stdout) >= 97.0
  })
}
