// The pair that --easy-start opens each session with, what it costs, and its refusals.
import server/scenarios { read_file, write_file }
import ../design { Pair }
import ../main { with_tool }
import ../samples { Sample, SmallRules, is_fair_session }
import ./helpers/outcome {
  Budget, Limit, expect_balanced_sides, expect_true_to_lists, options_for, outcome_of,
  saved_sessions,
}
import ./helpers/summary { Effect, Summary, printed_figure, printed_percent }
import ./helpers/tool { expect_summary, refused, run_with, saved_rows, with_example }

const four_faces = "face,wrinkles\na,0\nb,1\nc,3\nd,8\n"

type Roomy = Int where 3 <= it <= 5

fn oldest_and_youngest(sample: Sample) -> Pair {
  ages = sample.rows.map(row => List.filled_by(row.size, at => row[at] * sample.guesses[at]).sum())
  order = List.filled_by(ages.size, face => Size(face)).sorted_by(face => ages[face])
  Pair { left: order[order.size - 1], right: order[0] }
}

test "an easy start is named in the summary, and its figures show what it costs" with scenarios {
  (guess, trials, sessions, rule, different_pairs, faces_used, most_showings, percent, error) =
    each(
      ("1", 4, 2, "", 2, "4 of 4", 2, "52.5", "1.064"),
      ("0.5", 3, 3, "", 1, "2 of 4", 3, "64.4", "0.543"),
      ("1", 3, 1, "--unique-pairs", 3, "4 of 4", 2, "82.8", "1.086"),
      ("0.5", 4, 2, "--gap 1", 2, "4 of 4", 2, "70.0", "0.5107"),
    )
  expect_summary(
    four_faces,
    "feature,guess\nwrinkles,{guess}\n",
    "--trials {trials} --sessions {sessions} --easy-start {rule}",
    Summary {
      trials,
      sessions,
      opening_pair: `"d" and "a"`,
      different_pairs,
      faces_used,
      most_showings,
      percent,
      effects: [Effect("wrinkles", guess, error)],
    },
  )
}

test "a tie for the oldest or the youngest goes to the earlier face" with scenarios {
  expect_summary(
    "face,wrinkles\na,4\nb,12\nc,0\nd,6\ne,12\nf,0\n",
    "feature,guess\nwrinkles,1\n",
    "--trials 5 --sessions 2 --easy-start",
    Summary {
      trials: 5,
      sessions: 2,
      opening_pair: `"b" and "c"`,
      different_pairs: 2,
      faces_used: "4 of 6",
      most_showings: 3,
      percent: "60.0",
      effects: [Effect("wrinkles", guess: "1", error: "0.8903")],
    },
  )
}

test "with a negative guess, the face with the lowest value looks oldest" with scenarios {
  expect_summary(
    "face,smoothness\na,2\nb,9\nc,0\nd,5\n",
    "feature,guess\nsmoothness,-0.5\n",
    "--trials 7 --sessions 3 --easy-start",
    Summary {
      trials: 7,
      sessions: 3,
      opening_pair: `"c" and "b"`,
      different_pairs: 2,
      faces_used: "3 of 4",
      most_showings: 7,
      percent: "78.6",
      effects: [Effect("smoothness", guess: "-0.5", error: "0.3219")],
    },
  )
}

test "without an easy start, the summary names no pair" with scenarios {
  expect_summary(four_faces, "feature,guess\nwrinkles,1\n", "--trials 4 --sessions 2", Summary {
    trials: 4,
    sessions: 2,
    different_pairs: 1,
    faces_used: "2 of 4",
    most_showings: 4,
    effects: [Effect("wrinkles", guess: "1", error: "0.7715")],
  })
}

test "the pair that's named opens every saved session, within the rules and the limits" (
  small: SmallRules,
  few: [Roomy; 12],
  seed: u16,
) with scenarios {
  set_time_limit(120s)
  (rules, limits) = (small.rules(), few.map(limit => Size(limit)))
  sample = Sample.random(12, 2, seed)
  easy = oldest_and_youngest(sample)
  with_tool(() => {
    options = "--trials 11 --sessions 3 --seed {seed} --easy-start {options_for(rules)}"
    outcome = outcome_of(sample, limits, options)
    expect outcome.figure("Opening pair") == "\"f{easy.left}\" and \"f{easy.right}\""
    expect saved_sessions().all(pairs => pairs[0] == easy or pairs[0] == easy.flipped())

    expect_true_to_lists(outcome, sample, limits, 11)
    expect saved_sessions().map(pairs => pairs.size) == [4, 4, 3]
    expect saved_sessions().all(pairs => is_fair_session(pairs, rules))
    expect_balanced_sides(outcome.pairs, 12)
  })
}

test "an easy start's efficiency is measured against the best design without one" (
  few: [Limit; 5],
  budget: Budget,
  seed: u16,
) with scenarios {
  limits = few.map(limit => Size(limit))
  sample = Sample.random(5, 1 + seed % 2, seed)
  with_tool(() => {
    outcome =
      outcome_of(sample, limits, "--trials {budget} --sessions 2 --seed {seed} --easy-start")
    ratio = sample.determinant(outcome.pairs) / sample.best_determinant(limits, budget)
    expect outcome.efficiency() <= ratio.pow(1.0 / F64(sample.guesses.size))
  })
}

test "the example opens with f05 and f03, on either side, at 97% or better" with scenarios {
  set_time_limit(120s)
  with_example(() => {
    printed = run_with("--trials 120 --sessions 4 --easy-start").stdout
    expect printed_figure(printed, "Opening pair") == `"f05" and "f03"`
    expect printed_percent(printed) >= 97.0
    expect saved_rows().filter(row => row[1] == "1").map(row => row[2..].join(" ")).sorted()
      == ["f03 f05", "f03 f05", "f05 f03", "f05 f03"]
  })
}

test "the openers measure one mix of the features, and other trials have to measure the rest"
    with scenarios {
  (faces, guesses) = (
    "face,wrinkles,gray_hair\na,5,0\nb,4,4\nc,0,5\nd,1,1\n",
    "feature,guess\nwrinkles,0.25\ngray_hair,0.2\n",
  )
  expect_summary(faces, guesses, "--trials 4 --sessions 2 --easy-start", Summary {
    trials: 4,
    sessions: 2,
    opening_pair: `"b" and "d"`,
    different_pairs: 2,
    faces_used: "4 of 4",
    most_showings: 2,
    effects: [
      Effect("wrinkles", guess: "0.25", error: "0.3245"),
      Effect("gray_hair", guess: "0.2", error: "0.3245"),
    ],
  })

  with_tool(() => {
    write_file("faces", faces)
    write_file("guesses", guesses)
    expect run_with("--trials 2 --sessions 2 --easy-start") == refused(
      "--easy-start gives 2 of the 2 trials to one pair, so measuring 2 features takes at least 3 "
        + "trials."
    )
    expect read_file("lists") == "earlier lists"
    expect run_with("--trials 3 --sessions 2 --easy-start").exit_code == 0
  })
}

test "if an easy start is why there's no design, it's named, and the earlier lists stay"
    with scenarios {
  none_within_limits = "with --easy-start, the search found no design within the showing limits "
    + "that measures every feature. Try another --seed, higher limits or fewer sessions."
  (faces, guess, options, reason) = each(
    (
      "a,0,\nb,1,\nc,3,",
      0,
      "--trials 4",
      "--easy-start needs an oldest face and a youngest, but the guesses make every face look the "
        + "same age.",
    ),
    (
      "a,0,2\nb,1,\nc,3,",
      1,
      "--trials 4 --sessions 3",
      "--easy-start shows \"a\" in each of the 3 sessions, but its showing limit is 2.",
    ),
    (
      "youngest,0,2\nb,1,\nc,3,",
      1,
      "--trials 4 --sessions 3",
      "--easy-start shows \"youngest\" in each of the 3 sessions, but its showing limit is 2.",
    ),
    // The opener leaves b with no partner.
    ("a,0,1\nb,1,\nc,3,1", 1, "--trials 2", none_within_limits),
    // Every trial is an opener, and its answer is certain.
    ("a,0,\nb,1,\nc,999,", 1, "--trials 2 --sessions 2", none_within_limits),
    // After a and d, a gap of 1 leaves only b and c, and then a and d again.
    (
      "a,0,1\nb,1,\nc,3,\nd,8,",
      1,
      "--trials 3 --gap 1",
      "with --easy-start, the search found no design that keeps the session rules (--gap) and "
        + "measures every feature. Try another --seed, or looser rules or limits.",
    ),
  )
  with_tool(() => {
    write_file("faces", "face,wrinkles,max_showings\n{faces}\n")
    write_file("guesses", "feature,guess\nwrinkles,{guess}\n")
    expect run_with("{options} --easy-start") == refused(reason)
    expect read_file("lists") == "earlier lists"
    expect run_with(options).exit_code == 0
  })
}

// An easy start would be refused for a reason of its own in each of these.
test "a study that's refused without an easy start gets the same refusal with one" with scenarios {
  (faces, guess, options) = each(
    ("a,0,0\nb,1,2\nc,2,4", 0, "--trials 4"),
    ("a,0,0\nb,1,0\nc,0,2\nd,1,2", 0, "--trials 1"),
    ("a,0,0\nb,1,0\nc,0,2\nd,1,2", 0, "--trials 7 --max-showings 3"),
    ("a,0,0\nb,1,0\nc,0,2\nd,1,2", 0, "--trials 7 --unique-pairs"),
    ("a,0,0\nb,1,0\nc,0,2\nd,1,2", 0, "--trials 3 --gap 1 --unique-pairs"),
    ("a,0,0\nb,1,0\nc,0,2\nd,1,2", 9000, "--trials 2 --sessions 2"),
    ("a,0,0\nb,1,0\nc,0,2\nd,1e17,2", 1, "--trials 2 --sessions 2"),
  )
  with_tool(() => {
    write_file("faces", "face,しわ,gray\n{faces}\n")
    write_file("guesses", "feature,guess\nしわ,{guess}\ngray,0\n")
    without = run_with(options)
    expect without.exit_code == 1 and run_with("{options} --easy-start") == without
  })
}
