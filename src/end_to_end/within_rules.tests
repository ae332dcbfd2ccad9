// The session rules, which are --unique-pairs, --max-per-session and --gap.
import server/scenarios { CommandResult, read_file, write_file }
import ../main { with_tool }
import ../samples { Sample, SmallRules, is_fair_session }
import ./helpers/outcome {
  Limit, expect_balanced_sides, expect_true_to_lists, options_for, outcome_of, saved_sessions,
}
import ./helpers/summary { Effect, Summary, printed_percent }
import ./helpers/tool { expect_summary, refused, run_with, saved_rows, with_example }

fn none_found(options: Str) -> CommandResult {
  refused(
    "the search found no design that keeps the session rules ({options}) and measures every "
      + "feature. Try another --seed, looser rules or limits, or more sessions."
  )
}

test "the saved lists keep the session rules, the limits and balanced sides" (
  small: SmallRules,
  few: [Limit; 12],
  seed: u16,
) with scenarios {
  (rules, limits) = (small.rules(), few.map(limit => Size(limit)))
  sample = Sample.random(12, 2, seed)
  with_tool(() => {
    outcome =
      outcome_of(sample, limits, "--trials 11 --sessions 3 --seed {seed} {options_for(rules)}")
    expect_true_to_lists(outcome, sample, limits, 11)
    expect saved_sessions().map(pairs => pairs.size) == [4, 4, 3]
    expect saved_sessions().all(pairs => is_fair_session(pairs, rules))
    expect_balanced_sides(outcome.pairs, 12)
    expect outcome.figure("Opening pair") is none
  })
}

test "a gap of 0 is no rule" with scenarios {
  with_tool(() => {
    without = (run_with("--trials 30 --sessions 4"), saved_rows())
    expect (run_with("--trials 30 --sessions 4 --gap 0"), saved_rows()) == without
  })
}

test "within the rules, each session has its own order, and the seed decides it" with scenarios {
  set_time_limit(120s)
  rules = each("--unique-pairs", "--max-per-session 1", "--gap 2", "--gap 7")
  with_example(() => {
    runs = [5, 5, 6].map(seed => {
      expect run_with("--trials 36 --sessions 3 --seed {seed} {rules}").exit_code == 0
      saved_rows()[1..].map(row => row[2..].sorted())
    })

    expect runs[0] == runs[1] and runs[0] != runs[2]
    expect runs[0][..12] != runs[0][12..24] or runs[0][..12] != runs[0][24..]
  })
}

test "each of ten volunteers can see every pair of seven faces, with a gap of 2" with scenarios {
  set_time_limit(120s)
  expect_summary(
    "face,wrinkles\na,0\nb,1\nc,2\nd,3\ne,4\nf,5\ng,6\n",
    "feature,guess\nwrinkles,0.5\n",
    "--trials 210 --sessions 10 --unique-pairs --gap 2",
    Summary {
      trials: 210,
      sessions: 10,
      different_pairs: 21,
      faces_used: "7 of 7",
      most_showings: 60,
      effects: [Effect("wrinkles", guess: "0.5", error: "0.0692")],
    },
  )
}

test "the figures are those of the best design within the session rules" with scenarios {
  (four, six) = ("a,0,\nb,1,\nc,3,\nd,7,", "a,0,10\nb,1,\nc,2,\nd,4,\ne,7,\nf,11,10")
  (faces, trials, sessions, rule, different_pairs, faces_used, most_showings, error) = each(
    (four, 3, 1, "--unique-pairs", 3, "4 of 4", 3, "0.199"),
    (four, 4, 2, "--unique-pairs", 2, "3 of 4", 4, "0.1534"),
    (six, 5, 2, "--max-per-session 1", 3, "6 of 6", 2, "0.1122"),
    (four, 6, 2, "--gap 1", 2, "4 of 4", 4, "0.14"),
  )
  effects: List<Effect> = [Effect("wrinkles", guess: "0", error)]
  expect_summary(
    "face,wrinkles,max_showings\n{faces}\n",
    "feature,guess\nwrinkles,0\n",
    "--trials {trials} --sessions {sessions} {rule}",
    Summary { trials, sessions, different_pairs, faces_used, most_showings, effects },
  )
}

test "the figures are those of the best design with all three rules and a showing limit"
    with scenarios {
  expect_summary(
    "face,wrinkles,gray_hair\na,4,3\nb,3,2\nc,3,1\nd,0,3\ne,1,4\nf,3,4\n",
    "feature,guess\nwrinkles,0.5\ngray_hair,0.25\n",
    "--trials 6 --sessions 2 --unique-pairs --max-per-session 2 --gap 1 --max-showings 3",
    Summary {
      trials: 6,
      sessions: 2,
      different_pairs: 4,
      faces_used: "5 of 6",
      most_showings: 3,
      effects: [
        Effect("wrinkles", guess: "0.5", error: "0.4285"),
        Effect("gray_hair", guess: "0.25", error: "0.4267"),
      ],
    },
  )
}

test "the example is reported as 97% or better under typical session rules" with scenarios {
  set_time_limit(120s)
  options = each(
    "--trials 120 --sessions 4 --unique-pairs --max-per-session 4 --gap 2",
    "--trials 120 --sessions 4 --max-showings 12 --unique-pairs --gap 2",
    "--trials 48 --sessions 4 --max-per-session 1",
  )
  with_example(() => { expect printed_percent(run_with(options).stdout) >= 97.0 })
}

test "a session rule's number is a mistake in the input if it's too low or isn't whole"
    with scenarios {
  (options, message) = each(
    ("--max-per-session 0", "--max-per-session: should be a count of at least 1"),
    ("--max-per-session -1", "--max-per-session: should be a count of at least 1"),
    ("--gap -1", "--gap: should be a count of at least 0"),
    ("--gap 1.5", "--gap has to be an integer"),
  )
  with_tool(() => {
    expect run_with("--trials 4 {options}")
      == CommandResult { exit_code: 2, stderr: "facepairs: {message} (see --help)\n" }
  })
}

test "a session rule's number may be huge" with scenarios {
  most = Int.max_value()
  with_tool(() => {
    expect run_with("--trials 4 --sessions 2 --gap {most} --max-per-session {most}").exit_code == 0
  })
}

test "a session that's too long for a rule is refused, with the longest that it allows"
    with scenarios {
  (faces, options, reason) = each(
    (
      "face,wrinkles,max_showings\na,0,\nb,1,\nc,3,\nd,7,0\n",
      "--trials 7 --sessions 2 --unique-pairs",
      "4 trials, but with these 3 faces --unique-pairs allows at most 3.",
    ),
    (
      "face,wrinkles\na,0\nb,1\nc,2\nd,4\ne,7\n",
      "--trials 5 --sessions 2 --max-per-session 1",
      "3 trials, but with these 5 faces --max-per-session allows at most 2.",
    ),
    (
      "face,wrinkles\na,0\nb,1\nc,2\nd,4\ne,7\n",
      "--trials 3 --gap 2",
      "3 trials, but with these 5 faces --gap allows at most 2.",
    ),
  )
  with_tool(() => {
    write_file("faces", faces)
    write_file("guesses", "feature,guess\nwrinkles,0\n")
    expect run_with(options) == refused("the longest session has {reason}")
    expect read_file("lists") == "earlier lists"
  })
}

test "the refusals for the budget and for tangled features come before the rules'" with scenarios {
  with_tool(() => {
    expect run_with("--trials 7 --max-showings 3 --unique-pairs")
      == refused("the budget is 7 trials, but the showing limits allow at most 6.")
    write_file("faces", "face,しわ,gray\nann,0,0\nbo,1,2\ncy,2,4\n")
    expect run_with("--trials 7 --unique-pairs").stderr.contains("can't be told apart")
  })
}

test "rules that are too tight in other ways are named, and the earlier lists stay" with scenarios {
  with_tool(() => {
    expect run_with("--trials 3 --gap 1 --max-per-session 2 --unique-pairs")
      == none_found("--unique-pairs, --max-per-session, --gap")

    write_file("faces", "face,しわ,gray,max_showings\nann,0,0,1\nbo,1,0,1\ncy,0,2,\ndi,1,2,\n")
    expect run_with("--trials 4 --sessions 2 --gap 0 --max-per-session 1")
      == none_found("--max-per-session")
    expect read_file("lists") == "earlier lists"
  })
}

// Only the pairs among the first three faces are in any doubt, and it takes two of them to measure
// both features. Any two share a face.
test "the guesses are blamed only if they leave no design without the rules" with scenarios {
  with_tool(() => {
    write_file("faces", "face,しわ,gray\nann,0,0\nbo,1,0\ncy,0,1\ndi,9000,5000\n")
    write_file("guesses", "feature,guess\nしわ,1\ngray,1\n")
    expect run_with("--trials 2").exit_code == 0
    expect run_with("--trials 2 --max-per-session 1") == none_found("--max-per-session")

    write_file("guesses", "feature,guess\nしわ,9000\ngray,1\n")
    expect run_with("--trials 2 --max-per-session 1") == run_with("--trials 2")
    expect run_with("--trials 2").stderr.contains("the guesses make the answers so certain")
  })
}

test "a huge guess is blamed, and not a rule that's easy to keep" with scenarios {
  with_tool(() => {
    write_file("guesses", "feature,guess\nしわ,9000\ngray,0\n")
    expect run_with("--trials 4 --max-per-session 2") == refused(
      "the guesses make the answers so certain that some effect can't be measured. "
        + "Check that each is in log odds per unit of its feature."
    )
  })
}
