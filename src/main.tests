// These tests run the real main on a simulated machine.
import server/scenarios {
  CommandResult, check_all_or_nothing, check_concurrent, read_file, read_file_bytes, run_command,
  start_command, write_file,
}
import ./design { Pair }
import ./end_to_end/summary {
  Effect, Summary, far_off_advice, far_off_warning, printed_effects, printed_figure,
  printed_percent,
}
import ./samples { Sample, SmallRules, all_pairs, faces_file, is_fair_session }

// Runs a test's commands on a machine with four faces at the corners of a square.
fn with_tool(scene: fn()) {
  scenarios.run(
    main,
    autostart: false,
    files: [
      ("faces", "face,しわ,gray\nann,0,0\nbo,1,0\ncy,0,2\ndi,1,2\n"),
      ("guesses", "feature,guess\nしわ,0\ngray,0\n"),
      ("lists", "earlier lists"),
    ],
    scene,
  )
}

fn design(options: Str) -> CommandResult { run_command("faces guesses -o lists {options}") }

fn saved_rows() -> List<List<Text>> {
  lists = read_file("lists") else panic("the lists were saved")
  lists.lines().map(line => line.split(',').map(cell => copy cell))
}

fn refused(reason: Str) -> CommandResult {
  CommandResult { exit_code: 1, stderr: "facepairs: no design was made: {reason}\n" }
}

// The diagonals, 8 times each, give the information matrix [[4, 0], [0, 16]]. This test spells the
// summary out, and the others get the same layout from `Summary.text`.
test "a square's diagonals are chosen, with the errors that they should have" with scenarios {
  with_tool(() => {
    expect design("--trials 16 --sessions 3") == CommandResult {
      stdout: """
        Trials                   16
        Sessions                 3
        Different pairs          2
        Faces used               4 of 4
        Most showings of a face  8
        D-efficiency             at least 99.9%

        Feature  Guess  Standard error
        しわ         0             0.5
        gray         0            0.25

        """,
    }

    rows = saved_rows()
    expect rows[0] == ["session", "trial", "left", "right"]
    expect rows[1..].map(row => "{row[0]}.{row[1]}").join(" ")
      == "1.1 1.2 1.3 1.4 1.5 1.6 2.1 2.2 2.3 2.4 2.5 3.1 3.2 3.3 3.4 3.5"
    for pair in ["ann di", "di ann", "bo cy", "cy bo"] {
      expect rows.count(row => row[2..].join(" ") == pair) == 4
    }
  })
}

test "the saved lists keep to each face's own limit, and to the default" with scenarios {
  with_tool(() => {
    write_file(
      "faces",
      "face,しわ,gray,max_showings\nx,9,9,0\nann,0,0,1\nbo,1,0,\ncy,0,2,7\ndi,1,2,\n",
    )
    expect design("--trials 8 --max-showings 4").exit_code == 0
    rows = saved_rows()[1..]
    expect rows.size == 8 and rows.all(row => row[2] != row[3])
    expect ["x", "ann", "bo", "cy", "di"].map(name => rows.count(row => row.has(name)))
      == [0, 1, 4, 7, 4]
  })
}

// What a researcher gets from a run, read back from the saved file and the printed text.
type Outcome { pairs: List<Pair>, printed: Text }

fn Outcome.figure(self, label: Str) -> Text? { printed_figure(@printed, label) }

fn Outcome.efficiency(self) -> F64 { printed_percent(@printed) / 100.0 }

fn outcome_of(sample: Sample, limits: [Size], options: Str) -> Outcome {
  write_file("faces", faces_file(sample.rows, limits))
  write_file("guesses", sample.guesses_file())
  result = design(options)
  expect result.exit_code == 0
  Outcome { pairs: saved_rows()[1..].map(row => pair_in(row)), printed: result.stdout }
}

fn pair_in(row: [Text]) -> Pair { Pair { left: face_at(row[2]), right: face_at(row[3]) } }

fn face_at(name: Str) -> Size {
  Size(name.trim_prefix("f").to_int() else panic("it's numbered"))
}

fn expect_true_to_lists(outcome: Outcome, sample: Sample, limits: [Size], budget: Size) {
  expect outcome.pairs.size == budget and outcome.pairs.all(pair => pair.left != pair.right)
  for face, limit in limits { expect outcome.pairs.count(pair => pair.has(face)) <= limit }
  effects = printed_effects(outcome.printed)
  for at, error in sample.standard_errors(outcome.pairs) {
    printed = effects[at].error.to_float() else panic("it's a number")
    expect (printed / error).is_near(1.0, 5.1e-4)  // Four digits are printed.
    expect effects[at].guess == "{sample.guesses[at]}"
  }

  shown = List.filled_by(limits.size, face => outcome.pairs.count(pair => pair.has(face)))
  met = all_pairs(limits.size)
    .count(pair => { outcome.pairs.has(pair) or outcome.pairs.has(pair.flipped()) })

  expect outcome.figure("Trials") == "{budget}"
  expect outcome.figure("Different pairs") == "{met}"
  expect outcome.figure("Faces used") == "{shown.count(times => times > 0)} of {limits.size}"
  expect outcome.figure("Most showings of a face") == "{shown.max() else 0}"
}

type Limit = Int where 2 <= it <= 4
type Budget = Int where 3 <= it <= 5

test "the printed figures are true of the saved lists" (few: [Limit; 5], budget: Budget, seed: u16)
    with scenarios {
  limits = few.map(limit => Size(limit))
  sample = Sample.random(5, 1 + seed % 2, seed)
  with_tool(() => {
    outcome = outcome_of(sample, limits, "--trials {budget} --sessions 2 --seed {seed}")
    expect_true_to_lists(outcome, sample, limits, budget)
    ratio = sample.determinant(outcome.pairs) / sample.best_determinant(limits, budget)
    expect 0.0 < outcome.efficiency() <= ratio.pow(1.0 / F64(sample.guesses.size))
  })
}

test "so they are of long sessions, and of features in very different units" with scenarios {
  plain = Sample.random(6, 3, 1)
  sample = Sample {
    rows: plain.rows.map(row => [1e-4 * row[0], row[1] + 50.0, 3e5 * row[2]]),
    guesses: [plain.guesses[0] / 1e-4, plain.guesses[1], plain.guesses[2] / 3e5],
  }

  limits = List.filled(6, Size(500))
  with_tool(() => {
    outcome = outcome_of(sample, limits, "--trials 1201 --sessions 2")
    expect_true_to_lists(outcome, sample, limits, 1201)
  })
}

// The bound compares a design with the best one that may split trials. That gives each of a
// square's diagonals half of n trials. If n is odd, whole trials get the square root of 1 - 1/n² of
// that.
test "the printed efficiency is the bound that theory gives, rounded down" with scenarios {
  (budget, percent) = each((3, "94.2"), (5, "97.9"), (7, "98.9"))
  with_tool(() => {
    expect printed_figure(design("--trials {budget}").stdout, "D-efficiency")
      == "at least {percent}%"
  })
}

// In the small studies above, the search finds the best design, so no figure could be too high.
test "where another seed does better, the printed efficiency allows for it" with scenarios {
  sample = Sample.random(60, 7, 2)
  with_tool(() => {
    outcomes =
      [1, 2, 3].map(seed => outcome_of(sample, [], "--trials 8 --max-showings 1 --seed {seed}"))
    scores = outcomes.map(outcome => sample.determinant(outcome.pairs).pow(1.0 / 7.0))
    best = scores.max() else panic("there are three")
    expect scores.any(score => score < 0.998 * best)  // If not, find a harder study.
    for at, outcome in outcomes { expect outcome.efficiency() <= scores[at] / best }
  })
}

test "the same seed gives the same lists, and another gives others" with scenarios {
  with_tool(() => {
    lists = [5, 5, 6].map(seed => {
      expect design("--trials 30 --seed {seed}").exit_code == 0
      saved_rows()
    })

    expect lists[0] == lists[1] and lists[0] != lists[2]
  })
}

test "names and Excel's byte-order mark come back as they went in" with scenarios {
  with_tool(() => {
    write_file("faces", "\u{feff}face,a\r\n-007,0\r\n\"顔,2\",1\r\n")
    write_file("guesses", "feature,guess\na,1\n")
    expect design("--trials 2").exit_code == 0
    lists = (read_file_bytes("lists") else []).utf8_lossy()
    (forward, backward) = ("-007,\"顔,2\"", "\"顔,2\",-007")
    expect [(forward, backward), (backward, forward)].any(((first, second)) => {
      lists == "\u{feff}session,trial,left,right\n1,1,{first}\n1,2,{second}\n"
    })
  })
}

test "features that can't be told apart are named, and the earlier lists stay" with scenarios {
  with_tool(() => {
    write_file(
      "faces",
      "face,a,b,c,d,e,f\n1,1,4,3,7,5,0\n2,2,1,5,7,3,1\n3,3,0,7,7,3,0\n4,5,5,11,7,10,0\n5,0,2,1,7,2,0\n6,0,0,1,7,0,0\n7,1,1,3,7,2,1\n",
    )
    write_file("guesses", "feature,guess\na,0\nb,0\nc,0\nd,0\ne,0\nf,0\n")
    expect design("--trials 20") == refused("""
      these faces can't measure every feature.
        "a" and "c" can't be told apart: each follows from the other.
        "d" is the same in every face.
        "a", "b" and "e" can't be told apart: each follows from the others.
      Add faces that vary each feature by itself, or leave out the last feature on each line.
      """)
    expect read_file("lists") == "earlier lists"
  })
}

test "every group is named, however many there are" with scenarios {
  // Ten features that can be told apart, and then each again in another unit.
  plain = Sample.random(25, 10, 1)
  rows = plain.rows.map(row => row + row.map(value => 2.54 * value))
  with_tool(() => {
    write_file("faces", faces_file(rows))
    write_file("guesses", Sample { rows, guesses: plain.guesses + plain.guesses }.guesses_file())
    groups = List.filled_by(10, at => {
      "  \"{Char(u8('a' + at))}\" and \"{Char(u8('k' + at))}\" can't be told apart: "
        + "each follows from the other.\n"
    })

    expect design("--trials 50") == refused(
      "these faces can't measure every feature.\n{groups.join("")}"
        + "Add faces that vary each feature by itself, or leave out the last feature on each line."
    )
  })
}

test "a face that may not be shown doesn't tell features apart" with scenarios {
  with_tool(() => {
    write_file("faces", "face,しわ,gray,max_showings\nann,0,0,\nbo,1,0,0\ndi,1,2,\n")
    expect design("--trials 20") == refused("""
      these faces can't measure every feature.
        "しわ" and "gray" can't be told apart: each follows from the other.
      Measuring 2 features takes at least 3 faces.
      """)
  })
}

test "a copy to seven digits is refused, and one to four gets a design" with scenarios {
  with_tool(() => {
    write_file("faces", "face,しわ,gray\nann,0,0\nbo,1,0.3937008\ncy,2,0.7874016\ndi,7,2.755906\n")
    expect design("--trials 20") == refused("""
      these faces can't measure every feature.
        "しわ" and "gray" can't be told apart: each follows from the other.
      Add faces that vary each feature by itself, or leave out the last feature on each line.
      """)

    write_file("faces", "face,しわ,gray\nann,0,0\nbo,1,0.3937\ncy,2,0.7874\ndi,7,2.756\n")
    expect design("--trials 20").exit_code == 0
  })
}

test "features that are nearly the same get a warning" with scenarios {
  with_tool(() => {
    write_file("faces", "face,しわ,gray\nann,0,0\nbo,1,0.39\ncy,2,0.79\n")
    expect design("--trials 20").stdout.ends_with(
      "\nWarning: these faces barely tell \"しわ\" and \"gray\" apart, which inflates their errors.\n"
    )
  })
}

test "other refusals say what to change" with scenarios {
  with_tool(() => {
    expect design("--trials 1") == refused("measuring 2 features takes at least 2 trials.")
    expect design("--trials 7 --max-showings 3")
      == refused("the budget is 7 trials, but the showing limits allow at most 6.")

    write_file("guesses", "feature,guess\nしわ,900\ngray,0\n")
    expect design("--trials 7") == refused(
      "the guesses make the answers so certain that some effect can't be measured. "
        + "Check that each is in log odds per unit of its feature."
    )

    write_file("faces", "face,しわ,gray\nann,0,1e13\nbo,1,1e13\ncy,0,10000000000002\n")
    write_file("guesses", "feature,guess\nしわ,0\ngray,0\n")
    expect design("--trials 7") == refused(
      "rounding would spoil the results, since \"gray\" has values far larger than the "
        + "differences that matter. Check it for a stray value, or subtract a constant from it."
    )

    expect read_file("lists") == "earlier lists"
  })
}

test "bad input exits with 2, and a failed save with 3" with scenarios {
  with_tool(() => {
    expect run_command("x guesses --trials 4 -o lists")
      == CommandResult { exit_code: 2, stderr: "facepairs: x: no such file or folder\n" }
    expect run_command("faces faces --trials 4 -o lists") == CommandResult {
      exit_code: 2,
      stderr: "facepairs: faces: there's no column named \"feature\"\n",
    }

    expect run_command("faces guesses --trials 4 -o ./guesses")
      == CommandResult { exit_code: 2, stderr: "facepairs: --out would overwrite guesses\n" }
    for options in ["", "--trials 0", "--trials 4 --sessions 5", "--trials 4 --max-showings 0"] {
      expect design(options).exit_code == 2
    }

    expect run_command("faces guesses --trials 4 -o none/lists")
      == CommandResult { exit_code: 3, stderr: "facepairs: none/lists: no such file or folder\n" }
    help = run_command("--help").stdout
    expect help.contains("usage") and not help.contains("at least 0")
  })
}

test "a budget above the cap is a mistake in the input, however large it is" with scenarios {
  budget = each("1000001", "1000000000000", "9223372036854775807", "99999999999999999999999")
  with_tool(() => {
    expect design("--trials {budget}") == CommandResult {
      exit_code: 2,
      stderr: "facepairs: --trials: should be a count of at least 1 and at most 1000000 "
        + "(see --help)\n",
    }

    expect read_file("lists") == "earlier lists"
  })
}

// test/cap.sh makes a design of this size.
test "the cap itself is allowed, and showing limits have no cap" with scenarios {
  with_tool(() => {
    expect design("--trials 1000000 --max-showings 3")
      == refused("the budget is 1000000 trials, but the showing limits allow at most 6.")
    expect design("--trials 4 --max-showings 1000001").exit_code == 0
  })
}

test "other mistakes in the options aren't blamed on the cap" with scenarios {
  (options, message) = each(
    ("--trials 4 --sessions 5", "there are more sessions than trials"),
    ("--trials 4 --sessions 0", "--sessions: should be a count of at least 1"),
    ("--trials many", "--trials has to be an integer"),
  )
  with_tool(() => {
    expect design(options)
      == CommandResult { exit_code: 2, stderr: "facepairs: {message} (see --help)\n" }
  })
}

test "whatever fails, the lists are the old ones or the new ones" with scenarios {
  with_tool(() => check_all_or_nothing("faces guesses --trials 4 -o lists"))
}

test "two runs at once act as if one ran after the other" with scenarios {
  with_tool(() => {
    check_concurrent("faces guesses --trials 4 -o lists", "faces guesses --trials 6 -o lists")
  })
}

test "a reader that goes away ends the tool with 141" with scenarios {
  with_tool(() => {
    process = start_command("faces guesses --trials 4 -o lists")
    process.close_output()
    expect process.wait_for_exit(1m) == 141
  })
}

test "a face with a missing-value code in every feature is named as the likely cause"
    with scenarios {
  others = "face,しわ,gray\nann,0,0\nbo,1,0\ncy,0,2\ndi,1,2\n"
  note = "Face \"ed\" is far from the others, which may be the cause. Check it for stray values."
  with_tool(() => {
    write_file("faces", others + "ed,99999999,99999999\n")
    expect design("--trials 20") == refused("""
      these faces can't measure every feature.
        "しわ" and "gray" can't be told apart: each follows from the other.
      {note}
      Add faces that vary each feature by itself, or leave out the last feature on each line.
      """)

    write_file("faces", others + "ed,999,999\n")
    summary = design("--trials 20").stdout
    shown = saved_rows().count(row => row.has("ed"))
    expect summary.ends_with(
      "which inflates their errors.\n\n{note}\n\nWarning: face \"ed\" is far from the others in "
        + "\"しわ\" and \"gray\", and is in {shown} of 20 trials.\n{far_off_advice}\n"
    )
  })
}

// "a" is on both lines, but leaving it out wouldn't do, since "b" and "c" are the same too.
test "the advice says which features to leave out" with scenarios {
  with_tool(() => {
    write_file("faces", "face,a,b,c\nann,0,0,0\nbo,1,2,3\ncy,2,4,6\ndi,3,6,9\n")
    write_file("guesses", "feature,guess\na,0\nb,0\nc,0\n")
    expect design("--trials 20") == refused("""
      these faces can't measure every feature.
        "a" and "b" can't be told apart: each follows from the other.
        "a" and "c" can't be told apart: each follows from the other.
      Add faces that vary each feature by itself, or leave out the last feature on each line.
      """)
  })
}

fn expect_summary(faces: Str, guesses: Str, options: Str, expected: Summary) {
  with_tool(() => {
    write_file("faces", faces)
    write_file("guesses", guesses)
    expect design(options) == CommandResult { stdout: expected.text() }
  })
}

test "a typing slip is warned of, with the trials that it took" with scenarios {
  expect_summary(
    "face,jaw_mm\na,11.1\nb,116\nc,120\nd,123\ne,125\nf,131\n",
    "feature,guess\njaw_mm,0\n",
    "--trials 10",
    Summary {
      trials: 10,
      different_pairs: 1,
      faces_used: "2 of 6",
      most_showings: 10,
      effects: [Effect("jaw_mm", guess: "0", error: "0.005275")],
      warnings: [
        far_off_warning([
          `Warning: face "a" is far from the others in "jaw_mm", and is in 10 of 10 trials.`,
        ]),
      ],
    },
  )
}

test "a value at exactly 10 usual distances gets no warning" with scenarios {
  expect_summary(
    "face,jaw_mm\na,116\nb,120\nc,118\nd,123\ne,125\nf,160\n",
    "feature,guess\njaw_mm,0\n",
    "--trials 10",
    Summary {
      trials: 10,
      different_pairs: 1,
      faces_used: "2 of 6",
      most_showings: 10,
      effects: [Effect("jaw_mm", guess: "0", error: "0.01437")],
    },
  )
}

test "a value just beyond 10 usual distances gets a warning" with scenarios {
  expect_summary(
    "face,jaw_mm\na,116\nb,120\nc,118\nd,123\ne,125\nf,161\n",
    "feature,guess\njaw_mm,0\n",
    "--trials 10",
    Summary {
      trials: 10,
      different_pairs: 1,
      faces_used: "2 of 6",
      most_showings: 10,
      effects: [Effect("jaw_mm", guess: "0", error: "0.01405")],
      warnings: [
        far_off_warning([
          `Warning: face "f" is far from the others in "jaw_mm", and is in 10 of 10 trials.`,
        ]),
      ],
    },
  )
}

test "each far-off face gets a line, even if it's in no trial" with scenarios {
  expect_summary(
    "face,glasses\na,999\nb,0\nc,0\nd,0\ne,1\nf,1\ng,1\nh,999\n",
    "feature,guess\nglasses,1\n",
    "--trials 3 --max-showings 1",
    Summary {
      trials: 3,
      different_pairs: 3,
      faces_used: "6 of 8",
      most_showings: 1,
      effects: [Effect("glasses", guess: "1", error: "1.302")],
      warnings: [
        far_off_warning([
          `Warning: face "a" is far from the others in "glasses", and is in 0 of 3 trials.`,
          `Warning: face "h" is far from the others in "glasses", and is in 0 of 3 trials.`,
        ]),
      ],
    },
  )
}

test "a rare value isn't far off, and nor is a face that may not be shown" with scenarios {
  expect_summary(
    "face,beard,max_showings\na,0,1\nb,0,1\nc,0,1\nd,0,1\ne,1,4\nf,999,0\n",
    "feature,guess\nbeard,0\n",
    "--trials 4",
    Summary {
      trials: 4,
      different_pairs: 4,
      faces_used: "5 of 5",
      most_showings: 4,
      effects: [Effect("beard", guess: "0", error: "1")],
    },
  )
}

test "the warning comes after the note on tangled features" with scenarios {
  expect_summary(
    "face,wrinkles,gray_hair\na,0,0\nb,1,0\nc,0,1\nd,1,1\ne,999,999\n",
    "feature,guess\nwrinkles,1\ngray_hair,-1.5\n",
    "--trials 4 --max-showings 2",
    Summary {
      trials: 4,
      different_pairs: 2,
      faces_used: "4 of 5",
      most_showings: 2,
      effects: [
        Effect("wrinkles", guess: "1", error: "1.522"),
        Effect("gray_hair", guess: "-1.5", error: "1.522"),
      ],
      warnings: [
        `Warning: these faces barely tell "wrinkles" and "gray_hair" apart, which inflates their errors.`,
        `Face "e" is far from the others, which may be the cause. Check it for stray values.`,
        far_off_warning([
          `Warning: face "e" is far from the others in "wrinkles" and "gray_hair", and is in 0 of 4 trials.`,
        ]),
      ],
    },
  )
}

test "a far-off face that tangles nothing gets just the warning" with scenarios {
  expect_summary(
    "face,wrinkles,gray_hair\na,0,0\nb,1,0\nc,0,1\nd,1,1\ne,20,20\n",
    "feature,guess\nwrinkles,1\ngray_hair,1\n",
    "--trials 4 --max-showings 2",
    Summary {
      trials: 4,
      different_pairs: 2,
      faces_used: "4 of 5",
      most_showings: 2,
      effects: [
        Effect("wrinkles", guess: "1", error: "1.3"),
        Effect("gray_hair", guess: "1", error: "1.3"),
      ],
      warnings: [
        far_off_warning([
          `Warning: face "e" is far from the others in "wrinkles" and "gray_hair", and is in 0 of 4 trials.`,
        ]),
      ],
    },
  )
}

// Up to three of twelve faces get stray values. The others' values are all from 0 to 3.
test "just the far-off faces are named, with their trials in the saved lists" (
  strays: [[Bool; 3]; 3],
  seed: u16,
) with scenarios {
  var sample = Sample {
    rows: List.filled_by(12, at => [F64(at % 2), F64(at % 3), F64(at % 4)]),
    guesses: [0.0, 0.0, F64(seed % 2)],
  }

  faces = [0, 1, 2].map(at => 4 * at + seed % 4)
  for at, face in faces {
    for feature, is_stray in strays[at] {
      if is_stray {
        sample.rows[face][feature] = if at == feature { -99.0 } else { 99.0 }
      }
    }
  }

  with_tool(() => {
    limits = List.filled_by(12, at => Size(2 + at))
    outcome = outcome_of(sample, limits, "--trials 20 --sessions 3 --seed {seed}")
    expect_true_to_lists(outcome, sample, limits, 20)

    var expected = List<Text>()
    for at, face in faces {
      features = match strays[at] {
        [false, false, false] => continue
        [true, false, false] => `"a"`
        [false, true, false] => `"b"`
        [false, false, true] => `"c"`
        [true, true, false] => `"a" and "b"`
        [true, false, true] => `"a" and "c"`
        [false, true, true] => `"b" and "c"`
        [true, true, true] => `"a", "b" and "c"`
      }

      expected.push(
        "Warning: face \"f{face}\" is far from the others in {features}, and is in "
          + "{outcome.pairs.count(pair => pair.has(face))} of 20 trials."
      )
    }

    lines = outcome.printed.lines().map(line => copy line)
    expect lines.filter(line => line.starts_with("Warning: face")) == expected
    expect lines.count(line => line == far_off_advice) == min(expected.size, 1)
  })
}

fn options_for(rules: SessionRules) -> Text {
  var options = "--gap {rules.gap}"
  if rules.unique_pairs { options.add(" --unique-pairs") }
  if rules.max_per_session is some(most) { options.add(" --max-per-session {most}") }
  options
}

fn saved_sessions() -> List<List<Pair>> {
  var sessions = List<List<Pair>>()
  for row in saved_rows()[1..] {
    if row[1] == "1" { sessions.push([]) }
    expect row[0] == "{sessions.size}"
    sessions[sessions.size - 1].push(pair_in(row))
  }

  sessions
}

test "the saved lists keep the session rules, the limits and balanced sides" (
  small: SmallRules,
  few: [Limit; 12],
  seed: u16,
) with scenarios {
  (rules, limits) = (small.rules(), few.map(limit => Size(limit)))
  sample = Sample.random(12, 2, seed)
  with_tool(() => {
    outcome =
      outcome_of(sample, limits, "--trials 11 --sessions 3 --seed {seed} {options_for(rules)}")
    expect_true_to_lists(outcome, sample, limits, 11)
    expect saved_sessions().map(pairs => pairs.size) == [4, 4, 3]
    expect saved_sessions().all(pairs => is_fair_session(pairs, rules))
    expect_balanced_sides(outcome.pairs, 12)
    expect outcome.figure("Opening pair") is none
  })
}

fn expect_balanced_sides(pairs: [Pair], face_count: Size) {
  var leads = List.filled(face_count, 0)
  for pair in pairs {
    leads[pair.left] += 1
    leads[pair.right] -= 1
    expect leads.all(lead => lead.abs() <= 1)
  }
}

test "a gap of 0 is no rule" with scenarios {
  with_tool(() => {
    without = (design("--trials 30 --sessions 4"), saved_rows())
    expect (design("--trials 30 --sessions 4 --gap 0"), saved_rows()) == without
  })
}

test "a session rule's number is a mistake in the input if it's too low or isn't whole"
    with scenarios {
  (options, message) = each(
    ("--max-per-session 0", "--max-per-session: should be a count of at least 1"),
    ("--max-per-session -1", "--max-per-session: should be a count of at least 1"),
    ("--gap -1", "--gap: should be a count of at least 0"),
    ("--gap 1.5", "--gap has to be an integer"),
  )
  with_tool(() => {
    expect design("--trials 4 {options}")
      == CommandResult { exit_code: 2, stderr: "facepairs: {message} (see --help)\n" }
  })
}

test "a session rule's number may be huge" with scenarios {
  most = Int.max_value()
  with_tool(() => {
    expect design("--trials 4 --sessions 2 --gap {most} --max-per-session {most}").exit_code == 0
  })
}

test "a session that's too long for a rule is refused, with the longest that it allows"
    with scenarios {
  (faces, options, reason) = each(
    (
      "face,wrinkles,max_showings\na,0,\nb,1,\nc,3,\nd,7,0\n",
      "--trials 7 --sessions 2 --unique-pairs",
      "4 trials, but with these 3 faces --unique-pairs allows at most 3.",
    ),
    (
      "face,wrinkles\na,0\nb,1\nc,2\nd,4\ne,7\n",
      "--trials 5 --sessions 2 --max-per-session 1",
      "3 trials, but with these 5 faces --max-per-session allows at most 2.",
    ),
    (
      "face,wrinkles\na,0\nb,1\nc,2\nd,4\ne,7\n",
      "--trials 3 --gap 2",
      "3 trials, but with these 5 faces --gap allows at most 2.",
    ),
  )
  with_tool(() => {
    write_file("faces", faces)
    write_file("guesses", "feature,guess\nwrinkles,0\n")
    expect design(options) == refused("the longest session has {reason}")
    expect read_file("lists") == "earlier lists"
  })
}

test "the refusals for the budget and for tangled features come before the rules'" with scenarios {
  with_tool(() => {
    expect design("--trials 7 --max-showings 3 --unique-pairs")
      == refused("the budget is 7 trials, but the showing limits allow at most 6.")
    write_file("faces", "face,しわ,gray\nann,0,0\nbo,1,2\ncy,2,4\n")
    expect design("--trials 7 --unique-pairs").stderr.contains("can't be told apart")
  })
}

fn none_found(options: Str) -> CommandResult {
  refused(
    "the search found no design that keeps the session rules ({options}) and measures every "
      + "feature. Try another --seed, looser rules or limits, or more sessions."
  )
}

test "rules that are too tight in other ways are named, and the earlier lists stay" with scenarios {
  with_tool(() => {
    expect design("--trials 3 --gap 1 --max-per-session 2 --unique-pairs")
      == none_found("--unique-pairs, --max-per-session, --gap")

    write_file("faces", "face,しわ,gray,max_showings\nann,0,0,1\nbo,1,0,1\ncy,0,2,\ndi,1,2,\n")
    expect design("--trials 4 --sessions 2 --gap 0 --max-per-session 1")
      == none_found("--max-per-session")
    expect read_file("lists") == "earlier lists"
  })
}

// Only the pairs among the first three faces are in any doubt, and it takes two of them to measure
// both features. Any two share a face.
test "the guesses are blamed only if they leave no design without the rules" with scenarios {
  with_tool(() => {
    write_file("faces", "face,しわ,gray\nann,0,0\nbo,1,0\ncy,0,1\ndi,9000,5000\n")
    write_file("guesses", "feature,guess\nしわ,1\ngray,1\n")
    expect design("--trials 2").exit_code == 0
    expect design("--trials 2 --max-per-session 1") == none_found("--max-per-session")

    write_file("guesses", "feature,guess\nしわ,9000\ngray,1\n")
    expect design("--trials 2 --max-per-session 1") == design("--trials 2")
    expect design("--trials 2").stderr.contains("the guesses make the answers so certain")
  })
}

test "the figures are those of the best design within the session rules" with scenarios {
  (four, six) = ("a,0,\nb,1,\nc,3,\nd,7,", "a,0,10\nb,1,\nc,2,\nd,4,\ne,7,\nf,11,10")
  (faces, trials, sessions, rule, different_pairs, faces_used, most_showings, error) = each(
    (four, 3, 1, "--unique-pairs", 3, "4 of 4", 3, "0.199"),
    (four, 4, 2, "--unique-pairs", 2, "3 of 4", 4, "0.1534"),
    (six, 5, 2, "--max-per-session 1", 3, "6 of 6", 2, "0.1122"),
    (four, 6, 2, "--gap 1", 2, "4 of 4", 4, "0.14"),
  )
  effects: List<Effect> = [Effect("wrinkles", guess: "0", error)]
  expect_summary(
    "face,wrinkles,max_showings\n{faces}\n",
    "feature,guess\nwrinkles,0\n",
    "--trials {trials} --sessions {sessions} {rule}",
    Summary { trials, sessions, different_pairs, faces_used, most_showings, effects },
  )
}

test "so they are with all three rules and a showing limit" with scenarios {
  expect_summary(
    "face,wrinkles,gray_hair\na,4,3\nb,3,2\nc,3,1\nd,0,3\ne,1,4\nf,3,4\n",
    "feature,guess\nwrinkles,0.5\ngray_hair,0.25\n",
    "--trials 6 --sessions 2 --unique-pairs --max-per-session 2 --gap 1 --max-showings 3",
    Summary {
      trials: 6,
      sessions: 2,
      different_pairs: 4,
      faces_used: "5 of 6",
      most_showings: 3,
      effects: [
        Effect("wrinkles", guess: "0.5", error: "0.4285"),
        Effect("gray_hair", guess: "0.25", error: "0.4267"),
      ],
    },
  )
}

const example_faces: [u8] = embed "../example/faces.csv"
const example_guesses: [u8] = embed "../example/guesses.csv"

fn with_example(scene: fn()) {
  with_tool(() => {
    write_file("faces", example_faces)
    write_file("guesses", example_guesses)
    scene()
  })
}

test "the example is reported as 97% or better under typical session rules" with scenarios {
  set_time_limit(120s)
  options = each(
    "--trials 120 --sessions 4 --unique-pairs --max-per-session 4 --gap 2",
    "--trials 120 --sessions 4 --max-showings 12 --unique-pairs --gap 2",
    "--trials 48 --sessions 4 --max-per-session 1",
  )
  with_example(() => { expect printed_percent(design(options).stdout) >= 97.0 })
}

test "within the rules, each session has its own order, and the seed decides it" with scenarios {
  set_time_limit(120s)
  rules = each("--unique-pairs", "--max-per-session 1", "--gap 2", "--gap 7")
  with_example(() => {
    runs = [5, 5, 6].map(seed => {
      expect design("--trials 36 --sessions 3 --seed {seed} {rules}").exit_code == 0
      saved_rows()[1..].map(row => row[2..].sorted())
    })

    expect runs[0] == runs[1] and runs[0] != runs[2]
    expect runs[0][..12] != runs[0][12..24] or runs[0][..12] != runs[0][24..]
  })
}

const four_faces = "face,wrinkles\na,0\nb,1\nc,3\nd,8\n"

test "an easy start is named in the summary, and its figures show what it costs" with scenarios {
  (guess, trials, sessions, rule, different_pairs, faces_used, most_showings, percent, error) =
    each(
      ("1", 4, 2, "", 2, "4 of 4", 2, "52.5", "1.064"),
      ("0.5", 3, 3, "", 1, "2 of 4", 3, "64.4", "0.543"),
      ("1", 3, 1, "--unique-pairs", 3, "4 of 4", 2, "82.8", "1.086"),
    )
  expect_summary(
    four_faces,
    "feature,guess\nwrinkles,{guess}\n",
    "--trials {trials} --sessions {sessions} --easy-start {rule}",
    Summary {
      trials,
      sessions,
      opening_pair: `"d" and "a"`,
      different_pairs,
      faces_used,
      most_showings,
      percent,
      effects: [Effect("wrinkles", guess, error)],
    },
  )
}

test "a tie for the oldest or the youngest goes to the earlier face" with scenarios {
  expect_summary(
    "face,wrinkles\na,4\nb,12\nc,0\nd,6\ne,12\nf,0\n",
    "feature,guess\nwrinkles,1\n",
    "--trials 5 --sessions 2 --easy-start",
    Summary {
      trials: 5,
      sessions: 2,
      opening_pair: `"b" and "c"`,
      different_pairs: 2,
      faces_used: "4 of 6",
      most_showings: 3,
      percent: "60.0",
      effects: [Effect("wrinkles", guess: "1", error: "0.8903")],
    },
  )
}

test "without an easy start, the summary names no pair" with scenarios {
  expect_summary(four_faces, "feature,guess\nwrinkles,1\n", "--trials 4 --sessions 2", Summary {
    trials: 4,
    sessions: 2,
    different_pairs: 1,
    faces_used: "2 of 4",
    most_showings: 4,
    effects: [Effect("wrinkles", guess: "1", error: "0.7715")],
  })
}

test "with a negative guess, the face with the lowest value looks oldest" with scenarios {
  expect_summary(
    "face,smoothness\na,2\nb,9\nc,0\nd,5\n",
    "feature,guess\nsmoothness,-0.5\n",
    "--trials 7 --sessions 3 --easy-start",
    Summary {
      trials: 7,
      sessions: 3,
      opening_pair: `"c" and "b"`,
      different_pairs: 2,
      faces_used: "3 of 4",
      most_showings: 7,
      percent: "78.6",
      effects: [Effect("smoothness", guess: "-0.5", error: "0.3219")],
    },
  )
}

test "the openers measure one mix of the features, and other trials have to measure the rest"
    with scenarios {
  (faces, guesses) = (
    "face,wrinkles,gray_hair\na,5,0\nb,4,4\nc,0,5\nd,1,1\n",
    "feature,guess\nwrinkles,0.25\ngray_hair,0.2\n",
  )
  expect_summary(faces, guesses, "--trials 4 --sessions 2 --easy-start", Summary {
    trials: 4,
    sessions: 2,
    opening_pair: `"b" and "d"`,
    different_pairs: 2,
    faces_used: "4 of 4",
    most_showings: 2,
    effects: [
      Effect("wrinkles", guess: "0.25", error: "0.3245"),
      Effect("gray_hair", guess: "0.2", error: "0.3245"),
    ],
  })

  with_tool(() => {
    write_file("faces", faces)
    write_file("guesses", guesses)
    expect design("--trials 2 --sessions 2 --easy-start") == refused(
      "--easy-start gives 2 of the 2 trials to one pair, so measuring 2 features takes at least 3 "
        + "trials."
    )
    expect read_file("lists") == "earlier lists"
    expect design("--trials 3 --sessions 2 --easy-start").exit_code == 0
  })
}

test "if an easy start is why there's no design, it's named, and the earlier lists stay"
    with scenarios {
  none_within_limits = "with --easy-start, the search found no design within the showing limits "
    + "that measures every feature. Try another --seed, higher limits or fewer sessions."
  (faces, guess, options, reason) = each(
    (
      "a,0,\nb,1,\nc,3,",
      0,
      "--trials 4",
      "--easy-start needs an oldest face and a youngest, but the guesses make every face look the "
        + "same age.",
    ),
    (
      "a,0,2\nb,1,\nc,3,",
      1,
      "--trials 4 --sessions 3",
      "--easy-start shows \"a\" in each of the 3 sessions, but its showing limit is 2.",
    ),
    // The opener leaves b with no partner.
    ("a,0,1\nb,1,\nc,3,1", 1, "--trials 2", none_within_limits),
    // Every trial is an opener, and its answer is certain.
    ("a,0,\nb,1,\nc,999,", 1, "--trials 2 --sessions 2", none_within_limits),
    // After a and d, a gap of 1 leaves only b and c, and then a and d again.
    (
      "a,0,1\nb,1,\nc,3,\nd,8,",
      1,
      "--trials 3 --gap 1",
      "with --easy-start, the search found no design that keeps the session rules (--gap) and "
        + "measures every feature. Try another --seed, or looser rules or limits.",
    ),
  )
  with_tool(() => {
    write_file("faces", "face,wrinkles,max_showings\n{faces}\n")
    write_file("guesses", "feature,guess\nwrinkles,{guess}\n")
    expect design("{options} --easy-start") == refused(reason)
    expect read_file("lists") == "earlier lists"
    expect design(options).exit_code == 0
  })
}

// An easy start would be refused for a reason of its own in each of these.
test "a study that's refused without an easy start gets the same refusal with one" with scenarios {
  (faces, guess, options) = each(
    ("a,0,0\nb,1,2\nc,2,4", 0, "--trials 4"),
    ("a,0,0\nb,1,0\nc,0,2\nd,1,2", 0, "--trials 1"),
    ("a,0,0\nb,1,0\nc,0,2\nd,1,2", 0, "--trials 7 --max-showings 3"),
    ("a,0,0\nb,1,0\nc,0,2\nd,1,2", 0, "--trials 7 --unique-pairs"),
    ("a,0,0\nb,1,0\nc,0,2\nd,1,2", 0, "--trials 3 --gap 1 --unique-pairs"),
    ("a,0,0\nb,1,0\nc,0,2\nd,1,2", 9000, "--trials 2 --sessions 2"),
    ("a,0,0\nb,1,0\nc,0,2\nd,1e17,2", 1, "--trials 2 --sessions 2"),
  )
  with_tool(() => {
    write_file("faces", "face,しわ,gray\n{faces}\n")
    write_file("guesses", "feature,guess\nしわ,{guess}\ngray,0\n")
    without = design(options)
    expect without.exit_code == 1 and design("{options} --easy-start") == without
  })
}

fn oldest_and_youngest(sample: Sample) -> Pair {
  ages = sample.rows.map(row => List.filled_by(row.size, at => row[at] * sample.guesses[at]).sum())
  order = List.filled_by(ages.size, face => Size(face)).sorted_by(face => ages[face])
  Pair { left: order[order.size - 1], right: order[0] }
}

type Roomy = Int where 3 <= it <= 5

test "the pair that's named opens every saved session, within the rules and the limits" (
  small: SmallRules,
  few: [Roomy; 12],
  seed: u16,
) with scenarios {
  set_time_limit(120s)
  (rules, limits) = (small.rules(), few.map(limit => Size(limit)))
  sample = Sample.random(12, 2, seed)
  easy = oldest_and_youngest(sample)
  with_tool(() => {
    options = "--trials 11 --sessions 3 --seed {seed} --easy-start {options_for(rules)}"
    outcome = outcome_of(sample, limits, options)
    expect outcome.figure("Opening pair") == "\"f{easy.left}\" and \"f{easy.right}\""
    expect saved_sessions().all(pairs => pairs[0] == easy or pairs[0] == easy.flipped())

    expect_true_to_lists(outcome, sample, limits, 11)
    expect saved_sessions().map(pairs => pairs.size) == [4, 4, 3]
    expect saved_sessions().all(pairs => is_fair_session(pairs, rules))
    expect_balanced_sides(outcome.pairs, 12)
  })
}

test "an easy start's efficiency is measured against the best design without one" (
  few: [Limit; 5],
  budget: Budget,
  seed: u16,
) with scenarios {
  limits = few.map(limit => Size(limit))
  sample = Sample.random(5, 1 + seed % 2, seed)
  with_tool(() => {
    outcome =
      outcome_of(sample, limits, "--trials {budget} --sessions 2 --seed {seed} --easy-start")
    ratio = sample.determinant(outcome.pairs) / sample.best_determinant(limits, budget)
    expect outcome.efficiency() <= ratio.pow(1.0 / F64(sample.guesses.size))
  })
}

test "the example opens with f05 and f03, on either side, at 97% or better" with scenarios {
  set_time_limit(120s)
  with_example(() => {
    printed = design("--trials 120 --sessions 4 --easy-start").stdout
    expect printed_figure(printed, "Opening pair") == `"f05" and "f03"`
    expect printed_percent(printed) >= 97.0
    expect saved_rows().filter(row => row[1] == "1").map(row => row[2..].join(" ")).sorted()
      == ["f03 f05", "f03 f05", "f05 f03", "f05 f03"]
  })
}

// These are what earlier versions of the program saved.
test "with no session rule, a seed's lists are as they were" with scenarios {
  (options, pairs) = each(
    ("--seed 1", "f15-f09 f08-f21 f23-f08 f10-f11 f11-f10 f21-f08 f09-f15 f11-f10"),
    (
      "--seed 2 --max-showings 1",
      "f08-f23 f10-f12 f16-f06 f03-f24 f20-f21 f15-f07 f04-f14 f11-f09",
    ),
    ("--seed 3 --easy-start", "f03-f05 f23-f08 f08-f21 f10-f15 f05-f03 f15-f10 f08-f23 f10-f11"),
  )
  with_example(() => {
    expect design("--trials 8 --sessions 2 {options}").exit_code == 0
    expect saved_rows()[1..].map(row => row[2..].join("-")).join(" ") == pairs
  })
}

test "each of ten volunteers can see every pair of seven faces, with a gap of 2" with scenarios {
  set_time_limit(120s)
  expect_summary(
    "face,wrinkles\na,0\nb,1\nc,2\nd,3\ne,4\nf,5\ng,6\n",
    "feature,guess\nwrinkles,0.5\n",
    "--trials 210 --sessions 10 --unique-pairs --gap 2",
    Summary {
      trials: 210,
      sessions: 10,
      different_pairs: 21,
      faces_used: "7 of 7",
      most_showings: 60,
      effects: [Effect("wrinkles", guess: "0.5", error: "0.0692")],
    },
  )
}

test "a perfect design is reported as one, though a feature's only face has a low limit"
    with scenarios {
  set_time_limit(120s)
  (budget, error) = each((120, " 0.2094"), (1200, "0.06521"), (6000, "0.02912"))
  expect_summary(
    "face,wrinkles,glasses,max_showings\na,0,0,\nb,1,0,\nc,0,1,4\n",
    "feature,guess\nwrinkles,1\nglasses,0\n",
    "--trials {budget}",
    Summary {
      trials: budget,
      different_pairs: 2,
      faces_used: "3 of 3",
      most_showings: budget,
      effects: [Effect("wrinkles", guess: "1", error), Effect("glasses", guess: "0", error: "1")],
    },
  )
}

test "the example is reported as 97% or better if only its two limited faces have glasses"
    with scenarios {
  set_time_limit(120s)
  var faces = ""
  for line in example_faces.utf8_lossy().lines() {
    glasses = match line.cut(',').0 {
      "face" => "glasses"
      "f03" | "f18" => "1"
      else => "0"
    }

    faces.add("{line},{glasses}\n")
  }

  with_tool(() => {
    write_file("faces", faces)
    write_file("guesses", example_guesses.utf8_lossy() + "glasses,0.3\n")
    expect printed_percent(design("--trials 1200 --sessions 4").stdout) >= 97.0
  })
}

fn expect_one_feature(feature: Str, guesses: Str) {
  expect_summary("face,{feature}\na,0\nb,1\n", guesses, "--trials 2", Summary {
    trials: 2,
    different_pairs: 1,
    faces_used: "2 of 2",
    most_showings: 2,
    effects: [Effect(feature, guess: "1", error: "1.595")],
  })
}

test "extra columns in the guesses are ignored, whatever their headings" with scenarios {
  expect_one_feature(
    "x",
    """
      "","feature","guess","note","note",""
      "1","x",1,"from the pilot","rough","check"
      """,
  )
}

test "a feature is found however it's composed, and printed as the faces spell it" with scenarios {
  (in_faces, in_guesses) = each(("ひげ", "ひけ\u{3099}"), ("ひけ\u{3099}", "ひげ"))
  expect_one_feature(in_faces, "feature,guess\n{in_guesses},1\n")
}

test "a column that's needed can't come twice, however it's composed" with scenarios {
  (faces, guesses, message) = each(
    (
      "face,x\na,0\nb,1\n",
      "feature,guess,guess\nx,1,2\n",
      `guesses: line 1: two columns are named "guess"`,
    ),
    (
      "face,ひげ,ひけ\u{3099}\na,0,0\nb,1,0\nc,0,1\n",
      "feature,guess\nひげ,1\nひけ\u{3099},1\n",
      "faces: line 1: two columns are named \"ひけ\u{3099}\"",
    ),
  )
  with_tool(() => {
    write_file("faces", faces)
    write_file("guesses", guesses)
    expect design("--trials 4") == CommandResult { exit_code: 2, stderr: "facepairs: {message}\n" }
  })
}

test "a value with decimals is far off only beyond exactly 10 usual distances" with scenarios {
  (last, is_far) = each(("1.5", false), ("1.5000000001", true))
  warning = far_off_warning([
    `Warning: face "d" is far from the others in "wrinkles", and is in 10 of 10 trials.`,
  ])
  expect_summary(
    "face,wrinkles\na,0.4\nb,0.5\nc,0.6\nd,{last}\n",
    "feature,guess\nwrinkles,0\n",
    "--trials 10",
    Summary {
      trials: 10,
      different_pairs: 1,
      faces_used: "2 of 4",
      most_showings: 10,
      effects: [Effect("wrinkles", guess: "0", error: "0.575")],
      warnings: if is_far { [warning] } else { [] },
    },
  )
}
