// The warnings about values that are far from the others.
import server/scenarios { write_file }
import ../main { with_tool }
import ../samples { Sample }
import ./helpers/outcome { expect_true_to_lists, outcome_of }
import ./helpers/summary { Effect, Summary, far_off_advice, far_off_warning }
import ./helpers/tool { expect_summary, refused, run_with, saved_rows }

test "a typing slip is warned of, with the trials that it took" with scenarios {
  expect_summary(
    "face,jaw_mm\na,11.1\nb,116\nc,120\nd,123\ne,125\nf,131\n",
    "feature,guess\njaw_mm,0\n",
    "--trials 10",
    Summary {
      trials: 10,
      different_pairs: 1,
      faces_used: "2 of 6",
      most_showings: 10,
      effects: [Effect("jaw_mm", guess: "0", error: "0.005275")],
      warnings: [
        far_off_warning([
          `Warning: face "a" is far from the others in "jaw_mm", and is in 10 of 10 trials.`,
        ]),
      ],
    },
  )
}

test "a value at exactly 10 usual distances gets no warning" with scenarios {
  expect_summary(
    "face,jaw_mm\na,116\nb,120\nc,118\nd,123\ne,125\nf,160\n",
    "feature,guess\njaw_mm,0\n",
    "--trials 10",
    Summary {
      trials: 10,
      different_pairs: 1,
      faces_used: "2 of 6",
      most_showings: 10,
      effects: [Effect("jaw_mm", guess: "0", error: "0.01437")],
    },
  )
}

test "a value just beyond 10 usual distances gets a warning" with scenarios {
  expect_summary(
    "face,jaw_mm\na,116\nb,120\nc,118\nd,123\ne,125\nf,161\n",
    "feature,guess\njaw_mm,0\n",
    "--trials 10",
    Summary {
      trials: 10,
      different_pairs: 1,
      faces_used: "2 of 6",
      most_showings: 10,
      effects: [Effect("jaw_mm", guess: "0", error: "0.01405")],
      warnings: [
        far_off_warning([
          `Warning: face "f" is far from the others in "jaw_mm", and is in 10 of 10 trials.`,
        ]),
      ],
    },
  )
}

test "a value with decimals is far off only beyond exactly 10 usual distances" with scenarios {
  (last, is_far) = each(("1.5", false), ("1.5000000001", true))
  warning = far_off_warning([
    `Warning: face "d" is far from the others in "wrinkles", and is in 10 of 10 trials.`,
  ])
  expect_summary(
    "face,wrinkles\na,0.4\nb,0.5\nc,0.6\nd,{last}\n",
    "feature,guess\nwrinkles,0\n",
    "--trials 10",
    Summary {
      trials: 10,
      different_pairs: 1,
      faces_used: "2 of 4",
      most_showings: 10,
      effects: [Effect("wrinkles", guess: "0", error: "0.575")],
      warnings: if is_far { [warning] } else { [] },
    },
  )
}

test "each far-off face gets a line, even if it's in no trial" with scenarios {
  expect_summary(
    "face,glasses\na,999\nb,0\nc,0\nd,0\ne,1\nf,1\ng,1\nh,999\n",
    "feature,guess\nglasses,1\n",
    "--trials 3 --max-showings 1",
    Summary {
      trials: 3,
      different_pairs: 3,
      faces_used: "6 of 8",
      most_showings: 1,
      effects: [Effect("glasses", guess: "1", error: "1.302")],
      warnings: [
        far_off_warning([
          `Warning: face "a" is far from the others in "glasses", and is in 0 of 3 trials.`,
          `Warning: face "h" is far from the others in "glasses", and is in 0 of 3 trials.`,
        ]),
      ],
    },
  )
}

test "a rare value isn't far off, and nor is a face that may not be shown" with scenarios {
  expect_summary(
    "face,beard,max_showings\na,0,1\nb,0,1\nc,0,1\nd,0,1\ne,1,4\nf,999,0\n",
    "feature,guess\nbeard,0\n",
    "--trials 4",
    Summary {
      trials: 4,
      different_pairs: 4,
      faces_used: "5 of 5",
      most_showings: 4,
      effects: [Effect("beard", guess: "0", error: "1")],
    },
  )
}

test "a face with a missing-value code in every feature is named as the likely cause"
    with scenarios {
  others = "face,しわ,gray\nann,0,0\nbo,1,0\ncy,0,2\ndi,1,2\n"
  note = "Face \"ed\" is far from the others, which may be the cause. Check it for stray values."
  with_tool(() => {
    write_file("faces", others + "ed,99999999,99999999\n")
    expect run_with("--trials 20") == refused("""
      these faces can't measure every feature.
        "しわ" and "gray" can't be told apart: each follows from the other.
      {note}
      Add faces that vary each feature by itself, or leave out the last feature on each line.
      """)

    write_file("faces", others + "ed,999,999\n")
    summary = run_with("--trials 20").stdout
    shown = saved_rows().count(row => row.has("ed"))
    expect summary.ends_with(
      "which inflates their errors.\n\n{note}\n\nWarning: face \"ed\" is far from the others in "
        + "\"しわ\" and \"gray\", and is in {shown} of 20 trials.\n{far_off_advice}\n"
    )
  })
}

test "the warning comes after the note on tangled features" with scenarios {
  expect_summary(
    "face,wrinkles,gray_hair\na,0,0\nb,1,0\nc,0,1\nd,1,1\ne,999,999\n",
    "feature,guess\nwrinkles,1\ngray_hair,-1.5\n",
    "--trials 4 --max-showings 2",
    Summary {
      trials: 4,
      different_pairs: 2,
      faces_used: "4 of 5",
      most_showings: 2,
      effects: [
        Effect("wrinkles", guess: "1", error: "1.522"),
        Effect("gray_hair", guess: "-1.5", error: "1.522"),
      ],
      warnings: [
        `Warning: these faces barely tell "wrinkles" and "gray_hair" apart, which inflates their errors.`,
        `Face "e" is far from the others, which may be the cause. Check it for stray values.`,
        far_off_warning([
          `Warning: face "e" is far from the others in "wrinkles" and "gray_hair", and is in 0 of 4 trials.`,
        ]),
      ],
    },
  )
}

test "a far-off face that tangles nothing gets just the warning" with scenarios {
  expect_summary(
    "face,wrinkles,gray_hair\na,0,0\nb,1,0\nc,0,1\nd,1,1\ne,20,20\n",
    "feature,guess\nwrinkles,1\ngray_hair,1\n",
    "--trials 4 --max-showings 2",
    Summary {
      trials: 4,
      different_pairs: 2,
      faces_used: "4 of 5",
      most_showings: 2,
      effects: [
        Effect("wrinkles", guess: "1", error: "1.3"),
        Effect("gray_hair", guess: "1", error: "1.3"),
      ],
      warnings: [
        far_off_warning([
          `Warning: face "e" is far from the others in "wrinkles" and "gray_hair", and is in 0 of 4 trials.`,
        ]),
      ],
    },
  )
}

// Up to three of twelve faces get stray values. The others' values are all from 0 to 3.
test "just the far-off faces are named, with their trials in the saved lists" (
  strays: [[Bool; 3]; 3],
  seed: u16,
) with scenarios {
  var sample = Sample {
    rows: List.filled_by(12, at => [F64(at % 2), F64(at % 3), F64(at % 4)]),
    guesses: [0.0, 0.0, F64(seed % 2)],
  }

  faces = [0, 1, 2].map(at => 4 * at + seed % 4)
  for at, face in faces {
    for feature, is_stray in strays[at] {
      if is_stray {
        sample.rows[face][feature] = if at == feature { -99.0 } else { 99.0 }
      }
    }
  }

  with_tool(() => {
    limits = List.filled_by(12, at => Size(2 + at))
    outcome = outcome_of(sample, limits, "--trials 20 --sessions 3 --seed {seed}")
    expect_true_to_lists(outcome, sample, limits, 20)

    var expected = List<Text>()
    for at, face in faces {
      features = match strays[at] {
        [false, false, false] => continue
        [true, false, false] => `"a"`
        [false, true, false] => `"b"`
        [false, false, true] => `"c"`
        [true, true, false] => `"a" and "b"`
        [true, false, true] => `"a" and "c"`
        [false, true, true] => `"b" and "c"`
        [true, true, true] => `"a", "b" and "c"`
      }

      expected.push(
        "Warning: face \"f{face}\" is far from the others in {features}, and is in "
          + "{outcome.pairs.count(pair => pair.has(face))} of 20 trials."
      )
    }

    lines = outcome.printed.lines().map(line => copy line)
    expect lines.filter(line => line.starts_with("Warning: face")) == expected
    expect lines.count(line => line == far_off_advice) == min(expected.size, 1)
  })
}
