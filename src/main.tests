// The command's options, its exit codes and its saving. These tests run the real main on a
// simulated machine, and so do those in end_to_end/, which has a file for each other subject.
import server/scenarios {
  CommandResult, check_all_or_nothing, check_concurrent, read_file, run_command, start_command,
}
import ./end_to_end/helpers/tool { refused, run_with }

// Runs a test's commands on a machine with four faces at the corners of a square.
pub fn with_tool(scene: fn()) {
  scenarios.run(
    main,
    autostart: false,
    files: [
      ("faces", "face,しわ,gray\nann,0,0\nbo,1,0\ncy,0,2\ndi,1,2\n"),
      ("guesses", "feature,guess\nしわ,0\ngray,0\n"),
      ("lists", "earlier lists"),
    ],
    scene,
  )
}

test "bad input exits with 2, and a failed save with 3" with scenarios {
  with_tool(() => {
    expect run_command("x guesses --trials 4 -o lists")
      == CommandResult { exit_code: 2, stderr: "facepairs: x: no such file or folder\n" }
    expect run_command("faces faces --trials 4 -o lists") == CommandResult {
      exit_code: 2,
      stderr: "facepairs: faces: there's no column named \"feature\"\n",
    }

    for out in ["-o ./guesses", "--out guesses"] {
      expect run_command("faces guesses --trials 4 {out}")
        == CommandResult { exit_code: 2, stderr: "facepairs: --out would overwrite guesses\n" }
    }

    for options in ["", "--trials 0", "--trials 4 --sessions 5", "--trials 4 --max-showings 0"] {
      expect run_with(options).exit_code == 2
    }

    expect run_command("faces guesses --trials 4 -o none/lists")
      == CommandResult { exit_code: 3, stderr: "facepairs: none/lists: no such file or folder\n" }
    help = run_command("--help").stdout
    expect help.contains("usage") and not help.contains("at least 0")
  })
}

test "a budget above the cap is a mistake in the input, however large it is" with scenarios {
  budget = each("1000001", "1000000000000", "9223372036854775807", "99999999999999999999999")
  with_tool(() => {
    expect run_with("--trials {budget}") == CommandResult {
      exit_code: 2,
      stderr: "facepairs: --trials: should be a count of at least 1 and at most 1000000 "
        + "(see --help)\n",
    }

    expect read_file("lists") == "earlier lists"
  })
}

// test/largest_budget.sh makes a design of this size.
test "the cap itself is allowed, and showing limits have no cap" with scenarios {
  with_tool(() => {
    expect run_with("--trials 1000000 --max-showings 3")
      == refused("the budget is 1000000 trials, but the showing limits allow at most 6.")
    expect run_with("--trials 4 --max-showings 1000001").exit_code == 0
  })
}

test "other mistakes in the options aren't blamed on the cap" with scenarios {
  (options, message) = each(
    ("--trials 4 --sessions 5", "there are more sessions than trials"),
    ("--trials 4 --sessions 0", "--sessions: should be a count of at least 1"),
    ("--trials many", "--trials has to be an integer"),
  )
  with_tool(() => {
    expect run_with(options)
      == CommandResult { exit_code: 2, stderr: "facepairs: {message} (see --help)\n" }
  })
}

test "whatever fails, the lists are the old ones or the new ones" with scenarios {
  with_tool(() => check_all_or_nothing("faces guesses --trials 4 -o lists"))
}

test "two runs at once act as if one ran after the other" with scenarios {
  with_tool(() => {
    check_concurrent("faces guesses --trials 4 -o lists", "faces guesses --trials 6 -o lists")
  })
}

test "a reader that goes away ends the tool with 141" with scenarios {
  with_tool(() => {
    process = start_command("faces guesses --trials 4 -o lists")
    process.close_output()
    expect process.wait_for_exit(1m) == 141
  })
}
