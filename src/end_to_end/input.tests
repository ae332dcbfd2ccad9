// How the two files are read.
import server/scenarios { CommandResult, read_file_bytes, write_file }
import ../main { with_tool }
import ./helpers/summary { Effect, Summary }
import ./helpers/tool { expect_summary, run_with }

fn expect_one_feature(feature: Str, guesses: Str) {
  expect_summary("face,{feature}\na,0\nb,1\n", guesses, "--trials 2", Summary {
    trials: 2,
    different_pairs: 1,
    faces_used: "2 of 2",
    most_showings: 2,
    effects: [Effect(feature, guess: "1", error: "1.595")],
  })
}

test "names and Excel's byte-order mark come back as they went in" with scenarios {
  with_tool(() => {
    write_file("faces", "\u{feff}face,a\r\n-007,0\r\n\"顔,2\",1\r\n")
    write_file("guesses", "feature,guess\na,1\n")
    expect run_with("--trials 2").exit_code == 0
    lists = (read_file_bytes("lists") else []).utf8_lossy()
    (forward, backward) = ("-007,\"顔,2\"", "\"顔,2\",-007")
    expect [(forward, backward), (backward, forward)].any(((first, second)) => {
      lists == "\u{feff}session,trial,left,right\n1,1,{first}\n1,2,{second}\n"
    })
  })
}

test "extra columns in the guesses are ignored, whatever their headings" with scenarios {
  expect_one_feature(
    "x",
    """
      "","feature","guess","note","note",""
      "1","x",1,"from the pilot","rough","check"
      """,
  )
}

test "a feature is found however it's composed, and printed as the faces spell it" with scenarios {
  (in_faces, in_guesses) = each(("ひげ", "ひけ\u{3099}"), ("ひけ\u{3099}", "ひげ"))
  expect_one_feature(in_faces, "feature,guess\n{in_guesses},1\n")
}

test "a column that's needed can't come twice, however it's composed" with scenarios {
  (faces, guesses, message) = each(
    (
      "face,x\na,0\nb,1\n",
      "feature,guess,guess\nx,1,2\n",
      `guesses: line 1: two columns are named "guess"`,
    ),
    (
      "face,ひげ,ひけ\u{3099}\na,0,0\nb,1,0\nc,0,1\n",
      "feature,guess\nひげ,1\nひけ\u{3099},1\n",
      "faces: line 1: two columns are named \"ひけ\u{3099}\"",
    ),
  )
  with_tool(() => {
    write_file("faces", faces)
    write_file("guesses", guesses)
    expect run_with("--trials 4")
      == CommandResult { exit_code: 2, stderr: "facepairs: {message}\n" }
  })
}

test "a spreadsheet's spaces, empty rows and order of columns make no difference" with scenarios {
  expect_summary(
    "\u{feff}face,しわ,白髪\r\n顔1,0,0\r\n顔2, 1 ,0\r\n顔3,0,2\r\n顔4,1,2\r\n,,\r\n",
    "guess,feature\r\n0,白髪\r\n0,しわ\r\n",
    "--trials 3 --sessions 2 --gap 0",
    Summary {
      trials: 3,
      sessions: 2,
      different_pairs: 2,
      faces_used: "4 of 4",
      most_showings: 2,
      percent: "94.2",
      effects: [
        Effect("しわ", guess: "0", error: "1.225"),
        Effect("白髪", guess: "0", error: "0.6124"),
      ],
    },
  )
}
