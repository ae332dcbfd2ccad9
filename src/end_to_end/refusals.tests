// Features that can't be told apart, and the refusals for the budget, the guesses and rounding.
import server/scenarios { read_file, write_file }
import ../main { with_tool }
import ../samples { Sample, faces_file }
import ./helpers/tool { refused, run_with }

test "features that can't be told apart are named, and the earlier lists stay" with scenarios {
  with_tool(() => {
    write_file(
      "faces",
      "face,a,b,c,d,e,f\n1,1,4,3,7,5,0\n2,2,1,5,7,3,1\n3,3,0,7,7,3,0\n4,5,5,11,7,10,0\n5,0,2,1,7,2,0\n6,0,0,1,7,0,0\n7,1,1,3,7,2,1\n",
    )
    write_file("guesses", "feature,guess\na,0\nb,0\nc,0\nd,0\ne,0\nf,0\n")
    expect run_with("--trials 20") == refused("""
      these faces can't measure every feature.
        "a" and "c" can't be told apart: each follows from the other.
        "d" is the same in every face.
        "a", "b" and "e" can't be told apart: each follows from the others.
      Add faces that vary each feature by itself, or leave out the last feature on each line.
      """)
    expect read_file("lists") == "earlier lists"
  })
}

test "a feature that lies between two that go together isn't named" with scenarios {
  with_tool(() => {
    write_file(
      "faces",
      "face,wrinkles,jaw_mm,gray_hair\na,0,120,1\nb,1,118,3\nc,2,125,5\nd,4,121,9\n",
    )
    write_file("guesses", "feature,guess\nwrinkles,1\njaw_mm,0\ngray_hair,0.5\n")
    expect run_with("--trials 20") == refused("""
      these faces can't measure every feature.
        "wrinkles" and "gray_hair" can't be told apart: each follows from the other.
      Add faces that vary each feature by itself, or leave out the last feature on each line.
      """)
  })
}

test "every group is named, however many there are" with scenarios {
  // Ten features that can be told apart, and then each again in another unit.
  plain = Sample.random(25, 10, 1)
  rows = plain.rows.map(row => row + row.map(value => 2.54 * value))
  with_tool(() => {
    write_file("faces", faces_file(rows))
    write_file("guesses", Sample { rows, guesses: plain.guesses + plain.guesses }.guesses_file())
    groups = List.filled_by(10, at => {
      "  \"{Char(u8('a' + at))}\" and \"{Char(u8('k' + at))}\" can't be told apart: "
        + "each follows from the other.\n"
    })

    expect run_with("--trials 50") == refused(
      "these faces can't measure every feature.\n{groups.join("")}"
        + "Add faces that vary each feature by itself, or leave out the last feature on each line."
    )
  })
}

// "a" is on both lines, but leaving it out wouldn't do, since "b" and "c" are the same too.
test "the advice says which features to leave out" with scenarios {
  with_tool(() => {
    write_file("faces", "face,a,b,c\nann,0,0,0\nbo,1,2,3\ncy,2,4,6\ndi,3,6,9\n")
    write_file("guesses", "feature,guess\na,0\nb,0\nc,0\n")
    expect run_with("--trials 20") == refused("""
      these faces can't measure every feature.
        "a" and "b" can't be told apart: each follows from the other.
        "a" and "c" can't be told apart: each follows from the other.
      Add faces that vary each feature by itself, or leave out the last feature on each line.
      """)
  })
}

test "a face that may not be shown doesn't tell features apart" with scenarios {
  with_tool(() => {
    write_file("faces", "face,しわ,gray,max_showings\nann,0,0,\nbo,1,0,0\ndi,1,2,\n")
    expect run_with("--trials 20") == refused("""
      these faces can't measure every feature.
        "しわ" and "gray" can't be told apart: each follows from the other.
      Measuring 2 features takes at least 3 faces.
      """)
  })
}

test "a copy to seven digits is refused, and one to four gets a design" with scenarios {
  with_tool(() => {
    write_file("faces", "face,しわ,gray\nann,0,0\nbo,1,0.3937008\ncy,2,0.7874016\ndi,7,2.755906\n")
    expect run_with("--trials 20") == refused("""
      these faces can't measure every feature.
        "しわ" and "gray" can't be told apart: each follows from the other.
      Add faces that vary each feature by itself, or leave out the last feature on each line.
      """)

    write_file("faces", "face,しわ,gray\nann,0,0\nbo,1,0.3937\ncy,2,0.7874\ndi,7,2.756\n")
    expect run_with("--trials 20").exit_code == 0
  })
}

test "features that are nearly the same get a warning" with scenarios {
  with_tool(() => {
    write_file("faces", "face,しわ,gray\nann,0,0\nbo,1,0.39\ncy,2,0.79\n")
    expect run_with("--trials 20").stdout.ends_with(
      "\nWarning: these faces barely tell \"しわ\" and \"gray\" apart, which inflates their errors.\n"
    )
  })
}

test "other refusals say what to change" with scenarios {
  with_tool(() => {
    expect run_with("--trials 1") == refused("measuring 2 features takes at least 2 trials.")
    expect run_with("--trials 7 --max-showings 3")
      == refused("the budget is 7 trials, but the showing limits allow at most 6.")

    write_file("guesses", "feature,guess\nしわ,900\ngray,0\n")
    expect run_with("--trials 7") == refused(
      "the guesses make the answers so certain that some effect can't be measured. "
        + "Check that each is in log odds per unit of its feature."
    )

    write_file("faces", "face,しわ,gray\nann,0,1e13\nbo,1,1e13\ncy,0,10000000000002\n")
    write_file("guesses", "feature,guess\nしわ,0\ngray,0\n")
    expect run_with("--trials 7") == refused(
      "rounding would spoil the results, since \"gray\" has values far larger than the "
        + "differences that matter. Check it for a stray value, or subtract a constant from it."
    )

    expect read_file("lists") == "earlier lists"
  })
}

test "a face with no limit can't fill the budget by itself" with scenarios {
  with_tool(() => {
    write_file("faces", "face,wrinkles,max_showings\na,0,\nb,1,2\nc,3,1\n")
    write_file("guesses", "feature,guess\nwrinkles,1\n")
    expect run_with("--trials 4")
      == refused("the budget is 4 trials, but the showing limits allow at most 3.")
  })
}
