// The saved lists, with no session rule.
import server/scenarios { write_file }
import ../main { with_tool }
import ./helpers/tool { run_with, saved_rows, with_example }

test "the saved lists keep to each face's own limit, and to the default" with scenarios {
  with_tool(() => {
    write_file(
      "faces",
      "face,しわ,gray,max_showings\nx,9,9,0\nann,0,0,1\nbo,1,0,\ncy,0,2,7\ndi,1,2,\n",
    )
    expect run_with("--trials 8 --max-showings 4").exit_code == 0
    rows = saved_rows()[1..]
    expect rows.size == 8 and rows.all(row => row[2] != row[3])
    expect ["x", "ann", "bo", "cy", "di"].map(name => rows.count(row => row.has(name)))
      == [0, 1, 4, 7, 4]
  })
}

test "the same seed gives the same lists, and another gives others" with scenarios {
  with_tool(() => {
    lists = [5, 5, 6].map(seed => {
      expect run_with("--trials 30 --seed {seed}").exit_code == 0
      saved_rows()
    })

    expect lists[0] == lists[1] and lists[0] != lists[2]
  })
}

// These are what earlier versions of the program saved.
test "with no session rule, a seed's lists are as they were" with scenarios {
  (options, pairs) = each(
    ("--seed 1", "f15-f09 f08-f21 f23-f08 f10-f11 f11-f10 f21-f08 f09-f15 f11-f10"),
    (
      "--seed 2 --max-showings 1",
      "f08-f23 f10-f12 f16-f06 f03-f24 f20-f21 f15-f07 f04-f14 f11-f09",
    ),
    ("--seed 3 --easy-start", "f03-f05 f23-f08 f08-f21 f10-f15 f05-f03 f15-f10 f08-f23 f10-f11"),
  )
  with_example(() => {
    expect run_with("--trials 8 --sessions 2 {options}").exit_code == 0
    expect saved_rows()[1..].map(row => row[2..].join("-")).join(" ") == pairs
  })
}
