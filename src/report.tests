import ./design { Pair }
import ./samples { catalog_of }

test "long sessions are written to their ends, and each is numbered from 1" {
  trials = List.filled_by(2500, at => Trial {
    session: at / 1200,
    pair: Pair { left: at % 3, right: (at + 1) % 3 },
  })

  rows = List.filled_by(2500, at => "{at / 1200 + 1},{at % 1200 + 1},f{at % 3},f{(at + 1) % 3}\n")
  expect session_lists(catalog_of([[0.0], [1.0], [2.0]]), trials, has_mark: false)
    == "session,trial,left,right\n" + rows.join("")
}
