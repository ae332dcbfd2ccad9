import ./design { Pair }
import ./samples { Sample, catalog_of }

test "long sessions are written to their ends, and each is numbered from 1" {
  trials = List.filled_by(2500, at => Trial {
    session: at / 1200,
    pair: Pair { left: at % 3, right: (at + 1) % 3 },
  })

  rows = List.filled_by(2500, at => "{at / 1200 + 1},{at % 1200 + 1},f{at % 3},f{(at + 1) % 3}\n")
  expect session_lists(catalog_of([[0.0], [1.0], [2.0]]), trials, has_mark: false)
    == "session,trial,left,right\n" + rows.join("")
}

test "the summary never rounds the efficiency up, nor down by more than a tenth" (part: u16) {
  (catalog, request) = (
    catalog_of([[0.0], [1.0]]),
    Request { budget: 1, session_count: 1, default_limit: none, seed: 1 },
  )

  plan = Plan {
    trials: [Trial { session: 0, pair: Pair { left: 0, right: 1 } }],
    standard_errors: [2.0],
    efficiency_bound: F64(part) / 65536.0,
    near_tangles: [],
  }

  tenths = 1000 * Int(part) / 65536
  expect summary(catalog, [0.0], request, plan)
    .contains("\nD-efficiency             at least {tenths / 10}.{tenths % 10}%\n")
}

type Power = Int where 3 <= it <= 12

// The features of the other faces are independent, so any tangle is the stray face's doing.
test "whichever face tangles the features by its stray values, it's named" (
  power: Power,
  seed: u16,
) {
  var sample = Sample.random(40, 2 + seed % 3, seed)
  stray = seed % 40
  sample.rows[stray] =
    sample.guesses.map(guess => (if guess < 0.0 { -9.0 } else { 9.0 }) * 10.0.powi(power))
  catalog = catalog_of(sample.rows)
  request = Request { budget: 6, session_count: 1, default_limit: none, seed: 1 }
  text = summary(
    catalog,
    sample.guesses,
    request,
    plan.make_plan(catalog, sample.guesses, request),
  ) catch refusal {
    explanation(refusal, catalog, request)
  }

  expect text.contains("Face \"f{stray}\" is far from the others")
}

// In both features, the middle is 2 and the usual distance is 1.
test "a tangle is blamed on the first face that's far off in all of its features" {
  others: List<List<F64>> = [0.0, 1.0, 1.0, 1.0, 2.0, 3.0, 3.0].map(value => [value, value])
  tangles: List<Tangle> = [["a", "b"]]
  expect stray_face_note(catalog_of(others + [[12.0, 12.0], [12.0, 99.0]]), tangles) is none
  expect stray_face_note(catalog_of(others + [[2.0, 99.0], [13.0, 13.0], [99.0, 99.0]]), tangles)
    == "Face \"f8\" is far from the others, which may be the cause. Check it for stray values.\n"
}
