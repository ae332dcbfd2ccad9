import ./samples { catalog_of }

fn tangles_of(rows: [List<F64>]) -> List<Text> {
  _ = find_axes(catalog_of(rows)) catch e { return e.tangles.map(tangle => tangle.join(" ")) }
  []
}

test "names the two features that move together, and not the one between them" {
  expect tangles_of([[1.0, 5.0, 0.7], [2.0, 3.0, 0.4], [3.0, 9.0, 0.1], [7.0, 4.0, -1.1]])
    == ["a c"]
}

test "names a feature that never varies" {
  expect tangles_of([[1.0, 0.1], [2.0, 0.1], [4.0, 0.1]]) == ["b"]
  expect tangles_of([[0.0, 1.0], [0.0, 2.0], [0.0, 4.0]]) == ["a"]
  expect tangles_of([[0.3], [0.1 + 0.2]]) == ["a"]
  expect tangles_of([[1.0, 2.0]]) == ["a", "b"]
}

test "names a sum and its parts, even a small one" {
  share = each(1.0, 0.0001)
  rows = [(1.0, 5.0, 2.0), (2.0, 3.0, 2.0), (3.0, 9.0, 1.0), (7.0, 4.0, 8.0), (0.0, 1.0, 5.0)]
  expect tangles_of(rows.map(((a, b, c)) => [a, b, c, a + share * c])) == ["a c d"]
}

test "units and offsets make no difference" {
  (scale, offset) = each((1e-300, 0.0), (1e300, 0.0), (0.1, 1e11))
  values = [1.0, 2.0, 3.0, 7.0]
  expect tangles_of(values.map(x => [x * scale + offset, x])) == ["a b"]
  expect tangles_of(values.map(x => [x * scale + offset, x * x])).is_empty()
}

test "a rounded copy is told apart, but only poorly" {
  rows: List<List<F64>> =
    [1.0, 2.5, 3.0, 7.0, 4.0].map(cm => [cm, (cm - 4.0).abs(), (cm / 2.54).round_to(2)])
  expect tangles_of(rows).is_empty()
  expect near_tangles(catalog_of(rows)) == [["a", "c"]]
}

// Eight faces, in which one feature misses being a mix of the others by this share of its spread.
// `group` is how many features that involves, and `turn` moves them among the columns.
fn nearly_tangled(miss: F64, group: Size, turn: Size) -> (List<List<F64>>, Tangle) {
  rows = List.filled_by(8, face => {
    (x, y, z) = ((-1.0).powi(face), (-1.0).powi(face / 2), (-1.0).powi(face / 4))
    mix = if group == 2 { x } else { (x + y) / 2.0.sqrt() }
    values = [30.0 * x + 500.0, 0.02 * y, 7.0 * (mix + miss * z) - 4.0]
    List.filled_by(3, at => values[(at + turn) % 3])
  })

  names: List<Text> = ["a", "b", "c"]
  (rows, names.filter(name => group == 3 or name != names[(4 - turn) % 3]))
}

test "features can't be told apart within a millionth of their spread, and can beyond it" {
  (group, turn) = (each(2, 3), each(0..3))
  for miss in [1e-9, 1e-6] {
    (rows, tangle) = nearly_tangled(miss, group, turn)
    expect tangles_of(rows) == [tangle.join(" ")]
  }

  expect tangles_of(nearly_tangled(2e-6, group, turn).0).is_empty()
}

test "there's a warning within 5% of their spread, and none at 10%" {
  (group, turn) = (each(2, 3), each(0..3))
  (rows, tangle) = nearly_tangled(0.05, group, turn)
  expect near_tangles(catalog_of(rows)) == [tangle]
  expect near_tangles(catalog_of(nearly_tangled(0.1, group, turn).0)).is_empty()
}

// Both features' tolerances count, so these are `same_within` and `close_within` times root 2.
test "a copy is refused within 1.4 millionths and warned of within 7%, as README.md says" {
  turn = each(0..3)
  (rows, tangle) = nearly_tangled(1.4e-6, 2, turn)
  expect tangles_of(rows) == [tangle.join(" ")]
  expect tangles_of(nearly_tangled(1.45e-6, 2, turn).0).is_empty()
  expect near_tangles(catalog_of(nearly_tangled(0.07, 2, turn).0)) == [tangle]
  expect near_tangles(catalog_of(nearly_tangled(0.072, 2, turn).0)).is_empty()
}

type Level = Int where -1 <= it <= 1

// Whether some mix of just these three features is the same in every face, in exact arithmetic.
// With such small levels, no weight in the mix needs to be above 8.
fn has_constant_mix(rows: [[Level; 3]], names: [Str]) -> Bool {
  reach = ["a", "b", "c"].map(name => if names.has(name) { 8 } else { 0 })
  for a in -reach[0]..=reach[0] {
    for b in -reach[1]..=reach[1] {
      for c in -reach[2]..=reach[2] {
        mixes = rows.map(row => a * row[0] + b * row[1] + c * row[2])
        if (a, b, c) != (0, 0, 0) and mixes.all(mix => mix == mixes[0]) { return true }
      }
    }
  }

  false
}

test "agrees with exact arithmetic, and blames no feature needlessly" (
  first: [Level; 3],
  rest: List<[Level; 3]>,
) {
  var rows = copy rest.first_items(5)
  rows.push(first)
  tangles = tangles_of(rows.map(row => row.map(level => F64(level))))
  expect tangles.is_empty() == not has_constant_mix(rows, ["a", "b", "c"])
  for tangle in tangles {
    names = tangle.words().list()
    expect has_constant_mix(rows, names)
    for name in names {
      expect not has_constant_mix(rows, names.filter(other => other != name))
    }
  }
}

test "without the last feature of each tangle, the rest can be told apart" (
  first: [Level; 5],
  rest: List<[Level; 5]>,
) {
  var faces = copy rest.first_items(4)
  faces.push(first)
  rows = faces.map(face => face.map(level => F64(level)))
  tangles = tangles_of(rows)
  kept = [0, 1, 2, 3, 4].filter(at => {
    not tangles.any(tangle => tangle.ends_with("{Char(u8('a' + at))}"))
  })

  expect kept.size + tangles.size == 5
  if not kept.is_empty() {
    expect tangles_of(rows.map(row => kept.map(at => row[at]))).is_empty()
  }
}
