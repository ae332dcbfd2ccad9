import ./samples { catalog_of }

type Tenths = Int where -3 <= it <= 3

test "the pair is the first oldest face and the first youngest, as whole numbers give them" (
  faces: [[Tenths; 3]; 6],
  guesses: [Tenths; 3],
) {
  ages = faces.map(face => face[0] * guesses[0] + face[1] * guesses[1] + face[2] * guesses[2])
  oldest = ages.find_where(age => ages.all(other => other <= age)) else panic("one is oldest")
  youngest = ages.find_where(age => ages.all(other => other >= age)) else panic("one is youngest")

  catalog = catalog_of(faces.map(face => face.map(value => F64(value) / 10.0)))
  found = easiest_pair(catalog, guesses.map(guess => F64(guess) / 10.0))
  if ages.all(age => age == ages[0]) {
    expect found is none
  } else {
    expect found == Pair { left: oldest, right: youngest }
  }
}

test "rounding doesn't break a tie" {
  expect easiest_pair(catalog_of([[0.3, 0.0], [0.1, 0.2], [0.0, 0.0]]), [1.0, 1.0])
    == Pair { left: 0, right: 2 }
  expect easiest_pair(catalog_of([[0.1, 0.2], [0.3, 0.0], [1.0, 0.0]]), [1.0, 1.0])
    == Pair { left: 2, right: 0 }
  expect easiest_pair(catalog_of([[0.1, 0.2], [0.3, 0.0]]), [1.0, 1.0]) is none
}

test "nor does it make one, however large or small the numbers are" {
  (large, small) = each((1e17, 1.0), (1.7e308, 5e-324))
  catalog = catalog_of([[large, 0.0], [large, small], [large, -small]])
  expect easiest_pair(catalog, [large, small]) == Pair { left: 1, right: 2 }
}

test "a face that may not be shown isn't chosen" {
  catalog = catalog_of([[9.0], [1.0], [2.0]], [0])
  pair = easiest_pair(catalog, [1.0]) else panic("two faces differ")
  expect (catalog.faces[pair.left].name, catalog.faces[pair.right].name) == ("f2", "f1")
}

test "the check of the lists wants the pair first in every session, on either side" {
  (easy, other) = (Pair { left: 2, right: 0 }, Pair { left: 2, right: 1 })
  (rows, is_kept) = each(
    ([(0, easy), (0, other), (1, easy.flipped())], true),
    ([(0, other), (0, easy), (1, easy)], false),
    ([(0, easy), (1, other), (1, easy)], false),
    ([(0, easy), (0, easy), (0, other)], false),
    ([(0, easy), (2, easy), (2, other)], false),
  )
  trials = rows.map(((session, pair)) => Trial { session, pair })
  expect opens_each_session(easy, trials, 2) == is_kept
}
