fn faces_mistake(text: [u8]) -> Text {
  _ = read_faces(text) catch e { return e.message }
  "no mistake"
}

fn guesses_mistake(text: Str) -> Text {
  _ = read_guesses(text, ["a", "b"]) catch e { return e.message }
  "no mistake"
}

test "reads a Japanese spreadsheet's export, with its columns in any order" {
  catalog = read_faces(
    "\u{feff}しわ,face,max_showings,白髪\r\n0.5,顔1\u{3000},3,-2\r\n1e2,\"b,c\",, 7\r\n,,,\r\n"
  )
  expect catalog.features == ["しわ", "白髪"]
  expect catalog.faces == [
    Face { name: "顔1", values: [0.5, -2.0], limit: 3 },
    Face { name: "b,c", values: [100.0, 7.0], limit: none },
  ]
}

test "a face's own limit comes before the default" {
  catalog = read_faces("face,a,max_showings\nx,1,1\ny,2,\nz,3,9")
  expect catalog.limits(5, 20) == [1, 5, 9]
  expect catalog.limits(none, 20) == [1, 20, 9]
}

test "a face whose limit is 0 is left out" {
  expect read_faces("face,a,max_showings\nx,1,0\ny,2,").faces.map(face => face.name) == ["y"]
}

type Limit = Int where 0 <= it <= 3

test "each face keeps its own row's values and limit" (rows: List<(i16, i16, Limit?)>) {
  var file = "b,max_showings,face,a\n0,,first,0\n"
  var expected: List<Face> = [Face { name: "first", values: [0.0, 0.0], limit: none }]
  for at, (a, b, limit) in rows {
    file.add("{b},{if limit is some(own) { "{own}" } else { "" }},f{at},{a}\n")
    if limit != 0 {
      expected.push(Face {
        name: "f{at}",
        values: [F64(b), F64(a)],
        limit: limit.map(n => Size(n)),
      })
    }
  }

  expect read_faces(file).faces == expected
}

test "a long file is read to its end, and its last face can't repeat its first" {
  file = "face,a,max_showings\n" + List.filled_by(3000, at => "f{at},{at},{at + 1}\n").join("")
  expect read_faces(file).faces
    == List.filled_by(3000, at => Face { name: "f{at}", values: [F64(at)], limit: Size(at + 1) })
  expect faces_mistake(file + "F0,1,1") == `line 3002: "F0" is already on line 2`
}

test "mistakes in the faces are named" {
  expect faces_mistake("") == "it's empty"
  expect faces_mistake("face,a") == "there are no faces to show"
  expect faces_mistake("name,a\nx,1") == `there's no column named "face"`
  expect faces_mistake("face,max_showings\nx,1") == "there's no column for a feature"
  expect faces_mistake("face,a,a\nx,1,2") == `line 1: two columns are named "a"`
  expect faces_mistake("face,a,\nx,1,2") == "line 1: column 3 has no name"
  expect faces_mistake("face,a\n\nx,1,2") == "line 3: expected 2 cells, but found 3"
  expect faces_mistake("face,a\n,1") == "line 2: the face has no name"
  expect faces_mistake("face,a\n\"x,1") == "a quote isn't closed, on line 2"
  expect faces_mistake([0x8a, 0xe7]).starts_with("it isn't UTF-8")
}

test "a value has to be a finite number, and a limit a count" {
  value = each("", "old", "NaN", "inf", "1e999", "１")
  expect faces_mistake("face,a\nx,{value}")
    == "line 2: a should be a number such as -1.5, but is \"{value}\""

  limit = each("-1", "2.5", "many")
  expect faces_mistake("face,a,max_showings\nx,1,{limit}")
    == "line 2: max_showings should be empty or a count such as 12, but is \"{limit}\""
}

test "a face can't be listed twice, however it's spelled" {
  (first, second) = each(("x", "x"), ("x", "X"), ("が", "か\u{3099}"))
  expect faces_mistake("face,a\n{first},1\n{second},2")
    == "line 3: \"{second}\" is already on line 2"
}

test "guesses are matched to features by name" {
  expect read_guesses("guess,feature,source\n2,b,pilot\n-1,a,", ["a", "b"]) == [-1.0, 2.0]
  expect guesses_mistake("feature,guess\na,1")
    == `"b" has no guess (write 0 if you expect no effect)`
  expect guesses_mistake("feature,guess\nc,1") == `line 2: the faces have no feature "c"`
  expect guesses_mistake("feature,guess\na,1\na,2") == `line 3: "a" already has a guess`
}

test "a damaged file is read or refused, and never causes a panic" (position: u8, new_byte: u8?) {
  var input = copy "face,a,max_showings\n\"x\",1.5,3\ny,-2,\n".bytes
  index = Int(position) % input.size
  if new_byte is some(byte) { input[index] = byte } else { input.truncate(index) }
  catalog = read_faces(input) catch _ { return }
  expect catalog.faces.all(face => face.values.size == catalog.features.size)
}

// Each name can be spelled in these ways. Case, width and a missing mark make another name.
const spellings: List<List<Text>> = [
  ["ひげ", "ひけ\u{3099}"],
  ["ひけ"],
  ["ﾋｹﾞ"],
  ["ヒゲ", "ヒケ\u{3099}"],
  ["\u{e2}ge", "a\u{302}ge"],
  ["\u{c2}ge", "A\u{302}ge"],
  ["\u{1ec7}", "e\u{323}\u{302}", "e\u{302}\u{323}", "\u{ea}\u{323}"],
]

type Name = Int where 0 <= it <= 6
type Heading = Int where 0 <= it <= 3

fn spelled(name: Name, choice: u8) -> Text { spellings[name][choice % spellings[name].size] }

test "the guesses depend on neither their extra columns nor how either file composes a name" (
  choices: [(u8, u8); 7],
  extras: List<(Heading, u8)>,
) {
  features = List.filled_by(7, name => spelled(name, choices[name].0))
  catalog = read_faces("face,{features.join(",")}\nx,0,0,0,0,0,0,0")
  expect catalog.features == features

  var rows: List<List<Text>> = [["feature", "guess"]]
  for name in reverse 0..7 { rows.push([spelled(name, choices[name].1), "{name}"]) }
  for (heading, place) in extras {
    at = place % (rows[0].size + 1)
    rows[0].insert(at, ["", "note", "Guess", "face"][heading])
    for edit row in rows[1..] { row.insert(at, "9") }
  }

  expect read_guesses(rows.map(row => row.join(",")).join("\n"), catalog.features)
    == [0.0, 1.0, 2.0, 3.0, 4.0, 5.0, 6.0]
}

test "two names in one file are a mistake just if they're one name" (
  first: (Name, u8),
  second: (Name, u8),
) {
  (a, b) = (spelled(first.0, first.1), spelled(second.0, second.1))
  is_one = first.0 == second.0
  expect faces_mistake("face,{a},{b}\nx,1,2")
    == if is_one { "line 1: two columns are named \"{b}\"" } else { "no mistake" }

  message = if is_one { "\"{b}\" already has a guess" } else { "the faces have no feature \"{b}\"" }
  expect read_guesses("feature,guess\n{a},1\n{b},2", [a]) fails Mistake {
    message: "line 3: {message}",
  }
}

test "the guesses can't have two columns for the feature or for the guess" {
  name = each("feature", "guess")
  expect guesses_mistake("feature,,guess,{name}\na,,1,1\nb,,1,1")
    == "line 1: two columns are named \"{name}\""
}
