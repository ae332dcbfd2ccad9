// Helpers that run the command, and read what it saves.
import server/scenarios { CommandResult, read_file, run_command, write_file }
import ../../main { with_tool }
import ./summary { Summary }

pub const example_faces: [u8] = embed "../../../example/faces.csv"
pub const example_guesses: [u8] = embed "../../../example/guesses.csv"

pub fn with_example(scene: fn()) {
  with_tool(() => {
    write_file("faces", example_faces)
    write_file("guesses", example_guesses)
    scene()
  })
}

pub fn run_with(options: Str) -> CommandResult { run_command("faces guesses -o lists {options}") }

pub fn saved_rows() -> List<List<Text>> {
  lists = read_file("lists") else panic("the lists were saved")
  lists.lines().map(line => line.split(',').map(cell => copy cell))
}

pub fn refused(reason: Str) -> CommandResult {
  CommandResult { exit_code: 1, stderr: "facepairs: no design was made: {reason}\n" }
}

pub fn expect_summary(faces: Str, guesses: Str, options: Str, expected: Summary) {
  with_tool(() => {
    write_file("faces", faces)
    write_file("guesses", guesses)
    expect run_with(options) == CommandResult { stdout: expected.text() }
  })
}
