// Helpers that run the command on a drawn study, and check its summary against its lists.
import server/scenarios { write_file }
import ../../design { Pair }
import ../../samples { Sample, all_pairs, faces_file }
import ../../session_rules { SessionRules }
import ./summary { printed_effects, printed_figure, printed_percent }
import ./tool { run_with, saved_rows }

pub type Limit = Int where 2 <= it <= 4
pub type Budget = Int where 3 <= it <= 5

// What a researcher gets from a run, read back from the saved file and the printed text.
pub data Outcome { pairs: List<Pair>, printed: Text }

pub fn Outcome.figure(self, label: Str) -> Text? { printed_figure(@printed, label) }

pub fn Outcome.efficiency(self) -> F64 { printed_percent(@printed) / 100.0 }

pub fn outcome_of(sample: Sample, limits: [Size], options: Str) -> Outcome {
  write_file("faces", faces_file(sample.rows, limits))
  write_file("guesses", sample.guesses_file())
  result = run_with(options)
  expect result.exit_code == 0
  Outcome { pairs: saved_rows()[1..].map(row => pair_in(row)), printed: result.stdout }
}

pub fn saved_sessions() -> List<List<Pair>> {
  var sessions = List<List<Pair>>()
  for row in saved_rows()[1..] {
    if row[1] == "1" { sessions.push([]) }
    expect row[0] == "{sessions.size}"
    sessions[sessions.size - 1].push(pair_in(row))
  }

  sessions
}

fn pair_in(row: [Text]) -> Pair { Pair { left: face_at(row[2]), right: face_at(row[3]) } }

fn face_at(name: Str) -> Size {
  Size(name.trim_prefix("f").to_int() else panic("it's numbered"))
}

pub fn options_for(rules: SessionRules) -> Text {
  var options = "--gap {rules.gap}"
  if rules.unique_pairs { options.add(" --unique-pairs") }
  if rules.max_per_session is some(most) { options.add(" --max-per-session {most}") }
  options
}

pub fn expect_true_to_lists(outcome: Outcome, sample: Sample, limits: [Size], budget: Size) {
  expect outcome.pairs.size == budget and outcome.pairs.all(pair => pair.left != pair.right)
  for face, limit in limits { expect outcome.pairs.count(pair => pair.has(face)) <= limit }
  effects = printed_effects(outcome.printed)
  for at, error in sample.standard_errors(outcome.pairs) {
    printed = effects[at].error.to_float() else panic("it's a number")
    expect (printed / error).is_near(1.0, 5.1e-4)  // Four digits are printed.
    expect effects[at].guess == "{sample.guesses[at]}"
  }

  shown = List.filled_by(limits.size, face => outcome.pairs.count(pair => pair.has(face)))
  met = all_pairs(limits.size)
    .count(pair => { outcome.pairs.has(pair) or outcome.pairs.has(pair.flipped()) })

  expect outcome.figure("Trials") == "{budget}"
  expect outcome.figure("Different pairs") == "{met}"
  expect outcome.figure("Faces used") == "{shown.count(times => times > 0)} of {limits.size}"
  expect outcome.figure("Most showings of a face") == "{shown.max() else 0}"
}

pub fn expect_balanced_sides(pairs: [Pair], face_count: Size) {
  var leads = List.filled(face_count, 0)
  for pair in pairs {
    leads[pair.left] += 1
    leads[pair.right] -= 1
    expect leads.all(lead => lead.abs() <= 1)
  }
}
