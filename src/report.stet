// Everything that the researcher reads: the session lists, the summary and the refusals.
import csv
import printf
import unicode
import ./axes { Tangle }
import ./far_off { FarFace }
import ./opening { Obstacle }
import ./plan { Plan, Refusal }
import ./request { Request }
import ./saved_file
import ./session_rules { Rule, SessionRules }
import ./sessions { Trial, times_shown }
import ./study { Catalog }

pub const byte_order_mark = "\u{feff}"

pub fn session_lists(catalog: Catalog, trials: [Trial], has_mark: Bool) -> Text {
  claim saved_file.lists_trials(result, catalog, trials)

  // The names have to stay exactly as they are, since the experiment finds its pictures by them.
  var writer = csv.Writer.for_programs(',', line_ending: :lf), number = 0
  header: List<Text> = ["session", "trial", "left", "right"]
  spec var table: List<List<Text>> = [header]
  writer.write_row(header)
  proof csv.written_table_grows(writer.pending_text(), "", table, 0, writer)
  for at, trial in trials {
    invariant not writer.escapes_formulas() and writer.separator_byte() == ','
    invariant csv.is_written_table(writer.pending_text(), table, ',', false)
    invariant table.size == at + 1 and table[0] == header
    invariant every row in table { row.size == 4 }
    invariant every done in 0..at {
      saved_file.is_row_for(table[done + 1], catalog, trials[done])
    }

    invariant if at > 0 { number >= 1 }
    invariant every done in 0..at {
      saved_file.is_trial_1(table[done + 1]) == sessions.starts_session(trials, done)
    }

    number = if at > 0 and trials[at - 1].session == trial.session { number + 1 } else { 1 }
    (left, right) = (catalog.faces[trial.pair.left], catalog.faces[trial.pair.right])
    row: List<Text> = ["{trial.session + 1}", "{number}", left.name, right.name]
    spec before = writer.pending_text()
    writer.write_row(row)
    spec table += [row]
    proof csv.written_table_grows(writer.pending_text(), before, table, at + 1, writer)
  }

  lists = writer.take_text()
  proof csv.written_table_reads_back(lists, table, ',', false)
  if has_mark { byte_order_mark + lists } else { lists }
}

pub fn summary(catalog: Catalog, guesses: [F64], request: Request, plan: Plan) -> Text {
  claim if far_off_warning(catalog, plan.trials) is some(warning) {
    result.ends_with("\n" + warning)
  }

  var paragraphs: List<Text> = [
    overview(catalog, request, plan),
    errors_table(catalog, guesses, plan),
  ]
  for tangle in plan.near_tangles {
    paragraphs.push(
      "Warning: these faces barely tell {in_words(tangle)} apart, which inflates their errors.\n"
    )
  }

  if stray_face_note(catalog, plan.near_tangles) is some(note) { paragraphs.push(note) }
  if far_off_warning(catalog, plan.trials) is some(warning) { paragraphs.push(warning) }
  paragraphs.join("\n")
}

const far_off_advice = "Check for a typing slip or a code for a missing value.\n"

fn far_off_warning(catalog: Catalog, trials: [Trial]) -> Text? {
  require every trial in trials { trial.pair.left != trial.pair.right }
  claim (result is none) == far_off.far_faces(catalog).is_empty()

  // There's a line for each far-off face and no other, with the number of trials that show it.
  claim if result is some(warning) {
    warning
      == far_off.far_faces(catalog).flat_map(
        far => far_off_line(catalog, far, times_shown(trials, far.face), trials.size).bytes
      ) + far_off_advice
  }

  far_faces = far_off.far_faces(catalog)
  if far_faces.is_empty() { return none }

  shown = trials_by_face(trials, catalog.faces.size)
  var lines = ""
  for far in far_faces {
    lines.add(far_off_line(catalog, far, shown[far.face], trials.size))
  }

  lines + far_off_advice
}

fn far_off_line(catalog: Catalog, far: FarFace, shown: Int, trial_count: Int) -> Text {
  "Warning: face {in_words([catalog.faces[far.face].name])} is far from the others in "
    + "{in_words(far.features)}, and is in {shown} of {trial_count} trials.\n"
}

// How many trials show each face.
fn trials_by_face(trials: [Trial], face_count: Size) -> List<Int> {
  require every trial in trials { trial.pair.left != trial.pair.right }
  claim result.size == face_count
  claim every face in 0..face_count { result[face] == times_shown(trials, face) }

  var shown = List.filled(face_count, 0)
  for trial in trials {
    shown[trial.pair.left] += 1
    shown[trial.pair.right] += 1
  }

  shown
}

// One face with a missing-value code in several features makes them seem to move together.
fn stray_face_note(catalog: Catalog, tangles: [Tangle]) -> Text? {
  far_faces = far_off.far_faces(catalog)
  suspects = tangles.filter_map(tangle => {
    far_faces.first_where(far => tangle.all(feature => far.features.has(feature)))?.face
  })

  name = catalog.faces[try suspects.first()].name
  "Face {in_words([name])} is far from the others, which may be the cause. "
    + "Check it for stray values.\n"
}

fn overview(catalog: Catalog, request: Request, plan: Plan) -> Text {
  shown = trials_by_face(plan.trials, catalog.faces.size)
  most_shown = shown.max() else panic("there's at least one face")
  pair_count = Set.of(plan.trials.map(trial => trial.pair.unordered())).size
  var rows: List<List<Text>> = [
    ["Trials", "{plan.trials.size}"],
    ["Sessions", "{request.session_count}"],
  ]
  if plan.opener is some(pair) {
    (older, younger) = (catalog.faces[pair.left], catalog.faces[pair.right])
    rows.push(["Opening pair", in_words([older.name, younger.name])])
  }

  rows.append([
    ["Different pairs", "{pair_count}"],
    ["Faces used", "{shown.count(times => times > 0)} of {catalog.faces.size}"],
    ["Most showings of a face", "{most_shown}"],
    ["D-efficiency", "at least {percent_rounded_down(plan.efficiency_bound)}"],
  ])
  unicode.format_table(rows, [])
}

fn percent_rounded_down(fraction: F64) -> Text {
  "{((1000.0 * fraction).floor() / 10.0).to_fixed(1)}%"
}

fn errors_table(catalog: Catalog, guesses: [F64], plan: Plan) -> Text {
  var rows: List<List<Text>> = [["Feature", "Guess", "Standard error"]]
  for at, feature in catalog.features {
    rows.push([feature, "{guesses[at]}", printf.format_double(plan.standard_errors[at], 'g', 4)])
  }

  unicode.format_table(rows, [:left, :right, :right])
}

pub fn explanation(refusal: Refusal, catalog: Catalog, request: Request) -> Text {
  features = catalog.features.size.with_noun("feature", "features")
  match refusal {
    :inseparable(tangles) => {
      advice = if catalog.faces.size <= catalog.features.size {
        "Measuring {features} takes at least {catalog.features.size + 1} faces."
      } else {
        "Add faces that vary each feature by itself, or leave out the last feature on each line."
      }

      lines = tangles.map(tangle => "  {describe(tangle)}\n").join("")
      note = stray_face_note(catalog, tangles) else ""
      "these faces can't measure every feature.\n{lines}{note}{advice}"
    }
    :too_few_trials => "measuring {features} takes at least {catalog.features.size} trials."
    :too_many_trials(most) =>
      "the budget is {request.budget} trials, but the showing limits allow at most {most}."
    :session_too_long(overrun) => "the longest session has "
      + "{request.longest_session().with_noun("trial", "trials")}, but with these "
      + "{catalog.faces.size} faces {overrun.rule.option} allows at most {overrun.longest}."
    :search_failed if not request.rules.is_empty() =>
      "the search found no design that keeps {rules_in_words(request.rules)} and "
        + "measures every feature. Try another --seed, looser rules or limits, or more sessions."
    :search_failed => "the search found no pairs within the showing limits that measure every "
      + "feature. Try another --seed, or raise the limits or the budget."
    :guesses_too_large => "the guesses make the answers so certain that some effect can't be "
      + "measured. Check that each is in log odds per unit of its feature."
    :lost_to_rounding(feature) => "rounding would spoil the results, since {in_words([feature])} "
      + "has values far larger than the differences that matter. Check it for a stray value, or "
      + "subtract a constant from it."
    :no_easy_start(obstacle) => explain_obstacle(obstacle, catalog, request)
  }
}

fn explain_obstacle(obstacle: Obstacle, catalog: Catalog, request: Request) -> Text {
  match obstacle {
    :all_look_alike => "--easy-start needs an oldest face and a youngest, but the guesses make "
      + "every face look the same age."
    :over_limit(face, limit) => "--easy-start shows {in_words([catalog.faces[face].name])} in each "
      + "of the {request.session_count} sessions, but its showing limit is {limit}."
    :too_few_others => "--easy-start gives {request.session_count} of the {request.budget} trials "
      + "to one pair, so measuring {catalog.features.size} features takes at least "
      + "{request.session_count + catalog.features.size - 1} trials."
    :search_failed if not request.rules.is_empty() =>
      "with --easy-start, the search found no design that keeps {rules_in_words(request.rules)} "
        + "and measures every feature. Try another --seed, or looser rules or limits."
    :search_failed => "with --easy-start, the search found no design within the showing limits "
      + "that measures every feature. Try another --seed, higher limits or fewer sessions."
  }
}

fn rules_in_words(given: SessionRules) -> Text {
  options = Rule.all.filter(rule => given.has(rule)).map(rule => copy rule.option)
  "the session rules ({options.join(", ")})"
}

fn describe(tangle: Tangle) -> Text {
  match tangle.size {
    1 => "{in_words(tangle)} is the same in every face."
    2 => "{in_words(tangle)} can't be told apart: each follows from the other."
    else => "{in_words(tangle)} can't be told apart: each follows from the others."
  }
}

// As in `"a", "b" and "c"`.
fn in_words(names: [Text]) -> Text {
  var words = ""
  for at, name in names {
    if at > 0 {
      words.add(if at == names.size - 1 { " and " } else { ", " })
    }

    words.add("\"{printf.replace_control_chars(name)}\"")
  }

  words
}

expect percent_rounded_down(0.98799) == "98.7%"
