// facepairs FACES GUESSES --trials N --out FILE
//
// Reads the two files, saves the session lists and prints a summary. Only this module uses ports.
import cli
import io
import printf
import ./plan
import ./report
import ./request { Count, Request }
import ./saved_file
import ./session_rules { Gap, PerSession, SessionRules }
import ./study { Catalog, Mistake }

const max_trials = 1_000_000

type TrialCount = Int where 1 <= it <= max_trials

// Chooses the pairs of faces that measure the features' effects most precisely.
data Options {
  faces: cli.File,  // CSV with a face column, a column for each feature, and maybe max_showings
  guesses: cli.File,  // CSV with the columns feature and guess, in log odds per unit
  trials: TrialCount,  // how many trials there are, over all sessions
  out: cli.File,  // where to save the session lists, as CSV
  sessions: Count = 1,  // how many sessions share the trials
  max_showings: Count?,  // how often a face may be shown in all, if it has no limit of its own
  unique_pairs: Bool,  // show no pair twice in a session
  max_per_session: PerSession?,  // how often a face may be shown in one session
  gap: Gap = 0,  // how many other trials have to come between two that show the same face
  easy_start: Bool,  // open each session with the faces that look oldest and youngest
  seed: Int = 1,  // another seed gives other lists
} where sessions <= trials, "there are more sessions than trials"

Options is cli.Cli { faces as "FACES", guesses as "GUESSES", out as "-o --out" }

table Stage | exit_code: u8 {
  designing | 1
  reading   | 2
  writing   | 3
}

type Failure { stage: Stage, message: Text }

// What's saved is the plan that was made for this command, and it keeps the rules.
claim before io.save(_, file, _) {
  any cli.read<Options>(_, _, _, _, _) returned options {
    any plan.make_plan(catalog, guesses, request) returned made {
      is_study_given(options, catalog, guesses)
        and is_request_given(options, request)
        and saved_file.lists_trials(file, catalog, made.trials)
        and saved_file.keeps_design_rules(file, catalog, options.trials, options.max_showings)
        and saved_file.keeps_session_rules(file, catalog, request.rules)
        and if options.easy_start {
          made.opener is some(pair) and saved_file.opens_with(file, catalog, pair, options.sessions)
        }
    }
  }
}

// Only --out is written, in one atomic step that lasts, and never if it's one of the inputs.
claim before io.save(path, _, is_durable) {
  any cli.read<Options>(_, _, _, _, _) returned options {
    path == options.out.path()
      and is_durable
      and not io.save called
      and io.is_same_file(options.faces.path(), path) returned false
      and io.is_same_file(options.guesses.path(), path) returned false
  }
}

claim never uses files except [files.read, io.save]

spec fn is_study_given(options: Options, catalog: Catalog, guesses: [F64]) -> Bool {
  (any study.read_faces(file) returned found {
    was_read(options.faces, file) and identical(found, catalog)
  })
    and any study.read_guesses(file, features) returned found {
      was_read(options.guesses, file) and features == catalog.features and identical(found, guesses)
    }
}

spec fn was_read(file: cli.File, contents: [u8]) -> Bool {
  any io.read(path, _) returned found { path == file.path() and found == contents }
}

spec fn is_request_given(options: Options, request: Request) -> Bool {
  request.budget == options.trials
    and request.session_count == options.sessions
    and request.default_limit == options.max_showings
    and request.seed == options.seed
    and request.rules.unique_pairs == options.unique_pairs
    and request.rules.max_per_session == options.max_per_session
    and request.rules.gap == options.gap
    and request.easy_start == options.easy_start
}

fn read_input(file: cli.File, out: cli.File) -> List<u8> {
  contents = io.read(file.path()) catch e {
    fail Failure { stage: :reading, message: e.unquoted() }
  }

  // The input has just been read, so a failure here is the output's.
  is_out = io.is_same_file(file.path(), out.path()) catch e {
    fail Failure { stage: :writing, message: e.unquoted() }
  }

  if is_out {
    fail Failure { stage: :reading, message: "--out would overwrite {file.text()}" }
  }

  contents
}

fn mistake_in(file: cli.File, mistake: Mistake) -> Failure {
  Failure {
    stage: :reading,
    message: printf.replace_control_chars("{file.text()}: {mistake.message}"),
  }
}

fn run(options: Options) {
  // There's only one plan, so the summary that's printed is of the lists that are saved.
  claim plan.make_plan.calls.size <= 1
  claim if succeeds {
    io.save returned _ and any plan.make_plan(catalog, guesses, request) returned made {
      io.printed() == report.summary(catalog, guesses, request, made)
    }
  }

  faces_file = read_input(options.faces, options.out)
  catalog = study.read_faces(faces_file) catch e { fail mistake_in(options.faces, e) }
  guesses_file = read_input(options.guesses, options.out)
  guesses = study.read_guesses(guesses_file, catalog.features) catch e {
    fail mistake_in(options.guesses, e)
  }

  request = Request {
    budget: options.trials,
    session_count: options.sessions,
    default_limit: options.max_showings,
    seed: options.seed,
    rules: SessionRules {
      unique_pairs: options.unique_pairs,
      max_per_session: options.max_per_session,
      gap: options.gap,
    },
    easy_start: options.easy_start,
  }

  chosen = plan.make_plan(catalog, guesses, request) catch refusal {
    reason = report.explanation(refusal, catalog, request)
    fail Failure { stage: :designing, message: "no design was made: {reason}" }
  }

  // Excel marks its UTF-8 files, and needs the same mark to read Japanese names back.
  has_mark = faces_file.starts_with(report.byte_order_mark)
  lists = report.session_lists(catalog, chosen.trials, has_mark)
  proof saved_file.design_rules_carry_over(lists, catalog, chosen.trials, options.max_showings)
  proof saved_file.session_rules_carry_over(lists, catalog, chosen.trials, request.rules)
  proof saved_file.opener_carries_over(
    lists, catalog, chosen.trials, chosen.opener, options.sessions,
  )
  {
    io.save(options.out.path(), lists)
    io.with_stdout(add => add(report.summary(catalog, guesses, request, chosen)))
  } catch e {
    fail Failure { stage: :writing, message: e.unquoted() }
  }
}

// A message on TrialCount itself would be skipped for a number that's too large for an Int.
fn with_cap(error: cli.Error) -> cli.Error {
  if error.reason is not :invalid or "{error.name}" != "--trials" { return error }
  cli.invalid("facepairs", "--trials: should be a count of at least 1 and at most {max_trials}")
}

fn main() -> u8 {
  // A refusal or a mistake in the input leaves every file alone.
  claim if result == 1 or result == 2 { io.save never called }

  options = cli.read<Options>("facepairs") catch e { return cli.report(with_cap(e)) }
  run(options) catch failure {
    io.print_error("facepairs: {failure.message}")
    return failure.stage.exit_code
  }

  0
}
