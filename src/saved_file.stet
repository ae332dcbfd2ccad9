// What the saved file has to hold, as a program that reads CSV would see it. Only claims use this.
import csv
import system
import ./design { Pair }
import ./opening { is_opener }
import ./request { Count }
import ./session_rules {
  SessionRules, are_faces_apart, are_pairs_unique, is_no_face_over, times_in_session,
}
import ./sessions { Trial, starts_session, times_shown }
import ./study { Catalog }

spec fn rows_of(file: [u8]) -> List<List<List<u8>>> {
  csv.table_of(csv.without_bom(file, true), ',')
}

// Rules 1 to 3 of NOTES.md. They go by the names in the file, and know nothing of a plan.
pub spec fn keeps_design_rules(
  file: [u8],
  catalog: Catalog,
  budget: Int,
  default_limit: Count?,
) -> Bool {
  rows = rows_of(file)
  rows.size == 1 + budget
    and every row in rows[1..] { row.size == 4 and row[2] != row[3] }
    and every face in catalog.faces {
      if (face.limit else default_limit) is some(limit) { showings(rows[1..], face.name) <= limit }
    }
}

spec fn showings(rows: [List<List<u8>>], name: [u8]) -> Int {
  rows.count(row => row.get(2) == name or row.get(3) == name)
}

// Rule 9 of NOTES.md, likewise. A row is a session, a trial's number and two names.
pub spec fn keeps_session_rules(file: [u8], catalog: Catalog, rules: SessionRules) -> Bool {
  rows = rows_of(file)
  rows.size >= 1
    and (every row in rows[1..] { row.size == 4 })
    and (if rules.unique_pairs { repeats_no_pair(rows[1..]) })
    and (if rules.max_per_session is some(most) { shows_none_over(rows[1..], catalog, most) })
    and (if rules.gap > 0 { keeps_gap(rows[1..], rules.gap) })
}

spec fn repeats_no_pair(rows: [List<List<u8>>]) -> Bool {
  every later in 0..rows.size {
    every earlier in 0..later {
      (a, b) = (rows[earlier], rows[later])
      if a.get(0) == b.get(0) {
        not (a.get(2) == b.get(2) and a.get(3) == b.get(3))
          and not (a.get(2) == b.get(3) and a.get(3) == b.get(2))
      }
    }
  }
}

spec fn shows_none_over(rows: [List<List<u8>>], catalog: Catalog, most: Int) -> Bool {
  every session: Size {
    every face in catalog.faces { session_showings(rows, session, face.name) <= most }
  }
}

spec fn session_showings(rows: [List<List<u8>>], session: Int, name: [u8]) -> Int {
  rows.count(
    row => row.get(0) == signed_decimal(session + 1) and (row.get(2) == name or row.get(3) == name)
  )
}

// Two rows of a session that share a name have enough rows between them, all of that session.
spec fn keeps_gap(rows: [List<List<u8>>], gap: Int) -> Bool {
  every later in 0..rows.size {
    every earlier in 0..later {
      (a, b) = (rows[earlier], rows[later])
      if a.get(0) == b.get(0)
          and (a.get(2) == b.get(2)
            or a.get(2) == b.get(3)
            or a.get(3) == b.get(2)
            or a.get(3) == b.get(3)) {
        later - earlier - 1 >= gap
          and every between in earlier..later { rows[between].get(0) == a.get(0) }
      }
    }
  }
}

// Rule 10 of NOTES.md, likewise. Each session has a trial 1, and every trial 1 shows the two names.
pub spec fn opens_with(file: [u8], catalog: Catalog, pair: Pair, session_count: Int) -> Bool {
  rows = rows_of(file)
  rows.size >= 1
    and pair.left < catalog.faces.size
    and pair.right < catalog.faces.size
    and (every row in rows[1..] {
      (one, other) = (catalog.faces[pair.left].name, catalog.faces[pair.right].name)
      if is_trial_1(row) {
        (row.get(2) == one and row.get(3) == other) or (row.get(2) == other and row.get(3) == one)
      }
    })
    and every session in 0..session_count {
      any row in rows[1..] {
        row.get(0) == signed_decimal(session + 1) and is_trial_1(row)
      }
    }
}

pub spec fn is_trial_1(row: [List<u8>]) -> Bool { row.get(1) == signed_decimal(1) }

// The file is valid CSV, with a header and then a row for each of these trials, in order.
pub spec fn lists_trials(file: [u8], catalog: Catalog, trials: [Trial]) -> Bool {
  rows = rows_of(file)
  csv.is_table(csv.without_bom(file, true), ',', system.no_limit)
    and rows.size == 1 + trials.size
    and rows[0] == ["session", "trial", "left", "right"]
    and (every at, trial in trials { is_row_for(rows[at + 1], catalog, trial) })
    and every at in 0..trials.size { is_trial_1(rows[at + 1]) == starts_session(trials, at) }
}

pub spec fn is_row_for(row: [List<u8>], catalog: Catalog, trial: Trial) -> Bool {
  row.size == 4
    and row[0] == signed_decimal(trial.session + 1)
    and trial.pair.left < catalog.faces.size
    and row[2] == catalog.faces[trial.pair.left].name
    and trial.pair.right < catalog.faces.size
    and row[3] == catalog.faces[trial.pair.right].name
}

// A file that lists a plan's trials keeps the rules if the plan does.
pub proof fn design_rules_carry_over(
  file: [u8],
  catalog: Catalog,
  trials: [Trial],
  default_limit: Count?,
) {
  require lists_trials(file, catalog, trials)
  require every trial in trials { trial.pair.left != trial.pair.right }
  require every at, face in catalog.faces {
    if (face.limit else default_limit) is some(limit) { times_shown(trials, at) <= limit }
  }

  claim keeps_design_rules(file, catalog, trials.size, default_limit)

  rows = rows_of(file)[1..]
  prove every at, face in catalog.faces {
    showings(rows, face.name) == times_shown(trials, at)
  } by {
    names_count_as_faces(rows, catalog, trials, at)
  }
}

proof fn names_count_as_faces(
  rows: [List<List<u8>>],
  catalog: Catalog,
  trials: [Trial],
  face: Int,
) {
  require 0 <= face < catalog.faces.size and rows.size == trials.size
  require every at, trial in trials { is_row_for(rows[at], catalog, trial) }
  claim showings(rows, catalog.faces[face].name) == times_shown(trials, face)
  decreases trials.size

  if trials.size > 0 {
    names_count_as_faces(rows[..rows.size - 1], catalog, trials[..trials.size - 1], face)
  }
}

// The same goes for the session rules.
pub proof fn session_rules_carry_over(
  file: [u8],
  catalog: Catalog,
  trials: [Trial],
  rules: SessionRules,
) {
  require lists_trials(file, catalog, trials) and rules.hold_for(trials)
  claim keeps_session_rules(file, catalog, rules)

  rows = rows_of(file)[1..]
  if rules.gap > 0 { gap_carries_over(rows, catalog, trials, rules.gap) }
  prove every session: Size {
    every at, face in catalog.faces {
      session_showings(rows, session, face.name) == times_in_session(trials, session, at)
    }
  } by {
    names_count_in_session(rows, catalog, trials, session, at)
  }
}

proof fn gap_carries_over(rows: [List<List<u8>>], catalog: Catalog, trials: [Trial], gap: Int) {
  require rows.size == trials.size and are_faces_apart(trials, gap)
  require every at, trial in trials { is_row_for(rows[at], catalog, trial) }
  claim keeps_gap(rows, gap)

  sessions_read_back(rows, catalog, trials)
}

proof fn sessions_read_back(rows: [List<List<u8>>], catalog: Catalog, trials: [Trial]) {
  require rows.size == trials.size
  require every at, trial in trials { is_row_for(rows[at], catalog, trial) }
  claim every a in 0..rows.size {
    every b in 0..rows.size {
      (rows[a].get(0) == rows[b].get(0)) == (trials[a].session == trials[b].session)
    }
  }
}

proof fn names_count_in_session(
  rows: [List<List<u8>>],
  catalog: Catalog,
  trials: [Trial],
  session: Size,
  face: Int,
) {
  require 0 <= face < catalog.faces.size and rows.size == trials.size
  require every at, trial in trials { is_row_for(rows[at], catalog, trial) }
  claim session_showings(rows, session, catalog.faces[face].name)
    == times_in_session(trials, session, face)
  decreases trials.size

  if trials.size > 0 {
    names_count_in_session(rows[..rows.size - 1], catalog, trials[..trials.size - 1], session, face)
  }
}

// And for the opening pair.
pub proof fn opener_carries_over(
  file: [u8],
  catalog: Catalog,
  trials: [Trial],
  opener: Pair?,
  session_count: Count,
) {
  require lists_trials(file, catalog, trials)
  require if opener is some(pair) { is_opener(pair, trials, session_count) }
  claim if opener is some(pair) { opens_with(file, catalog, pair, session_count) }
}
