// What the saved file has to hold, as a program that reads CSV would see it. Only claims use this.
import csv
import system
import ./plan { Count }
import ./sessions { Trial, times_shown }
import ./study { Catalog }

spec fn rows_of(file: [u8]) -> List<List<List<u8>>> {
  csv.table_of(csv.without_bom(file, true), ',')
}

// Rules 1 to 3 of NOTES.md. They go by the names in the file, and know nothing of a plan.
pub spec fn keeps_rules(file: [u8], catalog: Catalog, budget: Int, default_limit: Count?) -> Bool {
  rows = rows_of(file)
  rows.size == 1 + budget
    and every row in rows[1..] { row.size == 4 and row[2] != row[3] }
    and every face in catalog.faces {
      if (face.limit else default_limit) is some(limit) { showings(rows[1..], face.name) <= limit }
    }
}

spec fn showings(rows: [List<List<u8>>], name: [u8]) -> Int {
  rows.count(row => row.get(2) == name or row.get(3) == name)
}

// The file is valid CSV, with a header and then a row for each of these trials, in order.
pub spec fn lists_trials(file: [u8], catalog: Catalog, trials: [Trial]) -> Bool {
  rows = rows_of(file)
  csv.is_table(csv.without_bom(file, true), ',', system.no_limit)
    and rows.size == 1 + trials.size
    and rows[0] == ["session", "trial", "left", "right"]
    and every at, trial in trials { is_row_for(rows[at + 1], catalog, trial) }
}

pub spec fn is_row_for(row: [List<u8>], catalog: Catalog, trial: Trial) -> Bool {
  row.size == 4
    and row[0] == signed_decimal(trial.session + 1)
    and trial.pair.left < catalog.faces.size
    and row[2] == catalog.faces[trial.pair.left].name
    and trial.pair.right < catalog.faces.size
    and row[3] == catalog.faces[trial.pair.right].name
}

// A file that lists a plan's trials keeps the rules if the plan does.
pub proof fn rules_carry_over(
  file: [u8],
  catalog: Catalog,
  trials: [Trial],
  default_limit: Count?,
) {
  require lists_trials(file, catalog, trials)
  require every trial in trials { trial.pair.left != trial.pair.right }
  require every at, face in catalog.faces {
    if (face.limit else default_limit) is some(limit) { times_shown(trials, at) <= limit }
  }

  claim keeps_rules(file, catalog, trials.size, default_limit)

  rows = rows_of(file)[1..]
  prove every at, face in catalog.faces {
    showings(rows, face.name) == times_shown(trials, at)
  } by {
    names_count_as_faces(rows, catalog, trials, at)
  }
}

proof fn names_count_as_faces(
  rows: [List<List<u8>>],
  catalog: Catalog,
  trials: [Trial],
  face: Int,
) {
  require 0 <= face < catalog.faces.size and rows.size == trials.size
  require every at, trial in trials { is_row_for(rows[at], catalog, trial) }
  claim showings(rows, catalog.faces[face].name) == times_shown(trials, face)
  decreases trials.size

  if trials.size > 0 {
    names_count_as_faces(rows[..rows.size - 1], catalog, trials[..trials.size - 1], face)
  }
}
