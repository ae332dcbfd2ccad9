// What the saved file has to hold, as a program that reads CSV would see it. Only claims use this.
import csv
import system
import ./sessions { Trial, times_shown }
import ./study { Catalog }

spec fn rows_of(file: [u8]) -> List<List<List<u8>>> {
  csv.table_of(csv.without_bom(file, true), ',')
}

// The file is valid CSV, with a header and then a row for each of these trials, in order.
pub spec fn lists_trials(file: [u8], catalog: Catalog, trials: [Trial]) -> Bool {
  rows = rows_of(file)
  csv.is_table(csv.without_bom(file, true), ',', system.no_limit)
    and rows.size == 1 + trials.size
    and rows[0] == ["session", "trial", "left", "right"]
    and every at, trial in trials { is_row_for(rows[at + 1], catalog, trial) }
}

pub spec fn is_row_for(row: [List<u8>], catalog: Catalog, trial: Trial) -> Bool {
  row.size == 4
    and row[0] == signed_decimal(trial.session + 1)
    and trial.pair.left < catalog.faces.size
    and row[2] == catalog.faces[trial.pair.left].name
    and trial.pair.right < catalog.faces.size
    and row[3] == catalog.faces[trial.pair.right].name
}
