// Catalogs for the other tests.
import ./study { Catalog, Face }

// The features are named a, b, c and so on, and the faces f0, f1, f2 and so on.
pub fn catalog_of(rows: [List<F64>]) -> Catalog {
  Catalog {
    features: List.filled_by(rows[0].size, at => "{Char(u8('a' + at))}"),
    faces: List.filled_by(rows.size, at => Face { name: "f{at}", values: rows[at], limit: none }),
  }
}
