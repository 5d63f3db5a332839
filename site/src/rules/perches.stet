// The places where things float. They're laid out like a honeycomb, and a strand only grows between
// neighbors, so that it never crosses another or passes behind a third thing.

// Rows count up from the pillow. Neighbors in a row are two columns apart.
pub data Perch { row: Int, column: Int }

pub const pillow_perch = Perch { row: 0, column: 0 }
pub const top_row = 4
pub const outer_column = 4

pub const all: List<Perch> = row_of(1, 3) + row_of(2, 4) + row_of(3, 5) + row_of(top_row, 4)

fn row_of(row: Int, size: Size) -> List<Perch> {
  List.filled_by(size, i => Perch { row, column: 2 * Int(i) + 1 - Int(size) })
}

pub fn Perch.is_beside(self, other: Perch) -> Bool {
  rise = (@row - other.row).abs()
  run = (@column - other.column).abs()
  if @row == 0 or other.row == 0 { return rise == 1 }
  (rise == 0 and run == 2) or (rise == 1 and run == 1)
}
