// The weaver's tests take is_beside on trust, so these check it by geometry alone.

// Which side of the line from one perch to another a third is on, or 0 if it's on the line.
fn side(from: Perch, to: Perch, other: Perch) -> Int {
  (to.column - from.column) * (other.row - from.row)
    - (to.row - from.row) * (other.column - from.column)
}

fn neighbors() -> List<(Perch, Perch)> {
  places = [pillow_perch] + all
  places.flat_map(one => places.filter(it => one.is_beside(it)).map(it => (one, it)))
}

test "strands between neighbors never cross" {
  for (a, b) in neighbors() {
    for (c, d) in neighbors() {
      expect not (side(a, b, c) * side(a, b, d) < 0 and side(c, d, a) * side(c, d, b) < 0)
    }
  }
}

test "no strand between neighbors passes behind a third thing" {
  for (a, b) in neighbors() {
    for other in all {
      is_between = (other.row - a.row) * (other.row - b.row)
          + (other.column - a.column) * (other.column - b.column)
        < 0
      expect not (side(a, b, other) == 0 and is_between)
    }
  }
}

test "neighbors are mutual, and the honeycomb has all its sides" {
  expect neighbors().all(((one, other)) => one != other and other.is_beside(one))

  // There are 3 from the pillow, 12 along the rows, and 6, 8 and 8 between them.
  expect neighbors().size == 2 * (3 + 12 + 6 + 8 + 8)
}
