fn track(points: [(i8, i8)]) -> List<Vector> {
  points.map(((east, north)) => Vector { east: F64(east) / 2, north: F64(north) / 2 })
}

test "a chart is north up, and joins each ship's positions" {
  tracks = Both { alpha: track([(0, 0), (0, 1), (0, 2)]), bravo: track([(2, 1), (1, 1), (0, 1)]) }
  expect draw(tracks).join("\n") == """
    +-----------+
    | a         |
    | .         |
    | *...b...B |
    | .         |
    | A         |
    +-----------+
    {legend}
    North is up. A row is 0.25 nm, and a column half that.
    """
}

test "any tracks fit the chart" (start: (i8, i8), alpha: List<(i8, i8)>, bravo: List<(i8, i8)>) {
  lines = draw(Both { alpha: track([(0, 0)]) + track(alpha), bravo: track([start]) + track(bravo) })
  expect lines.size <= max_rows + 4
  expect lines.all(line => line.size <= max_columns + 4)
}

test "a chart marks both starts when a long duel puts them in one place" {
  // The ships start two miles apart, and run far in opposite directions.
  tracks = Both { alpha: track([(0, 0), (0, -100)]), bravo: track([(0, 4), (0, 120)]) }
  expect draw(tracks).has("| * |")
}

test "any chart shows both starts, apart or as one mark" (
  start: (i8, i8),
  alpha: List<(i8, i8)>,
  bravo: List<(i8, i8)>,
) {
  lines = draw(Both { alpha: track([(0, 0)]) + track(alpha), bravo: track([start]) + track(bravo) })
  cells = lines.filter(line => line.starts_with("|")).join("")
  expect (cells.count("A"), cells.count("B")) == (1, 1)
    or (cells.has('*') and not cells.has('A') and not cells.has('B'))
}
