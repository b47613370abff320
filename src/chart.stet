// Draws both tracks in text, north up, at a scale that fits a terminal.
import ./side { Both, Side, both }
import ./vector { Vector }

const max_rows = 20
const max_columns = 64

// A character is about twice as tall as it's wide.
const columns_per_row = 2.0

// Ships that hardly moved aren't magnified beyond this.
const least_miles_per_row = 0.25

const legend = "A and B are the starts, a and b each turn's end, and * is both."

type Frame { top_left: Vector, miles_per_row: F64 }

// Each track is a ship's position at the start, and then after each turn.
pub fn draw(tracks: Both<List<Vector>>) -> List<Text> {
  frame = frame_around(tracks.alpha + tracks.bravo)
  var marks = Map<(Int, Int), Char>()
  for side in Side.all {
    track = tracks.of(side)
    for leg in 1..track.size {
      for step in 0..max_columns {
        point = track[leg - 1] + (track[leg] - track[leg - 1]) * F64(step) / F64(max_columns)
        marks[frame.cell_of(point)] = '.'
      }
    }
  }

  for point in tracks.alpha[1..] { marks[frame.cell_of(point)] = 'a' }
  for point in tracks.bravo[1..] {
    edit mark = marks.get_or_insert(frame.cell_of(point), 'b')
    mark = if mark is 'a' | '*' { '*' } else { 'b' }
  }

  starts = both(side => frame.cell_of(tracks.of(side)[0]))
  marks[starts.alpha] = 'A'
  marks[starts.bravo] = if starts.bravo == starts.alpha { '*' } else { 'B' }
  boxed(marks) + [
    legend,
    "North is up. A row is {frame.miles_per_row.to_fixed(2)} nm, and a column half that.",
  ]
}

fn frame_around(points: [Vector]) -> Frame {
  var low = points[0], high = points[0]
  for point in points {
    low = Vector { east: min(low.east, point.east), north: min(low.north, point.north) }
    high = Vector { east: max(high.east, point.east), north: max(high.north, point.north) }
  }

  span = high - low
  to_fit = max(span.north / F64(max_rows - 1), span.east * columns_per_row / F64(max_columns - 1))
  Frame {
    top_left: Vector { east: low.east, north: high.north },
    miles_per_row: max(to_fit, least_miles_per_row),
  }
}

// The row and the column.
fn Frame.cell_of(self, point: Vector) -> (Int, Int) {
  offset = (point - @top_left) / @miles_per_row
  (nearest(-offset.north), nearest(offset.east * columns_per_row))
}

fn nearest(value: F64) -> Int { value.round().to_int() else panic("a track isn't finite") }

fn boxed(marks: Map<(Int, Int), Char>) -> List<Text> {
  var height = 0, width = 0
  for (row, column), _ in marks {
    height = max(height, row + 1)
    width = max(width, column + 1)
  }

  edge = "+{"-".repeat(width + 2)}+"
  var lines: List<Text> = [edge]
  for row in 0..height {
    var cells = ""
    for column in 0..width { cells.push_char(marks.get((row, column)) else ' ') }
    lines.push("| {cells} |")
  }

  lines + [edge]
}
