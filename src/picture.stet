// Draws the two ramps from the side, next to each other.
import ./game { Game }
import ./race { Side, Slot }
import ./track { Piece, launch_drop, sections }
import ./words

const section_columns = 8
const launch_columns = section_columns * track.launch_width / track.section_width
const ramp_columns = launch_columns + sections * section_columns
const gutter = 4

// A row shows three depths, by a mark at its top, middle or bottom.
const marks = "'-_"
const cm_per_mark = 10

// The track's depth in the middle of one column. A free slot is drawn level, in dots.
data Point { depth: Int, is_built: Bool }

pub fn ramps(game: Game) -> Text {
  rows = max(rows_needed(game, :red), rows_needed(game, :blue))
  red = ramp_lines(game, :red, rows)
  blue = ramp_lines(game, :blue, rows)
  lines = List.filled_by(red.size, i => red[i].pad_end(ramp_columns + gutter) + blue[i])
  lines.map(line => line.trim_end()).join("\n").trim_end()
}

fn rows_needed(game: Game, side: Side) -> Int { outline(game, side)[ramp_columns - 1].row() + 1 }

fn ramp_lines(game: Game, side: Side, rows: Int) -> List<Text> {
  points = outline(game, side)
  var lines: List<Text> = ["o  {side.title}"]
  for row in 0..rows { lines.push(points.map(point => point.mark_in(row)).join("")) }
  lines + captions(game, side)
}

fn outline(game: Game, side: Side) -> List<Point> {
  var points = piece_outline(:slope(launch_drop), 0, launch_columns), depth = launch_drop
  for held in game.layout(side) {
    if held is some(id) {
      points += piece_outline(game.pieces[id], depth, section_columns)
      depth += game.pieces[id].descent()
    } else {
      points.grow_by(section_columns, Point { depth, is_built: false })
    }
  }

  points
}

fn piece_outline(piece: Piece, top: Int, columns: Int) -> List<Point> {
  List.filled_by(columns, column => {
    from_edge = min(column, columns - 1 - column)
    fall = piece.descent() * (2 * column + 1) / (2 * columns)
    climb = piece.climb() * from_edge / (columns / 2 - 1)
    Point { depth: top + fall - climb, is_built: true }
  })
}

fn Point.level(self) -> Int { (@depth - 1).floor_div(cm_per_mark) }

// A crest that reaches the starting height is shown in the top row, by its own mark.
fn Point.row(self) -> Int { max(@level(), 0) / marks.size }

fn Point.mark_in(self, row: Int) -> Text {
  if row != @row() { return " " }
  if not @is_built { return "." }
  if @level() < 0 { return "^" }
  "{Char(marks[@level() % marks.size])}"
}

// Under each section go its slot's name, its kind of piece and that piece's height.
fn captions(game: Game, side: Side) -> List<Text> {
  var lines = List.filled(3, " ".repeat(launch_columns))
  for section, held in game.layout(side) {
    label = if held is some(id) { words.label(game.pieces[id]) } else { "(free)" }
    (kind, height) = label.cut(' ')
    cells: [Text; 3] = [words.slot(Slot { side, section }), kind, height else ""]
    for i, cell in cells { lines[i] += "|{cell}".pad_end(section_columns) }
  }

  lines
}
