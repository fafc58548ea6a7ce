// Draws the two ramps from the side, next to each other.
import ./game { Game }
import ./race { Side, Slot }
import ./track { Piece, launch_drop, sections }
import ./words

const section_columns = 8
const launch_columns = section_columns * track.launch_width / track.section_width
const ramp_columns = launch_columns + sections * section_columns
const gutter = 4

// A row shows three depths, by a mark at its top, middle or bottom. Row 0 is just below the start,
// and those above it are negative.
const marks = "'-_"
const cm_per_mark = 10

// The track's depth in one column. A free slot is drawn level, in dots. A rise that's too low to
// change its mark ends in a slash.
data Point { depth: Int, is_built: Bool, ends_low_rise: Bool = false }

pub fn ramps(game: Game) -> Text {
  top = min(top_row(game, :red), top_row(game, :blue))
  bottom = max(bottom_row(game, :red), bottom_row(game, :blue))
  red = ramp_lines(game, :red, top, bottom)
  blue = ramp_lines(game, :blue, top, bottom)
  lines = List.filled_by(red.size, i => red[i].pad_end(ramp_columns + gutter) + blue[i])
  lines.map(line => line.trim_end()).join("\n").trim_end()
}

// A rise can lift whole sections above the start. With no rise, only the tip of a hump gets there,
// and that has no row of its own.
fn top_row(game: Game, side: Side) -> Int {
  has_rise = game.layout(side).any(held => held is some(id) and game.pieces[id] is :rise(_))
  if not has_rise { return 0 }
  outline(game, side).map(point => point.row()).min() else panic("every ramp has a launch")
}

fn bottom_row(game: Game, side: Side) -> Int {
  outline(game, side).map(point => point.row()).max() else panic("every ramp has a launch")
}

fn ramp_lines(game: Game, side: Side, top: Int, bottom: Int) -> List<Text> {
  points = outline(game, side)
  own_top = top_row(game, side)
  var lines: List<Text> = ["   {side.title}"]
  for row in top..=bottom {
    lines.push(points.map(point => point.mark_in(row, own_top)).join(""))
  }

  // The ball sits on the launch, in the line before row 0.
  lines[-top] = "o" + lines[-top][1..]
  lines + captions(game, side)
}

fn outline(game: Game, side: Side) -> List<Point> {
  var points = piece_outline(:slope(launch_drop), 0, launch_columns), depth = launch_drop
  for held in game.layout(side) {
    if held is some(id) {
      points += piece_outline(game.pieces[id], depth, section_columns)
      depth += game.pieces[id].descent()
    } else {
      points.grow_by(section_columns, Point { depth, is_built: false })
    }
  }

  points
}

// A column shows the depth in its middle, but the last shows where the piece ends. Its middle could
// fall a mark short, and hide a gentle slope, or that a rise reaches the start.
fn piece_outline(piece: Piece, top: Int, columns: Int) -> List<Point> {
  crest = if piece is :hump(height) { height } else { 0 }
  is_low_rise = piece is :rise(height) and height < cm_per_mark
  List.filled_by(columns, column => {
    is_last = column == columns - 1
    from_edge = min(column, columns - 1 - column)
    half_columns = if is_last { 2 * columns } else { 2 * column + 1 }
    fall = piece.descent() * half_columns / (2 * columns)
    climb = crest * from_edge / (columns / 2 - 1)
    Point { depth: top + fall - climb, is_built: true, ends_low_rise: is_low_rise and is_last }
  })
}

fn Point.level(self) -> Int { (@depth - 1).floor_div(cm_per_mark) }

fn Point.row(self) -> Int { @level().floor_div(marks.size) }

// A crest that's above its ramp's top row is shown in that row, by its own mark.
fn Point.mark_in(self, row: Int, top: Int) -> Text {
  if row != max(@row(), top) { return " " }
  if not @is_built { return "." }
  if @ends_low_rise { return "/" }
  if @row() < top { return "^" }
  "{Char(marks[@level().floor_mod(marks.size)])}"
}

// Under each section go its slot's name, its kind of piece and that piece's height.
fn captions(game: Game, side: Side) -> List<Text> {
  var lines = List.filled(3, " ".repeat(launch_columns))
  for section, held in game.layout(side) {
    label = if held is some(id) { words.label(game.pieces[id]) } else { "(free)" }
    (kind, height) = label.cut(' ')
    cells: [Text; 3] = [words.slot(Slot { side, section }), kind, height else ""]
    for i, cell in cells { lines[i] += "|{cell}".pad_end(section_columns) }
  }

  lines
}
