// Draws the two ramps from the side, next to each other.
import ./game { Game }
import ./race { Side, Slot }
import ./track { Piece, launch_drop, sections }
import ./words

const section_columns = 8
const launch_columns = section_columns * track.launch_width / track.section_width
const ramp_columns = launch_columns + sections * section_columns
const gutter = 4

// A row shows three levels of depth, by a mark at its top, middle or bottom. Row 0 is just below
// the start, and those above it are negative.
const level_marks = "'-_"
const cm_per_level = 10

type Mark =
  | track          // shown by the mark for its level
  | free_slot      // drawn level, in dots
  | low_rise_end   // a slash, since the rise is too low to change the level
  | clipped_crest  // a hump's tip that reaches the start, shown in row 0 by a caret

// What one column shows. Its depth is in centimeters below the start.
data Point { depth: Int, mark: Mark }

fn Point.level(self) -> Int { (@depth - 1).floor_div(cm_per_level) }

fn Point.row(self) -> Int {
  if @mark is :clipped_crest { 0 } else { @level().floor_div(level_marks.size) }
}

fn Point.symbol(self) -> Char {
  match @mark {
    :track => Char(level_marks[@level().floor_mod(level_marks.size)])
    :free_slot => '.'
    :low_rise_end => '/'
    :clipped_crest => '^'
  }
}

pub fn ramps(game: Game) -> Text {
  red = outline(game, :red)
  blue = outline(game, :blue)
  rows = (red + blue).map(point => point.row())
  (some(top), some(bottom)) = (rows.min(), rows.max()) else panic("every ramp has a launch")
  left = ramp_lines(:red, red, top, bottom) + captions(game, :red)
  right = ramp_lines(:blue, blue, top, bottom) + captions(game, :blue)
  lines = List.filled_by(left.size, i => left[i].pad_end(ramp_columns + gutter) + right[i])
  lines.map(line => line.trim_end()).join("\n").trim_end()
}

// The side's name, and then the rows from top to bottom.
fn ramp_lines(side: Side, points: [Point], top: Int, bottom: Int) -> List<Text> {
  var lines: List<Text> = ["   {side.title}"]
  for row in top..=bottom {
    var line = ""
    for point in points {
      line.push_char(if point.row() == row { point.symbol() } else { ' ' })
    }

    lines.push(line)
  }

  // The ball sits on the launch, in the line before row 0.
  lines[-top] = "o" + lines[-top][1..]
  lines
}

// A point for each of the ramp's columns.
fn outline(game: Game, side: Side) -> List<Point> {
  pieces = game.layout(side).map(held => held.map(id => game.pieces[id]))
  var points = piece_outline(:slope(launch_drop), 0, launch_columns), depth = launch_drop
  for held in pieces {
    if held is some(piece) {
      points += piece_outline(piece, depth, section_columns)
      depth += piece.descent()
    } else {
      points.grow_by(section_columns, Point { depth, mark: :free_slot })
    }
  }

  // A rise can lift whole sections above the start, so its ramp gets rows for them. With no rise,
  // only the tip of a hump gets there, and that has no row of its own.
  if pieces.any(held => held is some(:rise(_))) { return points }
  points.map(point => if point.row() < 0 { Point { ..point, mark: :clipped_crest } } else { point })
}

fn piece_outline(piece: Piece, entry_depth: Int, columns: Int) -> List<Point> {
  var points = List.filled_by(columns, column => {
    fall = match piece {
      :hump(height) => -arch(height, column, columns)
      :slope(_) | :flat | :rise(_) => straight_fall(piece.descent(), column, columns)
    }

    Point { depth: entry_depth + fall, mark: :track }
  })

  if piece is :rise(height) and height < cm_per_level { points[columns - 1].mark = :low_rise_end }
  points
}

// How far a straight piece has fallen at a column's middle. But the last column shows where the
// piece ends, since its middle could fall a level short, and hide a gentle slope, or that a rise
// reaches the start.
fn straight_fall(descent: Int, column: Int, columns: Int) -> Int {
  if column == columns - 1 { return descent }

  // The middle is (column + 1/2) / columns of the way across. Doubling both keeps them whole.
  descent * (2 * column + 1) / (2 * columns)
}

// How high a hump stands in a column. Its two outer columns show its foot, and the middle two its
// crest, with even steps between.
fn arch(height: Int, column: Int, columns: Int) -> Int {
  steps_from_foot = min(column, columns - 1 - column)
  steps_to_crest = columns / 2 - 1
  height * steps_from_foot / steps_to_crest
}

// Under each section go its slot's name, its kind of piece and that piece's height.
fn captions(game: Game, side: Side) -> List<Text> {
  var lines = List.filled(3, " ".repeat(launch_columns))
  for section, held in game.layout(side) {
    piece = held.map(id => game.pieces[id])
    cells: [Text; 3] = [
      words.slot(Slot { side, section }),
      piece.map(words.kind) else "(free)",
      piece?.height().map(height => "{height}") else "",
    ]
    for i, cell in cells { lines[i] += "|{cell}".pad_end(section_columns) }
  }

  lines
}
