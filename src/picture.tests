import ./deal { Deal, RiseHeight }
import ./samples

// The game after these moves, with these pieces and any rise in the box.
fn game_after(moves: Str, pieces: Deal = samples.pieces, rise: RiseHeight? = none) -> Game {
  samples.typed(Game(deal.with_rise(pieces, rise), :blue), moves).game()
}

// Red's half of the picture, without the captions.
fn red_half(game: Game) -> Text {
  picture = ramps(game)
  lines = picture.lines()
  lines[..lines.size - 3].map(line => "{line.first_bytes(40).trim_end()}").join("\n")
}

// Reads a column's mark off the picture, with its row, counting down from the one below the ball.
fn shown_mark(lines: [Str], side: Side, column: Int) -> (u8, Int) {
  ball = lines.find_where(line => line.starts_with("o")) else panic("the ball is shown")
  var found = List<(u8, Int)>()
  for at in 1..lines.size - 3 {
    mark = lines[at].get(Int(side) * 40 + column) else continue
    if mark != ' ' { found.push((mark, at - ball - 1)) }
  }

  [only] = found else panic("each column has one mark")
  only
}

// Reads a depth as a player would. A dot or a slash is taken for the middle of its row.
fn shown_depth(lines: [Str], side: Side, column: Int) -> Int {
  (mark, row) = shown_mark(lines, side, column)
  third = "'-_".find(if mark is '.' | '/' { '-' } else { mark }) else panic("it's a mark for track")
  30 * row + 10 * third + 5
}

test "half-built ramps" {
  expect ramps(samples.built([0, none, 8, 4], [9, 3, 6, none])) == """
    o  Red                                  o  Blue
    '--_                                    '--__-'^^'-_
        '-                                              ''--__
          '-_                                                 ''''''''''........
             '_           _--_
               '........''    ''----____
        |R1     |R2     |R3     |R4             |B1     |B2     |B3     |B4
        |slope  |(free) |hump   |slope          |hump   |slope  |flat   |(free)
        |100    |       |20     |20             |40     |40     |       |
    """
}

test "ramps with no rise fit in 80 columns, with one mark in each of their own" (
  seed: Int,
  turns: samples.Turns,
) {
  picture = ramps(samples.played(seed, turns))
  lines = picture.lines()
  expect lines.all(line => line.size < 80)
  for column in 0..ramp_columns {
    for at in [column, column + ramp_columns + gutter] {
      expect lines[1..lines.size - 3].count(line => line.get(at) is some(mark) and mark != ' ') == 1
    }
  }
}

test "a rise is drawn as a slope the other way, with the dip before it" {
  expect ramps(game_after("A R1 H R2", rise: 100)) == """
    o  Red                                  o  Blue
    '--_               _................    '--_................................
        '-            -
          '-_      _-'
             '_  _'
               ''
        |R1     |R2     |R3     |R4             |B1     |B2     |B3     |B4
        |slope  |rise   |(free) |(free)         |(free) |(free) |(free) |(free)
        |100    |100    |       |               |       |       |       |
    """
}

test "track that a rise lifts above the start is drawn above the ball" {
  expect ramps(game_after("H B1 I B2 A B4 J R1", rise: 100)) == """
       Red                                     Blue
                                                           __
                                                       ---'  '--........_
                                                     _'                  '_
    o                                       o     _-'                      '-_
    '--__-'^^'-_........................    '--__-                            -_
        |R1     |R2     |R3     |R4             |B1     |B2     |B3     |B4
        |hump   |(free) |(free) |(free)         |rise   |hump   |(free) |slope
        |40     |       |       |               |100    |20     |       |100
    """
}

test "a ramp with a rise is shown whole, with each mark near the track's true depth" (
  seed: Int,
  turns: samples.Turns,
  rise: RiseHeight,
) {
  game = samples.played(seed, turns, rise)
  picture = ramps(game)
  lines = picture.lines()
  expect lines.all(line => line.size < 80)
  for side in Side.all {
    if not game.layout(side).has(7) { continue }
    var depth = launch_drop
    for section, held in game.layout(side) {
      piece = held.map(id => game.pieces[id]) else :flat
      for column in 0..8 {
        arch = if piece is :hump(height) { height * min(column, 7 - column) / 3 } else { 0 }
        fall = if column == 7 { piece.descent() } else { piece.descent() * (2 * column + 1) / 16 }
        real = depth + fall - arch

        // A mark stands for 10 cm, and a dot or a low rise's slash for its whole row.
        shown = shown_depth(lines, side, 4 + 8 * section + column)
        is_slash = column == 7 and piece is :rise(1..=9)
        expect (shown - real).abs() <= if held is none or is_slash { 15 } else { 5 }
      }

      depth += piece.descent()
    }
  }
}

test "a rise ends in the ball's line if it just reaches the start, and below it if it doesn't" {
  (rise, below_ball) = each((89, 1), (90, 0), (91, 0), (95, 0))
  picture = red_half(game_after("F R1 E R2 G R3 H R4", samples.box(7), rise))
  lines = picture.lines()
  ball = lines.find_where(line => line.starts_with("o")) else panic("the ball is shown")
  expect lines.find_where(line => line.size == 36) == ball + below_ball
}

test "a 10 cm rise goes up" {
  expect red_half(game_after("H R1", samples.box(7), rise: 10)) == """
    o  Red
    '--________-........................
    """
}

test "a 10 cm slope goes down after a rise" {
  expect red_half(game_after("H R1 F R2", samples.box(3), rise: 19)) == """
    o  Red
    '--_____-----------_................
    """
  expect red_half(game_after("H R1 F R2", samples.box(3), rise: 9))
    .ends_with("_______\n                   '................")
  expect red_half(game_after("H R1 F R2", samples.box(3), rise: 29))
    .ends_with("'''''''-................")
}

// Checks what a player can tell of each piece from its marks.
fn expect_true_shapes(game: Game, side: Side) {
  picture = ramps(game)
  lines = picture.lines()
  var depth = launch_drop
  for section, held in game.layout(side) {
    piece = game.pieces[held else panic("the ramp is full")]
    depth += piece.descent()
    shown = List.filled_by(8, column => shown_depth(lines, side, 4 + 8 * section + column))
    (last_mark, last_row) = shown_mark(lines, side, 4 + 8 * section + 7)
    expect 30 * last_row < depth <= 30 * last_row + 30
    expect (last_mark == '/') == (piece is :rise(1..=9))
    match piece {
      :slope(_) => expect shown[7] > shown[0] and shown.is_sorted()
      :flat => expect shown.min() == shown.max()
      :hump(_) => expect shown[3] < shown[0] and shown[7] == shown[0]
      :rise(_) => {
        expect (shown[7] < 0) == (depth <= 0)
        expect shown[..7].reversed().is_sorted()
        expect last_mark == '/' or (shown[7] < shown[0] and shown[7] <= shown[6])
      }
    }
  }
}

// Every other kind and height of piece that a box can hold.
fn other_pieces() -> List<Piece> {
  var pieces: List<Piece> = [:flat]
  for height in 10..=120 by 10 { pieces.push(:slope(height)) }
  for height in 10..=35 by 5 { pieces.push(:hump(height)) }
  pieces
}

test "with any rise in any slot, each piece shows its shape, and the rise if it reaches the start" {
  side = each(Side.all)
  var letters = ["A", "B", "C", "D"]
  letters[each(0..sections)] = "H"
  turns =
    List.filled_by(sections, section => "{letters[section]} {words.slot(Slot { side, section })}")
  for other in other_pieces() {
    for rise in 1..=100 {
      expect_true_shapes(game_after(turns.join(" "), [other; 10], rise), side)
    }
  }
}

test "with no rise, a slope's marks are those for the middles of its columns" {
  for height in 10..=120 by 10 {
    picture = ramps(game_after("A R1 B R2 C R3 D R4", [:slope(height); 10]))
    for column in 0..32 {
      middle = launch_drop + height * (2 * column + 1) / 16
      expect shown_depth(picture.lines(), :red, 4 + column) == middle.round_up(10) - 5
    }
  }
}

test "a rise that's too low for the scale ends in a slash" {
  expect red_half(game_after("H R1", samples.box(7), rise: each(1, 9))) == """
    o  Red
    '--________/........................
    """
}
