// The text that players see while they build.
import unicode
import ./deal { PieceId }
import ./game { Game, Move, Refusal }
import ./picture
import ./track { sections }
import ./words

pub const help = """
  One builder picks a piece from the box, and the other places it in a free slot
  on either ramp. Then they swap jobs. When both ramps are full, the balls race,
  and the first to the finish wins.

  The deeper a ball is, the faster it goes, so an early drop pays all the way
  down, while a steep slope at the end is just a longer road. A hump slows a slow
  ball most, and one that reaches the starting height stops it altogether.

  Type a letter such as C to pick, or a slot such as R1 or B4 to place.
  You can also type hint, board, help or quit.
  """

pub const not_understood = "That isn't a piece, a slot or a command. Type help for help."

pub table refusal(reason: Refusal) -> Str {
  :ramps_complete => "Both ramps are complete."
  :must_offer     => "It's your turn to pick. Type a piece's letter."
  :must_place     => "It's your turn to place. Type a free slot."
  :piece_used     => "That piece is already on a ramp."
  :slot_taken     => "That slot is taken."
}

pub fn board(game: Game) -> Text {
  if game.is_complete() { return "\n=== The race ===\n{picture.ramps(game)}\n" }

  "\n=== Turn {game.turn()} of {2 * sections} ===\n{picture.ramps(game)}\n\nIn the box, with heights in cm:\n{box(game)}"
}

fn box(game: Game) -> Text {
  cells = game.unused_pieces().map(id => "  {words.letter(id)} {words.label(game.pieces[id])}")
  unicode.format_table(cells.chunks(5).map(row => copy row), [])
}

pub fn prompt(game: Game) -> Text {
  name = game.mover().title
  if game.offered is some(id) {
    "{name}, where does {words.letter(id)} go? ({game.free_slots().map(words.slot).join(" ")})"
  } else {
    "{name}, which piece do you offer? ({game.unused_pieces().map(words.letter).join(" ")})"
  }
}

// Describes a move that's about to be made.
pub fn announcement(game: Game, move: Move) -> Text {
  mover = game.mover()
  match move {
    :offer(id) => "{mover.title} offers {words.letter(id)}, {the_piece(game, id)}."
    :place(slot) => {
      piece = the_piece(game, game.offered else panic("a piece is offered before it's placed"))
      if slot.side == mover {
        "{mover.title} keeps {piece}, in {words.slot(slot)}."
      } else {
        "{mover.title} gives {slot.side.title} {piece}, in {words.slot(slot)}."
      }
    }
  }
}

fn the_piece(game: Game, id: PieceId) -> Text { "the {words.piece(game.pieces[id])}" }
