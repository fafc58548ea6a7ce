// A game, with every move that led to it.
import ./game { Game, Move }
import ./race { Race }

// Move i was made in position i, and the last position is how the game stands now.
pub type History { pub readonly positions: List<Game>, pub readonly moves: List<Move> }
  claim @positions.size == @moves.size + 1
  claim every game in @positions { game.pieces == @positions[0].pieces }
  claim every at, move in @moves {
    @positions[at].refusal(move) is none and @positions[at + 1] == @positions[at].after(move)
  }

pub fn History.new(opening: Game) -> History {
  claim result.positions == [opening]

  History { positions: [opening], moves: [] }
}

pub fn History.game(self) -> Game { @positions[@moves.size] }

pub fn History.race(self) -> Race { @game().race() }

pub spec fn History.continues(self, earlier: History) -> Bool {
  earlier.moves.size <= @moves.size
    and @moves[..earlier.moves.size] == earlier.moves
    and @positions[..earlier.positions.size] == earlier.positions
}

pub fn History.play(edit self, move: Move) {
  proved require @game().refusal(move) is none

  claim @moves == old @moves + [move]
  claim @positions == old @positions + [(old self).game().after(move)]

  next = @game().after(move)
  @positions.push(next)
  @moves.push(move)
}

// The same game, just before one of its moves.
pub fn History.before_move(self, at: Int) -> History {
  require 0 <= at < @moves.size

  claim result.moves == @moves[..at] and result.positions == @positions[..at + 1]
  claim result.game() == @positions[at]

  History { positions: @positions[..at + 1], moves: @moves[..at] }
}
