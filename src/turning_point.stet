// The last move by which a builder who didn't win gave up a sure win.
import ./game { Game, Move }
import ./history { History }
import ./race { Side }
import ./solver { Solver, has_sure_win }

// `at` is the move's position in its history, and `keepers` would have kept the sure win.
pub data TurningPoint { at: Int, keepers: List<Move> }

spec fn keeps_sure_win(game: Game, move: Move) -> Bool {
  game.refusal(move) is none and has_sure_win(game.after(move), game.mover())
}

// Whether this move's builder didn't win the race, and had a sure win before it, but not after.
spec fn gives_up_win(history: History, at: Int, winner: Side?) -> Bool {
  if not (0 <= at < history.moves.size) { return false }
  side = history.positions[at].mover()
  side != winner
    and has_sure_win(history.positions[at], side)
    and not has_sure_win(history.positions[at + 1], side)
}

spec fn only_winner_is_sure(game: Game, winner: Side?) -> Bool {
  every side: Side { side == winner or not has_sure_win(game, side) }
}

// A sure win can only be lost by its holder's own move. So the turning point is the last move
// before which there was one, and going backward leaves the long searches until they're needed.
pub fn find(history: History) -> TurningPoint? {
  require history.game().is_complete()

  claim if result is some(point) {
    gives_up_win(history, point.at, history.race().winner())
      and every later in point.at + 1..history.moves.size {
        not gives_up_win(history, later, history.race().winner())
      }
  }

  // Each move that's listed keeps a sure win, and no other move there does.
  claim if result is some(point) {
    every move: Move {
      point.keepers.has(move) == keeps_sure_win(history.positions[point.at], move)
    }
  }

  // With no turning point, a builder who didn't win never had a sure win, whoever was to move.
  claim if result is none {
    every game in history.positions { only_winner_is_sure(game, history.race().winner()) }
  }

  winner = history.race().winner()
  solver = Solver(history.game().pieces)
  for at in reverse 0..history.moves.size {
    invariant every later in at..history.positions.size {
      only_winner_is_sure(history.positions[later], winner)
    }

    game = history.positions[at]
    if game.mover() == winner { continue }
    keepers = winning_moves(solver, game)
    if not keepers.is_empty() { return TurningPoint { at, keepers } }
  }

  none
}

// In the prompt's order.
fn winning_moves(solver: Solver, game: Game) -> List<Move> {
  proved require game.pieces == solver.pieces, not game.is_complete()
  claim every move: Move { result.has(move) == keeps_sure_win(game, move) }
  claim result.is_empty() == not has_sure_win(game, game.mover())

  moves = game.moves()
  var winning = List<Move>()
  for tried, move in moves {
    invariant every other: Move {
      winning.has(other) == (moves[..tried].has(other) and keeps_sure_win(game, other))
    }

    if solver.finds_win(game.after(move), game.mover()) { winning.push(move) }
  }

  winning
}
