// Perfect play for the last few turns. A forecast treats all completions as equally likely, so it
// would happily leave a vital slot for the last picker to fill with the piece of their choice.
import ./game { Game, Move }
import ./race { Lead, Side }

// The mover's lead at the finish, if both builders play their best after this move.
pub fn lead_after(game: Game, move: Move) -> Lead { final_lead(game.after(move), game.mover()) }

pub fn best_move(game: Game) -> Move {
  require not game.is_complete()

  game.moves().max_by(move => lead_after(game, move)) else panic("an unfinished game has a move")
}

fn final_lead(game: Game, side: Side) -> Lead {
  if game.is_complete() { return game.race().lead(side) }

  leads = game.moves().map(move => final_lead(game.after(move), side))
  best = if game.mover() == side { leads.max() } else { leads.min() }
  best else panic("an unfinished game has a move")
}
