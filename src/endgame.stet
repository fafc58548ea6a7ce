// Perfect play for the last few turns. A forecast treats all completions as equally likely, so it
// would happily leave a vital slot for the last picker to fill with the piece of their choice.
import ./game { Game, Move }
import ./race { Lead, Side }

// The move that wins by most, or loses by least, if both builders play their best from here on.
pub fn best_move(game: Game) -> Move {
  require not game.is_complete()

  game.moves().max_by(move => final_lead(game.after(move), game.mover()))
    else panic("an unfinished game has a move")
}

fn final_lead(game: Game, side: Side) -> Lead {
  if game.is_complete() { return game.race().lead(side) }

  leads = game.moves().map(move => final_lead(game.after(move), side))
  best = if game.mover() == side { leads.max() } else { leads.min() }
  best else panic("an unfinished game has a move")
}
