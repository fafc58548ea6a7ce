// Perfect play for the last few turns. A forecast treats all completions as equally likely, so it
// would happily leave a vital slot for the last picker to fill with the piece of their choice.
import ./game { Game, Move }
import ./race { Lead, Side }

// Whether the side has a way to finish with at least this lead, whatever its rival does.
pub spec fn can_force(game: Game, side: Side, lead: Lead) -> Bool {
  decreases game.moves_left()

  if game.is_complete() {
    game.race().lead(side) >= lead
  } else if game.mover() == side {
    any move: Move {
      game.refusal(move) is none and can_force(game.after(move), side, lead)
    }
  } else {
    every move: Move {
      if game.refusal(move) is none { can_force(game.after(move), side, lead) }
    }
  }
}

// Whether the side can force this lead, and no greater one.
pub spec fn is_most(game: Game, side: Side, most: Lead) -> Bool {
  every lead: Lead { can_force(game, side, lead) == (lead <= most) }
}

// Whether every lead that the mover could force after `other`, it can force after `move`.
pub spec fn is_as_good(game: Game, move: Move, other: Move) -> Bool {
  game.refusal(move) is none and game.refusal(other) is none and every lead: Lead {
    if can_force(game.after(other), game.mover(), lead) {
      can_force(game.after(move), game.mover(), lead)
    }
  }
}

// Whether the move gives up nothing: every lead that the mover could force, it still can.
pub spec fn is_perfect(game: Game, move: Move) -> Bool {
  game.refusal(move) is none and every lead: Lead {
    if can_force(game, game.mover(), lead) { can_force(game.after(move), game.mover(), lead) }
  }
}

// The mover's lead at the finish, if both builders play their best after this move.
pub fn lead_after(game: Game, move: Move) -> Lead { final_lead(game.after(move), game.mover()) }

fn final_lead(game: Game, side: Side) -> Lead {
  claim is_most(game, side, result)

  if game.is_complete() { return game.race().lead(side) }

  moves = game.moves()
  leads = moves.map(move => final_lead(game.after(move), side))

  // Each of those leads is the most that can be forced after its move.
  prove every i, move in moves {
    game.refusal(move) is none and is_most(game.after(move), side, leads[i])
  }

  best = if game.mover() == side { leads.max() } else { leads.min() }
  lead = best else panic("an unfinished game has a move")
  proof best_of_all_moves(game, side, moves, leads, lead)
  lead
}

// One step of minimax: the mover's best among all the moves' results is the position's own result.
proof fn best_of_all_moves(game: Game, side: Side, moves: [Move], leads: [Lead], best: Lead) {
  require not game.is_complete(), leads.size == moves.size, leads.has(best)
  require every move: Move { moves.has(move) == (game.refusal(move) is none) }
  require every i, move in moves {
    game.refusal(move) is none and is_most(game.after(move), side, leads[i])
  }

  require every lead in leads {
    if game.mover() == side { lead <= best } else { lead >= best }
  }

  claim is_most(game, side, best)

  chosen = moves[leads.find(best) else 0]

  // One move gives exactly the best lead, and the next step shows that none does better.
  prove game.refusal(chosen) is none and is_most(game.after(chosen), side, best)
  prove every lead: Lead { can_force(game, side, lead) == (lead <= best) } by {
    prove every move: Move {
      if game.refusal(move) is none {
        moves.find(move) is some(i)
          and can_force(game.after(move), side, lead) == (lead <= leads[i])
      }
    }
  }
}
