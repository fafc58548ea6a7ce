// What it is for the computer to play well, as the claims in `computer` state it. None of this is
// built.
import ./computer { Merit, Placement }
import ./deal { PieceId }
import ./endgame
import ./forecast
import ./game { Game, Move }
import ./possible
import ./race { Slot }

// Whether the game is in its last four turns. The claims don't use `computer.is_endgame`, so that a
// slip there can't change them too.
pub spec fn is_late(game: Game) -> Bool { game.turns_left() <= 4 }

// Whether the slot may be chosen, and the forecast is that of the ramps with the piece in it.
pub spec fn is_faithful(placement: Placement, game: Game) -> Bool {
  game.refusal(:place(placement.slot)) is none
    and placement.forecast == forecast.forecast(game.after(:place(placement.slot)))
    and placement.forecast.red.wins == possible.wins(game.after(:place(placement.slot)), :red)
    and placement.forecast.blue.wins == possible.wins(game.after(:place(placement.slot)), :blue)
}

// The placer's wins less its losses, over all the final races with the piece on offer in this slot.
pub spec fn net_wins(game: Game, slot: Slot) -> Int {
  if game.refusal(:place(slot)) is not none { return 0 }
  placed = game.after(:place(slot))
  possible.wins(placed, game.mover()) - possible.wins(placed, game.mover().other())
}

// Whether the piece on offer may go into the slot, and no other would give the placer more.
pub spec fn is_best_slot(game: Game, slot: Slot) -> Bool {
  game.refusal(:place(slot)) is none and every other: Slot {
    if game.refusal(:place(other)) is none { net_wins(game, other) <= net_wins(game, slot) }
  }
}

// Whether some slot for this piece, once it's offered, would give the placer at least that much.
spec fn leaves(game: Game, id: PieceId, at_least: Int) -> Bool {
  game.refusal(:offer(id)) is none and any slot: Slot {
    game.piece_at(slot) is none and net_wins(game.after(:offer(id)), slot) >= at_least
  }
}

// Whether the piece may be offered, and any other would leave the placer with as much.
pub spec fn is_most_awkward(game: Game, id: PieceId) -> Bool {
  game.refusal(:offer(id)) is none and every other: PieceId {
    every amount: Int {
      if not game.is_used(other) and leaves(game, id, amount) { leaves(game, other, amount) }
    }
  }
}

// Whether the mover does at least as well by one move as by another, by the measure for this turn.
pub spec fn is_as_good(game: Game, move: Move, other: Move) -> Bool {
  if game.refusal(move) is not none or game.refusal(other) is not none { return false }
  if is_late(game) { return endgame.is_as_good(game, move, other) }

  match (move, other) {
    (:offer(id), :offer(other_id)) => every amount: Int {
      if leaves(game, id, amount) { leaves(game, other_id, amount) }
    }
    (:place(slot), :place(other_slot)) => net_wins(game, slot) >= net_wins(game, other_slot)
    else => false
  }
}

// What a move's merit means, apart from the lead in mean time that breaks a tie.
pub spec fn is_merit(game: Game, move: Move, merit: Merit) -> Bool {
  if game.refusal(move) is not none { return false }
  if is_late(game) {
    return merit is :forced(lead) and endgame.is_most(game.after(move), game.mover(), lead)
  }

  :counted(counts) = merit else return false
  match move {
    :offer(id) => every amount: Int { leaves(game, id, amount) == (amount <= -counts.net_wins) }
    :place(slot) => counts.net_wins == net_wins(game, slot)
  }
}
