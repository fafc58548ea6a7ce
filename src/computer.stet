// How the computer picks and places.
import ./deal { PieceId }
import ./endgame
import ./forecast { Forecast }
import ./game { Game, Move }
import ./race { Lead, Side, Slot }

// With this few turns left, it searches every line of play. A fifth gained next to nothing.
const endgame_turns = 4

fn is_endgame(game: Game) -> Bool { game.free_slots().size <= endgame_turns }

// A slot for the piece on offer, and how the race looks once it's there.
pub data Placement { slot: Slot, forecast: Forecast }

// Whether the slot may be chosen, and the forecast is that of the ramps with the piece in it.
spec fn is_faithful(placement: Placement, game: Game) -> Bool {
  game.refusal(:place(placement.slot)) is none
    and placement.forecast == forecast.forecast(game.after(:place(placement.slot)))
}

// Ranks forecasts for one side by wins less losses, and then by the lead in mean time. Forecasts
// for the same turn count equally many races.
fn worth(outlook: Forecast, side: Side) -> (Int, Lead) {
  own = outlook.prospects(side)
  rival = outlook.prospects(side.other())
  (own.wins - rival.wins, race.lead(own.mean_time, rival.mean_time))
}

// The placer's pair of choices for the piece on offer: the best slot on their own ramp, and the
// best on the picker's. A full ramp leaves only one.
pub fn choices(game: Game) -> List<Placement> {
  claim every choice in result { is_faithful(choice, game) }

  placer = game.mover()
  [placer, placer.other()].filter_map(side => {
    slots = game.free_slots().filter(slot => slot.side == side)
    placements =
      slots.map(slot => Placement { slot, forecast: forecast.forecast(game.after(:place(slot))) })
    best_of(placements, game)
  })
}

fn best_of(placements: [Placement], game: Game) -> Placement? {
  claim if result is some(best) { placements.has(best) }

  if is_endgame(game) {
    placements.max_by(placement => endgame.lead_after(game, :place(placement.slot)))
  } else {
    placements.max_by(placement => worth(placement.forecast, game.mover()))
  }
}

fn best_placement(game: Game) -> Placement {
  claim is_faithful(result, game)

  best_of(choices(game), game) else panic("an unfinished game has a free slot")
}

// The piece whose better choice does the placer least good.
fn most_awkward_piece(game: Game) -> PieceId {
  placer = game.picker.other()
  box = game.unused_pieces()
  worths = box.map(id => worth(best_placement(game.after(:offer(id))).forecast, placer))
  box[worths.find_min_by(value => value) else panic("the box outlasts the slots")]
}

pub fn best_move(game: Game) -> Move {
  require not game.is_complete()

  claim game.refusal(result) is none
  claim if game.turns_left() <= 4 { endgame.is_perfect(game, result) }

  if is_endgame(game) {
    endgame.best_move(game)
  } else if game.offered is none {
    :offer(most_awkward_piece(game))
  } else {
    :place(best_placement(game).slot)
  }
}
