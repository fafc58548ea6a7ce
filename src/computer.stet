// How the computer picks and places.
import ./endgame
import ./forecast { Forecast }
import ./game { Game, Move }
import ./good_play {
  is_as_good, is_best_slot, is_faithful, is_late, is_merit, is_most_awkward, net_wins,
}
import ./race { Lead, Side, Slot }

pub type Level = easy | medium | hard

// How many of its best moves the computer passes over, when it has this many to choose from.
fn Level.passes_over(self, moves: Int) -> Int {
  match self {
    :easy => (moves - 1) / 2
    :medium => (moves - 1) / 4
    :hard => 0
  }
}

// With this few turns left, it searches every line of play. A fifth gained next to nothing.
const endgame_turns = 4

pub fn is_endgame(game: Game) -> Bool { game.free_slots().size <= endgame_turns }

// A slot for the piece on offer, and how the race looks once it's there.
pub data Placement { slot: Slot, forecast: Forecast }

// The placer's pair of choices for the piece on offer: the best slot on their own ramp, and the
// best on the picker's. A full ramp has none.
pub data Choices { keep: Placement?, give: Placement? }

pub fn Choices.listed(self) -> List<Placement> { [@keep, @give].filter_map(choice => choice) }

// What a move is worth to the mover: in the last turns, the lead that it can then force, and before
// them, what the counts say.
pub type Merit = forced(Lead) | counted(Counts)

// Wins less losses come first, and the lead in mean time breaks a tie.
pub data Counts { net_wins: Int, mean_lead: Lead }

Counts is Ordered

// Forecasts for the same turn count equally many races, so their counts can be compared.
fn counts(outlook: Forecast, side: Side) -> Counts {
  own = outlook.prospects(side)
  rival = outlook.prospects(side.other())
  Counts { net_wins: own.wins - rival.wins, mean_lead: race.lead(own.mean_time, rival.mean_time) }
}

fn Merit.beats(self, other: Merit) -> Bool {
  match (self, other) {
    (:forced(own), :forced(rival)) => own > rival
    (:counted(own), :counted(rival)) => own > rival
    else => panic("the moves of one turn are all judged in the same way")
  }
}

// Every slot and every offer is judged here. A forecast is slow to work out, so a caller that
// already has the move's passes it as `known`.
fn merit(game: Game, move: Move, known: Forecast? = none) -> Merit {
  proved require game.refusal(move) is none
  proved require if known is some(outlook) {
    move is :place(slot) and is_faithful(Placement { slot, forecast: outlook }, game)
  }

  claim is_merit(game, move, result)

  if is_endgame(game) { return :forced(endgame.lead_after(game, move)) }
  :counted(counts(known else forecast_after(game, move), game.mover()))
}

// After an offer, that's once the placer has made the better choice.
fn forecast_after(game: Game, move: Move) -> Forecast {
  match move {
    :offer(_) => best_placement(game.after(move)).forecast
    :place(_) => forecast.forecast(game.after(move))
  }
}

// Equal merits keep their order.
fn best_first<T>(take judged: List<(T, Merit)>) -> List<(T, Merit)> {
  judged.sort_with(((_, first), (_, second)) => first.beats(second))
  judged
}

pub fn choices(game: Game) -> Choices {
  claim every choice in result.listed() { is_faithful(choice, game) }
  claim if result.keep is some(keep) { keep.slot.side == game.mover() }
  claim if result.give is some(give) { give.slot.side != game.mover() }

  // A ramp with a free slot has a choice, and before the last four turns, none of its slots is
  // better.
  claim every slot: Slot {
    if game.piece_at(slot) is none {
      any choice in result.listed() {
        choice.slot.side == slot.side
          and (is_late(game) or net_wins(game, slot) <= net_wins(game, choice.slot))
      }
    }
  }

  placer = game.mover()
  Choices { keep: best_on_ramp(game, placer), give: best_on_ramp(game, placer.other()) }
}

fn best_on_ramp(game: Game, side: Side) -> Placement? {
  claim if result is some(best) { is_faithful(best, game) and best.slot.side == side }
  claim every slot: Slot {
    if slot.side == side and game.piece_at(slot) is none {
      result is some(best) and (is_late(game) or net_wins(game, slot) <= net_wins(game, best.slot))
    }
  }

  slots = game.free_slots().filter(slot => slot.side == side)
  placements =
    slots.map(slot => Placement { slot, forecast: forecast.forecast(game.after(:place(slot))) })
  best_of(placements, game)
}

fn best_of(placements: [Placement], game: Game) -> Placement? {
  proved require every placement in placements { is_faithful(placement, game) }
  claim if result is some(best) { placements.has(best) } else { placements.is_empty() }
  claim if result is some(best) and not is_late(game) {
    every other in placements { net_wins(game, other.slot) <= net_wins(game, best.slot) }
  }

  judged = best_first(
    placements.map(choice => (choice, merit(game, :place(choice.slot), known: choice.forecast)))
  )
  prove every (choice, value) in judged { is_merit(game, :place(choice.slot), value) }
  prove every other in placements {
    any (choice, _) in judged { choice == other }
  }

  (best, _) = try judged.first()
  best
}

fn best_placement(game: Game) -> Placement {
  claim is_faithful(result, game)
  claim if not is_late(game) { is_best_slot(game, result.slot) }

  best_of(choices(game).listed(), game) else panic("an unfinished game has a free slot")
}

// The allowed moves, in the order that settles a tie. That's the prompt's order, except that before
// the last turns, keeping a piece comes before giving it.
fn candidates(game: Game) -> List<Move> {
  claim is_permutation(result, game.moves())

  if is_endgame(game) { return game.moves() }
  game.moves().sorted_by(move => move is :place(slot) and slot.side != game.mover())
}

// All the allowed moves, best first.
fn ranking(game: Game) -> List<Move> {
  proved require not game.is_complete()
  claim result.size == game.moves().size
  claim every move: Move { result.has(move) == (game.refusal(move) is none) }
  claim every lower in 0..result.size {
    every higher in 0..=lower { is_as_good(game, result[higher], result[lower]) }
  }

  moves = candidates(game)
  prove every move: Move { moves.has(move) == (game.refusal(move) is none) }
  judged = best_first(moves.map(move => (move, merit(game, move))))
  prove every (move, value) in judged { is_merit(game, move, value) }
  prove every lower in 0..judged.size {
    every higher in 0..=lower { is_as_good(game, judged[higher].0, judged[lower].0) }
  }

  judged.map(((move, _)) => move)
}

pub fn move_at(level: Level, game: Game) -> Move {
  require not game.is_complete()

  claim game.refusal(result) is none
  claim result
    == ranking(game)[
      match level {
        :easy => (game.moves().size - 1) / 2
        :medium => (game.moves().size - 1) / 4
        :hard => 0
      }
    ]

  claim if level is :hard {
    every other: Move {
      if game.refusal(other) is none { is_as_good(game, result, other) }
    }
  }

  ranked = ranking(game)
  ranked[level.passes_over(ranked.size)]
}

pub fn best_move(game: Game) -> Move {
  require not game.is_complete()

  claim game.refusal(result) is none
  claim if is_late(game) { endgame.is_perfect(game, result) }

  // Before that, it goes by who would really win each of the possible final races.
  claim if not is_late(game) {
    match result {
      :offer(id) => is_most_awkward(game, id)
      :place(slot) => is_best_slot(game, slot)
    }
  }

  move_at(:hard, game)
}
