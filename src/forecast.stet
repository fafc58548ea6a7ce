// How the race looks from half-built ramps, over every way to complete them from the box.
part proofs/forecast

import ./deal { PieceId }
import ./game { Game, Layout, ramp_of, ramps_share_no_piece }
import ./physics { Outcome }
import ./possible
import ./race { Side }
import ./track { Section }

pub data Prospects {
  wins: Int,
  mean_time: Int?,  // microseconds, over the completions in which the ball finishes
  may_stall: Bool,
}

pub data Forecast { races: Int, red: Prospects, blue: Prospects }

pub fn Forecast.prospects(self, side: Side) -> Prospects {
  if side is :red { @red } else { @blue }
}

spec fn sums_up(prospects: Prospects, outcomes: [Outcome]) -> Bool {
  finishes = outcomes.count(outcome => outcome is :finished(_))
  total = outcomes.sum(outcome => if outcome is :finished(time) { time } else { 0 })
  is_mean = match prospects.mean_time {
    some(mean) => finishes > 0 and mean == total / finishes
    none => finishes == 0
  }

  is_mean and prospects.may_stall == (finishes < outcomes.size)
}

// One way to complete one ramp. `taken` has a bit for each piece that it takes from the box.
data Completion { taken: Int, outcome: Outcome }

// Each ramp's completions are timed once, and then paired, which is far quicker than running both
// balls for every pair.
pub fn forecast(game: Game) -> Forecast {
  // It counts every possible final race, and gives each to the side that would really win it.
  claim result.races == possible.races(game)
  claim result.red.wins == possible.wins(game, :red)
  claim result.blue.wins == possible.wins(game, :blue)

  // Its times and stalls are those that each ball would really have.
  claim sums_up(result.red, possible.outcomes(game, :red))
  claim sums_up(result.blue, possible.outcomes(game, :blue))

  reds = completions(game, :red)
  blues = completions(game, :blue)
  var races = 0, red_wins = 0, blue_wins = 0
  spec red_layouts = possible.layouts(game, :red)
  spec blue_layouts = possible.layouts(game, :blue)
  for r, red in reds {
    invariant races == possible.races_between(red_layouts[..r], blue_layouts)
    invariant red_wins == possible.wins_between(game, :red, red_layouts[..r], blue_layouts)
    invariant blue_wins == possible.wins_between(game, :blue, red_layouts[..r], blue_layouts)

    spec before = (races, red_wins, blue_wins)
    for b, blue in blues {
      invariant races == before.0 + possible.races_against(red_layouts[r], blue_layouts[..b])
      invariant red_wins
        == before.1 + possible.wins_against(game, :red, red_layouts[r], blue_layouts[..b])
      invariant blue_wins
        == before.2 + possible.wins_against(game, :blue, red_layouts[r], blue_layouts[..b])

      proof pairing(game, red_layouts[r], blue_layouts[b], red, blue)
      if (red.taken & blue.taken) != 0 { continue }
      winner = race.winner(red.outcome, blue.outcome)
      races += 1
      if winner == :red { red_wins += 1 }
      if winner == :blue { blue_wins += 1 }
    }
  }

  Forecast { races, red: summarize(reds, red_wins), blue: summarize(blues, blue_wins) }
}

// Each completion of a ramp is in equally many races, so their mean is also the races' mean.
fn summarize(ramps: [Completion], wins: Int) -> Prospects {
  claim result.wins == wins and sums_up(result, ramps.map(ramp => ramp.outcome))

  times = ramps.filter_map(ramp => ramp.outcome.time())
  Prospects {
    wins,
    mean_time: if times.is_empty() { none } else { times.sum() / times.size },
    may_stall: times.size < ramps.size,
  }
}

fn completions(game: Game, side: Side) -> List<Completion> {
  claim result == timed(game, possible.layouts(game, side))

  var found = List<Completion>()
  add_completions(edit found, game, game.layout(side), game.unused_pieces(), 0)
  found
}

fn add_completions(
  edit found: List<Completion>,
  game: Game,
  layout: Layout,
  box: [PieceId],
  taken: Int,
) {
  proved require taken == mask(game, layout), every id in box { not game.is_used(id) }
  claim found == old found + timed(game, possible.fillings(layout, box, box.size))

  section = layout.find(none) else {
    found.push(Completion { taken, outcome: physics.roll(ramp_of(layout, game.pieces)).outcome })
    return
  }

  var filled = layout
  for tried, id in box {
    invariant found == old found + timed(game, possible.fillings(layout, box, tried))
    invariant every other in 0..layout.size { other == section or filled[other] == layout[other] }

    proof taking_a_piece(game, layout, section, id)
    if (taken & (1 << id)) != 0 { continue }
    filled[section] = id
    prove filled == possible.with_piece(layout, section, id)
    add_completions(edit found, game, filled, box, taken | (1 << id))
  }
}
