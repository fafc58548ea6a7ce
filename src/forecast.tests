import ./race { Race }
import ./samples

type LateTurns = Int where 3 <= it <= 8

// Plays the game out by its own rules, in every way that gives different ramps.
fn final_races(game: Game) -> List<Race> {
  slot = game.free_slots().first() else return [game.race()]
  game.unused_pieces().flat_map(id => final_races(game.after(:offer(id)).after(:place(slot))))
}

fn model_prospects(races: [Race], side: Side) -> Prospects {
  times = races.filter_map(final => final.run(side).outcome.time())
  Prospects {
    wins: races.count(final => final.winner() == side),
    mean_time: times.sum().checked_div(times.size),
    may_stall: races.any(final => final.run(side).outcome is :stalled(_)),
  }
}

test "a forecast is exactly what running every possible final race gives" (
  seed: Int,
  turns: LateTurns,
) {
  game = samples.played(seed, turns)
  races = final_races(game)
  expect forecast(game) == Forecast {
    races: races.size,
    red: model_prospects(races, :red),
    blue: model_prospects(races, :blue),
  }
}

test "empty ramps have equal prospects, over all the ways to lay eight of ten pieces" {
  opening = forecast(Game(samples.pieces, :red))
  expect opening.races == 10 * 9 * 8 * 7 * 6 * 5 * 4 * 3
  expect opening.red == opening.blue
}

test "a ramp that begins with a tall hump has no time and no wins" {
  doomed = forecast(samples.built([9, none, none, none], [none; 4]))
  expect doomed.red == Prospects { wins: 0, mean_time: none, may_stall: true }
  expect doomed.blue.wins == doomed.races
}
