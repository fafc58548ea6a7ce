import ./race { Race }
import ./samples

type LateTurns = Int where 3 <= it <= 8

// Plays the game out by its own rules, in every way that gives different ramps.
fn final_races(game: Game) -> List<Race> {
  slot = game.free_slots().first() else return [game.race()]
  game.unused_pieces().flat_map(id => final_races(game.after(:offer(id)).after(:place(slot))))
}

fn model_prospects(races: [Race], side: Side) -> Prospects {
  times = races.filter_map(final => final.run(side).outcome.time())
  Prospects {
    wins: races.count(final => final.winner() == side),
    mean_time: times.sum().checked_div(times.size),
    may_stall: races.any(final => final.run(side).outcome is :stalled(_)),
  }
}

fn expect_real_races(game: Game) {
  races = final_races(game)
  expect forecast(game) == Forecast {
    races: races.size,
    red: model_prospects(races, :red),
    blue: model_prospects(races, :blue),
  }
}

test "a forecast is exactly what running every possible final race gives" (
  seed: Int,
  turns: LateTurns,
) {
  expect_real_races(samples.played(seed, turns))
}

test "a forecast times a rise as the race does, whether it's placed or still in the box" {
  for seed in 0..20 {
    expect_real_races(samples.played(seed, 3 + seed % 6, rise: 5 + 5 * seed))
  }
}

test "empty ramps have equal prospects, over all the ways to lay eight of ten pieces" {
  opening = forecast(Game(samples.pieces, :red))
  expect opening.races == 10 * 9 * 8 * 7 * 6 * 5 * 4 * 3
  expect opening.red == opening.blue
}

test "a ramp that begins with a tall hump has no time and no wins" {
  doomed = forecast(samples.built([9, none, none, none], [none; 4]))
  expect doomed.red == Prospects { wins: 0, mean_time: none, may_stall: true }
  expect doomed.blue.wins == doomed.races
}

// There are too many races to list this early, so they're added up as they're run.
data Totals {
  races: Int = 0,
  wins: [Int; 2] = [0; 2],
  finishes: [Int; 2] = [0; 2],
  time: [Int; 2] = [0; 2],
}

fn Totals.run_every_race(edit self, game: Game) {
  if game.free_slots().first() is some(slot) {
    for id in game.unused_pieces() { @run_every_race(game.after(:offer(id)).after(:place(slot))) }
    return
  }

  final = game.race()
  @races += 1
  if final.winner() is some(side) { @wins[Int(side)] += 1 }
  for side in Side.all {
    time = final.run(side).outcome.time() else continue
    @finishes[Int(side)] += 1
    @time[Int(side)] += time
  }
}

fn Totals.prospects(self, side: Side) -> Prospects {
  finishes = @finishes[Int(side)]
  Prospects {
    wins: @wins[Int(side)],
    mean_time: @time[Int(side)].checked_div(finishes),
    may_stall: finishes < @races,
  }
}

test "forecasts before the third turn are also what the real races give" {
  set_time_limit(120s)
  game = each(
    samples.built([none; 4], [none; 4]),
    samples.built([none, 9, none, none], [none; 4]),
    samples.built([none, none, 0, none], [6, none, none, none]),
    samples.built([none; 4], [none, 8, none, 2]),
  )
  var totals = Totals {}
  totals.run_every_race(game)
  expect forecast(game)
    == Forecast { races: totals.races, red: totals.prospects(:red), blue: totals.prospects(:blue) }
}
