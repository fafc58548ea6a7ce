import random
import ./games
import ./samples
import ./words

// The turning point's position among the moves, and the moves that would have kept the win.
fn found(history: History) -> (Int, Text)? {
  point = try find(history)
  (point.at, point.keepers.map(words.move).join(" "))
}

test "a turning point can be the very first placing" {
  history = samples.finished(samples.opening(7), games.slip_in_turn_1)
  expect found(history) == (1, "R1 R2 R3 R4 B2 B3 B4")
}

test "a turning point can be an offer" {
  history = samples.finished(samples.opening(1), games.slip_in_turn_6)
  expect found(history) == (10, "F H I")
}

test "in a dead heat, it's the later of the two builders' mistakes" {
  expect found(samples.finished(samples.opening(11), games.dead_heat)) == (12, "A G")

  // If Blue gets turn 7 right and wins, that leaves Red's mistake.
  blue_wins = games.dead_heat.replace("I B3", "A B4")
  expect found(samples.finished(samples.opening(11), blue_wins)) == (10, "I")
}

test "there's no turning point if nobody could ever win" {
  opening = Game([:flat; 10], :red)
  expect find(samples.finished(opening, games.in_order)) is none
}

// Goes forward, and asks of every move whether its builder had a sure win before it and after it.
fn model_find(history: History) -> TurningPoint? {
  solver = Solver(history.game().pieces)
  var latest: TurningPoint? = none
  for at, move in history.moves {
    game = history.positions[at]
    side = game.mover()
    if history.race().winner() == side { continue }
    if solver.finds_win(game, side) and not solver.finds_win(game.after(move), side) {
      keepers = game.moves().filter(other => solver.finds_win(game.after(other), side))
      latest = TurningPoint { at, keepers }
    }
  }

  latest
}

test "in random games, it's the last move by which a builder who didn't win gave up a sure win" {
  seed = each(0..8)
  var rng = random.new(seed), history = History(samples.played(seed, 0))
  while not history.game().is_complete() {
    history.play(rng.choice(history.game().moves()) else panic("an unfinished game has a move"))
  }

  expect find(history) == model_find(history)
}
