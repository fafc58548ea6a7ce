import ./samples

// Tries every move, and runs every race afresh.
fn model_has_sure_win(game: Game, side: Side) -> Bool {
  if game.is_complete() { return game.race().winner() == side }
  if game.mover() == side {
    game.moves().any(move => model_has_sure_win(game.after(move), side))
  } else {
    game.moves().all(move => model_has_sure_win(game.after(move), side))
  }
}

test "the solver agrees with a plain search, for either side and either job" {
  rise: deal.RiseHeight? = each(none, 25, 100)
  for seed in 0..30 {
    start = samples.played(seed, 3 + seed % 5, rise)
    solver = Solver(start.pieces)
    for game in [start, start.after(start.moves()[seed % 3])] {
      for side in Side.all {
        expect solver.finds_win(game, side) == model_has_sure_win(game, side)
      }
    }
  }
}

test "a dead heat isn't a win, and nor is a race in which both balls stall" {
  piece = each(track.Piece.flat, :hump(35))
  game = Game([piece; box_size], :red)
  solver = Solver(game.pieces)
  expect not Side.all.any(side => solver.finds_win(game, side))
}

test "before the first move, it's the last picker who has a sure win" {
  game = samples.opening(7, each(Side.all))
  solver = Solver(game.pieces)
  expect solver.finds_win(game, game.picker.other()) and not solver.finds_win(game, game.picker)
}
