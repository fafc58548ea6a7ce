import ./samples

test "the computer keeps a steep slope for the top of its own ramp" {
  picker = each(Side.all)
  offered = Game(samples.pieces, picker).after(:offer(0))
  expect best_move(offered) == :place(Slot { side: picker.other(), section: 0 })
}

test "the computer blocks the picker's ramp with a tall hump" {
  picker = each(Side.all)
  offered = Game(samples.pieces, picker).after(:offer(9))
  expect best_move(offered) == :place(Slot { side: picker, section: 0 })
}

test "the pair of choices is to keep or to give, until one ramp is full" {
  open = samples.built([0, 1, none, none], [2, 3, none, none]).after(:offer(4))
  expect choices(open).map(choice => choice.slot.side) == [:blue, :red]

  forced = samples.built([0, none, none, none], [1, 2, 3, 5]).after(:offer(4))
  expect choices(forced).map(choice => choice.slot.side) == [:red]
}

// Blue's wins less its losses, in the best of all the slots for a piece that Red offers.
fn most_for_blue(game: Game, id: PieceId) -> Int {
  outlooks =
    game.free_slots().map(slot => forecast.forecast(game.after(:offer(id)).after(:place(slot))))
  outlooks.map(outlook => outlook.blue.wins - outlook.red.wins).max() else panic("a slot is free")
}

test "no other offer would leave the placer with less" {
  game = samples.built([none, each(0, 4, 9), none, none], [none, none, 3, none])
  :offer(chosen) = best_move(game) else panic("it's a turn to offer")
  least = most_for_blue(game, chosen)
  expect game.unused_pieces().all(id => most_for_blue(game, id) >= least)
}

test "the computer's move is always allowed" {
  for seed in 0..12 {
    var game = samples.played(seed, 2 + seed % 6)
    while not game.is_complete() {
      move = best_move(game)
      expect game.refusal(move) is none
      game = game.after(move)
    }
  }
}

// Whether the side can force a win, with its moves chosen freely or by the computer.
fn forces_win(game: Game, side: Side, by_computer: Bool) -> Bool {
  if game.is_complete() { return game.race().winner() == side }
  if game.mover() != side {
    return game.moves().all(move => forces_win(game.after(move), side, by_computer))
  }

  moves: List<Move> = if by_computer { [best_move(game)] } else { game.moves() }
  moves.any(move => forces_win(game.after(move), side, by_computer))
}

test "in the last four turns, the computer never lets a forced win slip" {
  for seed in 0..25 {
    game = samples.played(seed, 4)
    for side in Side.all {
      expect forces_win(game, side, true) == forces_win(game, side, false)
    }
  }
}

test "the computer doesn't leave its top slot for the last picker to block" {
  game = samples.built([none, 0, 1, none], [3, 4, 5, none], picker: :blue).after(:offer(6))
  expect best_move(game) == :place(Slot { side: :red, section: 0 })
}

// Red's margin in microseconds. A win by a stall counts as a minute, which is longer than any race.
fn margin(final: race.Race) -> Int {
  match (final.run(:red).outcome, final.run(:blue).outcome) {
    (:finished(red), :finished(blue)) => blue - red
    (:finished(_), :stalled(_)) => 60_000_000
    (:stalled(_), :finished(_)) => -60_000_000
    (:stalled(_), :stalled(_)) => 0
  }
}

fn best_margin(game: Game) -> Int {
  if game.is_complete() { return margin(game.race()) }
  margins = game.moves().map(move => best_margin(game.after(move))).sorted()
  margins[if game.mover() is :red { margins.size - 1 } else { 0 }]
}

test "in the last four turns, the computer wins as widely, or loses as narrowly, as it can" {
  for seed in 0..8 {
    var game = samples.played(seed, 4)
    best = best_margin(game)
    while not game.is_complete() {
      game = game.after(best_move(game))
      expect best_margin(game) == best
    }
  }
}

test "in the last four turns, each of the pair of choices is the best slot on its ramp" {
  for seed in 0..25 {
    start = samples.played(seed, 4)
    game = start.after(start.moves()[seed % 6])
    sign = if game.mover() is :red { 1 } else { -1 }
    for choice in choices(game) {
      slots = game.free_slots().filter(slot => slot.side == choice.slot.side)
      margins = slots.map(slot => sign * best_margin(game.after(:place(slot))))
      expect margins.max() == sign * best_margin(game.after(:place(choice.slot)))
    }
  }
}
