import ./deal { PieceId }
import ./samples
import ./words

test "the computer keeps a steep slope for the top of its own ramp" {
  picker = each(Side.all)
  offered = Game(samples.pieces, picker).after(:offer(0))
  expect best_move(offered) == :place(Slot { side: picker.other(), section: 0 })
}

test "the computer blocks the picker's ramp with a tall hump" {
  picker = each(Side.all)
  offered = Game(samples.pieces, picker).after(:offer(9))
  expect best_move(offered) == :place(Slot { side: picker, section: 0 })
}

test "the pair of choices is to keep or to give, until one ramp is full" {
  open = samples.built([0, 1, none, none], [2, 3, none, none]).after(:offer(4))
  expect choices(open).listed().map(choice => choice.slot.side) == [:blue, :red]

  forced = samples.built([0, none, none, none], [1, 2, 3, 5]).after(:offer(4))
  expect choices(forced).listed().map(choice => choice.slot.side) == [:red]
}

// Blue's wins less its losses, in the best of all the slots for a piece that Red offers.
fn most_for_blue(game: Game, id: PieceId) -> Int {
  outlooks =
    game.free_slots().map(slot => forecast.forecast(game.after(:offer(id)).after(:place(slot))))
  outlooks.map(outlook => outlook.blue.wins - outlook.red.wins).max() else panic("a slot is free")
}

test "no other offer would leave the placer with less" {
  game = samples.built([none, each(0, 4, 9), none, none], [none, none, 3, none])
  :offer(chosen) = best_move(game) else panic("it's a turn to offer")
  least = most_for_blue(game, chosen)
  expect game.unused_pieces().all(id => most_for_blue(game, id) >= least)
}

test "the computer's move is always allowed" {
  level = each(Level.all)
  for seed in 0..12 {
    var game = samples.played(seed, 2 + seed % 6)
    while not game.is_complete() {
      move = move_at(level, game)
      expect game.refusal(move) is none
      game = game.after(move)
    }
  }
}

// Whether the side can force a win, with its moves chosen freely or by the computer.
fn forces_win(game: Game, side: Side, by_computer: Bool) -> Bool {
  if game.is_complete() { return game.race().winner() == side }
  if game.mover() != side {
    return game.moves().all(move => forces_win(game.after(move), side, by_computer))
  }

  moves: List<Move> = if by_computer { [best_move(game)] } else { game.moves() }
  moves.any(move => forces_win(game.after(move), side, by_computer))
}

test "in the last four turns, the computer never lets a forced win slip" {
  for seed in 0..25 {
    game = samples.played(seed, 4)
    for side in Side.all {
      expect forces_win(game, side, true) == forces_win(game, side, false)
    }
  }
}

test "the computer doesn't leave its top slot for the last picker to block" {
  game = samples.built([none, 0, 1, none], [3, 4, 5, none], picker: :blue).after(:offer(6))
  expect best_move(game) == :place(Slot { side: :red, section: 0 })
}

// The models count a win by a stall as a minute, which is longer than any race.
const stall_margin = 60_000_000

// Red's margin, in microseconds.
fn margin(final: race.Race) -> Int {
  match (final.run(:red).outcome, final.run(:blue).outcome) {
    (:finished(red), :finished(blue)) => blue - red
    (:finished(_), :stalled(_)) => stall_margin
    (:stalled(_), :finished(_)) => -stall_margin
    (:stalled(_), :stalled(_)) => 0
  }
}

fn best_margin(game: Game) -> Int {
  if game.is_complete() { return margin(game.race()) }
  margins = game.moves().map(move => best_margin(game.after(move))).sorted()
  margins[if game.mover() is :red { margins.size - 1 } else { 0 }]
}

test "in the last four turns, the computer wins as widely, or loses as narrowly, as it can" {
  for seed in 0..8 {
    var game = samples.played(seed, 4)
    best = best_margin(game)
    while not game.is_complete() {
      game = game.after(best_move(game))
      expect best_margin(game) == best
    }
  }
}

test "in the last four turns, each of the pair of choices is the best slot on its ramp" {
  for seed in 0..25 {
    start = samples.played(seed, 4)
    game = start.after(start.moves()[seed % 6])
    sign = if game.mover() is :red { 1 } else { -1 }
    for choice in choices(game).listed() {
      slots = game.free_slots().filter(slot => slot.side == choice.slot.side)
      margins = slots.map(slot => sign * best_margin(game.after(:place(slot))))
      expect margins.max() == sign * best_margin(game.after(:place(choice.slot)))
    }
  }
}

fn outlook(red: (Int, Int?), blue: (Int, Int?)) -> Forecast {
  Forecast {
    races: 10,
    red: forecast.Prospects { wins: red.0, mean_time: red.1, may_stall: true },
    blue: forecast.Prospects { wins: blue.0, mean_time: blue.1, may_stall: true },
  }
}

test "wins less losses count first, and a tie goes to the wider lead in mean time" {
  worst_for_red_first = [
    outlook((0, none), (5, 900)),
    outlook((0, 990), (5, 100)),
    outlook((4, 100), (5, 900)),
    outlook((5, 600), (5, 500)),
    outlook((4, 500), (4, 500)),
    outlook((3, 500), (3, 600)),
    outlook((3, 900), (2, 100)),
  ]
  for i in 1..worst_for_red_first.size {
    (worse, better) = (worst_for_red_first[i - 1], worst_for_red_first[i])
    expect counts(worse, :red) < counts(better, :red)
    expect counts(worse, :blue) > counts(better, :blue)
  }
}

test "when every slot wins every race, the computer takes the quickest" {
  game = samples.built([0, 1, none, none], [8, none, none, none], picker: :blue).after(:offer(2))
  for move in game.moves() { expect forecast.forecast(game.after(move)).blue.wins == 0 }
  expect choices(game).listed().map(choice => choice.slot.section) == [2, 3]
}

// Ranks a slot for the placer, without the computer's own `counts` or `race.lead`.
fn model_score(game: Game, move: Move) -> (Int, Int) {
  after = forecast.forecast(game.after(move))
  (own, rival) = if game.picker is :blue {
    (after.red, after.blue)
  } else {
    (after.blue, after.red)
  }

  gap = match (own.mean_time, rival.mean_time) {
    (some(own_time), some(rival_time)) => rival_time - own_time
    (some(_), none) => stall_margin
    (none, some(_)) => -stall_margin
    (none, none) => 0
  }

  (own.wins - rival.wins, gap)
}

fn best_score(game: Game) -> (Int, Int) {
  game.moves().map(move => model_score(game, move)).max() else panic("a slot is free")
}

test "before the last four turns, it takes the best slot, and offers the piece whose best is worst" {
  for seed in 0..12 {
    game = samples.played(seed, 2 + seed % 2)
    offers = game.moves().map(offer => game.after(offer))
    for offered in offers {
      expect model_score(offered, best_move(offered)) == best_score(offered)
    }

    expect offers.map(best_score).min() == best_score(game.after(best_move(game)))
  }
}

fn ranked(game: Game) -> Text { ranking(game).map(words.move).join(" ") }

test "the ranking of box 7's first offers, and of the slots for its A" {
  expect ranked(samples.opening(7)) == "F E D G H C I B J A"
  expect ranked(samples.opening(7, :red).after(:offer(0))) == "B1 B2 R4 B3 R3 B4 R2 R1"
}

// A move's score for the mover, and then how it fares in a tie. More is better.
fn model_rank(game: Game, move: Move) -> ((Int, Int), Bool, Int) {
  earliness = -(game.moves().find(move) else panic("the move is allowed"))
  if game.free_slots().size <= 4 {
    sign = if game.mover() is :red { 1 } else { -1 }
    return ((sign * best_margin(game.after(move)), 0), false, earliness)
  }

  if move is :place(slot) {
    return (model_score(game, move), slot.side != game.picker, earliness)
  }

  (wins, gap) = best_score(game.after(move))
  ((-wins, -gap), false, earliness)
}

test "every move is ranked, best first, with equal ones in their usual order" {
  for seed in 0..24 {
    start = samples.played(seed, 2 + seed % 6)
    for game in [start, start.after(start.moves()[seed % 3])] {
      ranks = game.moves().map(move => (model_rank(game, move), move))
      expect ranking(game) == ranks.sorted_by(rank => rank.0).reversed().map(rank => rank.1)
    }
  }
}

test "of equal slots, Blue prefers its own, and in the last four turns the prompt's first" {
  var game = Game([:flat; 10], :red)
  for id, slot in [Slot { side: :red, section: 0 }, Slot { side: :blue, section: 0 }] {
    game = game.after(:offer(id)).after(:place(slot))
  }

  expect ranked(game.after(:offer(9))) == "B2 B3 B4 R2 R3 R4"
  for id, slot in [Slot { side: :red, section: 1 }, Slot { side: :blue, section: 1 }] {
    game = game.after(:offer(2 + id)).after(:place(slot))
  }

  expect ranked(game.after(:offer(9))) == "R3 R4 B3 B4"
}

test "how many moves each level passes over, out of one to ten" {
  passed = Level.all.map(level => List.filled_by(10, i => level.passes_over(i + 1)))
  expect passed[Int(Level.easy)] == [0, 0, 1, 1, 2, 2, 3, 3, 4, 4]
  expect passed[Int(Level.medium)] == [0, 0, 0, 0, 1, 1, 1, 1, 2, 2]
  expect passed[Int(Level.hard)] == [0; 10]
}
