import ./samples

const red_1 = Slot { side: :red, section: 0 }

test "one builder picks, and the other places and picks next" {
  start = Game(samples.pieces, :red)
  offered = start.after(:offer(3))
  placed = offered.after(:place(red_1))
  expect (start.mover(), offered.mover(), placed.mover()) == (:red, :blue, :blue)
  expect placed.red == [3, none, none, none]
  expect placed.after(:offer(0)).mover() == :red
}

test "each kind of wrong move is refused with its reason" {
  game = samples.built([3, none, none, none], [none; 4])
  expect game.refusal(:offer(3)) == :piece_used
  expect game.refusal(:place(Slot { side: :blue, section: 0 })) == :must_offer
  expect game.after(:offer(0)).refusal(:offer(1)) == :must_place
  expect game.after(:offer(0)).refusal(:place(red_1)) == :slot_taken
  expect samples.built([0, 1, 2, 3], [4, 5, 6, 7]).refusal(:offer(9)) == :ramps_complete
}

test "each turn takes one piece and one slot, and the eighth completes the ramps" (
  seed: Int,
  turns: samples.Turns,
) {
  game = samples.played(seed, turns)
  expect game.unused_pieces().size == 10 - turns
  expect game.free_slots().size == 8 - turns
  expect game.is_complete() == (turns == 8)
}

test "the race is run on the ramps that were built" {
  expect samples.built([0, 6, 8, 5], [7, 1, 2, 9]).race() == Race {
    red: [:slope(100), :flat, :hump(20), :slope(10)],
    blue: [:flat, :slope(80), :slope(60), :hump(40)],
  }
}
