import ./samples

test "the tease names a slot on each ramp, if there's one" {
  open = samples.built([0, 1, 2, none], [3, none, 4, 5], picker: :blue).after(:offer(6))
  expect tease(open) == `"Will you keep it, in R4 perhaps? Or is it mine, in B2?"`
  expect tease(samples.built([0, 1, 2, 7], [3, none, none, 5]).after(:offer(6))) is none
}

test "the last hint gives the times of the real race" (seed: Int) {
  game = samples.played(seed, 7)
  offered = game.after(computer.best_move(game))
  final = offered.after(offered.moves()[0]).race()
  times = Side.all.map(side => final.run(side).outcome.time().map(words.seconds) else "stalls")
  wins = if final.winner() == game.mover() { 1 } else { 0 }
  expect hint(game).words().list().join(" ").ends_with("{times.join(" ")} {wins} of 1")
}

test "a hint tells a certain stall from a possible one" {
  blocked = hint(samples.built([none, 0, 1, 2], [3, 4, 5, none]).after(:offer(9)))
  expect blocked.starts_with("The computer would choose R1.")
  expect blocked.lines()[2].starts_with("  Keep it, in B4") and not blocked.contains("*")
  expect blocked.lines()[3].contains(" stalls ")

  at_risk = hint(samples.built([none, 0, 1, 2], [3, 4, 5, none]).after(:offer(6)))
  expect at_risk.ends_with("it may stall\n")
}
