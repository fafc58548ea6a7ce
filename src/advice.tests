import ./samples

test "the tease names a slot on each ramp, if there's one" {
  open = samples.built([0, 1, 2, none], [3, none, 4, 5], picker: :blue).after(:offer(6))
  expect tease(open) == `"Will you keep it, in R4 perhaps? Or is it mine, in B2?"`
  expect tease(samples.built([0, 1, 2, 7], [3, none, none, 5]).after(:offer(6))) is none
}

test "the last hint gives the times of the real race" (seed: Int) {
  game = samples.played(seed, 7)
  offered = game.after(computer.best_move(game))
  final = offered.after(offered.moves()[0]).race()
  times = Side.all.map(side => final.run(side).outcome.time().map(words.seconds) else "stalls")
  wins = if final.winner() == game.mover() { 1 } else { 0 }
  expect hint(game).words().list().join(" ").ends_with("{times.join(" ")} {wins} of 1")
}

test "a hint tells a certain stall from a possible one" {
  blocked = hint(samples.built([none, 0, 1, 2], [3, 4, 5, none]).after(:offer(9)))
  expect blocked.starts_with("The computer would choose R1.")
  expect blocked.lines()[2].starts_with("  Keep it, in B4") and not blocked.contains("*")
  expect blocked.lines()[3].contains(" stalls ")

  at_risk = hint(samples.built([none, 0, 1, 2], [3, 4, 5, none]).after(:offer(6)))
  expect at_risk.ends_with("it may stall\n")
}

fn single_spaced(text: Str) -> Text { text.words().list().join(" ") }

test "a hint names the computer's own move, and gives each choice's forecast for the asker" {
  for seed in 0..12 {
    start = samples.played(seed, 2 + seed % 6)
    :offer(id) = computer.best_move(start) else panic("it's a turn to offer")
    offered = start.after(:offer(id))
    :place(slot) = computer.best_move(offered) else panic("it's a turn to place")
    placer = offered.mover()
    expect hint(start).lines()[0]
      == "The computer would offer {words.letter(id)}, which leaves {placer.title} with this:"
    expect hint(offered).lines()[0] == "The computer would choose {words.slot(slot)}."
    expect_table(hint(start), offered, placer.other())
    expect_table(hint(offered), offered, placer)
  }
}

fn expect_table(text: Str, offered: Game, asker: Side) {
  expect text.lines()[1].ends_with("{asker.title} wins")
  for i, choice in computer.choices(offered) {
    verb = if choice.slot.side == offered.picker { "Give" } else { "Keep" }
    outlook = choice.forecast
    wins = if asker is :red { outlook.red.wins } else { outlook.blue.wins }
    means = "{estimate(outlook.red)} {estimate(outlook.blue)}"
    odds = "{wins.with_commas()} of {outlook.races.with_commas()}"
    expect single_spaced(text.lines()[2 + i])
      == "{verb} it, in {words.slot(choice.slot)} {means} {odds}"
  }
}

test estimate {
  Prospects { wins: 0, mean_time: 1_500_000, may_stall: false } => "1.500 s"
  Prospects { wins: 0, mean_time: 1_500_000, may_stall: true }  => "*1.500 s"
  Prospects { wins: 0, mean_time: none, may_stall: true }       => "stalls"
}
