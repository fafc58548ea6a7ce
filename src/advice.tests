import ./command
import ./samples { single_spaced }

test "the tease names a slot on each ramp, if there's one" {
  open = samples.built([0, 1, 2, none], [3, none, 4, 5], picker: :blue).after(:offer(6))
  expect tease(open) == `"Will you keep it, in R4 perhaps? Or is it mine, in B2?"`
  expect tease(samples.built([0, 1, 2, 7], [3, none, none, 5]).after(:offer(6))) is none
}

test "the last hint gives the times of the real race" (seed: Int) {
  game = samples.played(seed, 7)
  offered = game.after(computer.best_move(game))
  final = offered.after(offered.moves()[0]).race()
  times = Side.all.map(side => final.run(side).outcome.time().map(words.seconds) else "stalls")
  wins = if final.winner() == game.mover() { 1 } else { 0 }
  expect single_spaced(hint(game)).ends_with("{times.join(" ")} {wins} of 1")
}

test "a hint tells a certain stall from a possible one" {
  blocked = hint(samples.built([none, 0, 1, 2], [3, 4, 5, none]).after(:offer(9)))
  expect blocked.starts_with("The computer would choose R1.")
  expect blocked.lines()[2].starts_with("  Keep it, in B4") and not blocked.contains("*")
  expect blocked.lines()[3].contains(" stalls ")

  at_risk = hint(samples.built([none, 0, 1, 2], [3, 4, 5, none]).after(:offer(6)))
  expect at_risk.ends_with("it may stall\n")
}

test "a hint names the computer's own move, and gives each choice's forecast for the asker" {
  for seed in 0..12 {
    start = samples.played(seed, 2 + seed % 6)
    :offer(id) = computer.best_move(start) else panic("it's a turn to offer")
    offered = start.after(:offer(id))
    :place(slot) = computer.best_move(offered) else panic("it's a turn to place")
    placer = offered.mover()
    expect hint(start).lines()[0]
      == "The computer would offer {words.letter(id)}, which leaves {placer.title} with this:"
    expect hint(offered).lines()[0] == "The computer would choose {words.slot(slot)}."
    expect_table(hint(start), offered, placer.other())
    expect_table(hint(offered), offered, placer)
  }
}

fn expect_table(text: Str, offered: Game, asker: Side) {
  expect text.lines()[1].ends_with("{asker.title} wins")
  for i, choice in computer.choices(offered).listed() {
    verb = if choice.slot.side == offered.picker { "Give" } else { "Keep" }
    outlook = choice.forecast
    wins = if asker is :red { outlook.red.wins } else { outlook.blue.wins }
    means = "{estimate(outlook.red)} {estimate(outlook.blue)}"
    odds = "{wins.with_commas()} of {outlook.races.with_commas()}"
    expect single_spaced(text.lines()[2 + i])
      == "{verb} it, in {words.slot(choice.slot)} {means} {odds}"
  }
}

data ShownRow { slot: Slot, wins: Int }

// Reads a row such as "Keep it, in R4  1.825 s  1.821 s  24 of 60", as a player would.
fn shown_row(line: Str) -> ShownRow? {
  [_, "it,", "in", name, .., wins, "of", _] = line.words().list() else return none
  some(:play(:place(slot))) = command.parse(name) else panic("a row names its slot")
  ShownRow { slot, wins: wins.replace(",", "").to_int() else panic("a row counts its wins") }
}

fn has_starred_time(line: Str) -> Bool { shown_row(line) is not none and line.contains("*") }

// What a hint says after its table and any footnote.
fn remarks(text: Str) -> List<Text> {
  lines = text.lines()
  end = lines.find_last_where(line => shown_row(line) is not none or line.starts_with("  * "))
  lines[(end else panic("a hint has a table")) + 1..].map(line => "{line}")
}

// The line that a hint for placing a piece needs, if its table favors the other slot.
fn needed_remark(offered: Game, text: Str) -> Text? {
  rows = text.lines().filter_map(shown_row)
  advised = rows.first_where(row => text.lines()[0].ends_with(" {words.slot(row.slot)}."))
    else panic("the advised slot is in the table")
  favored = try rows.first_where(row => row.wins > advised.wins)
  if offered.turn() >= 5 {
    return "  The advice counts on best play from here, and the table doesn't."
  }

  // The losses really do make up for the wins.
  expect advised.wins - losses_after(offered, advised)
    >= favored.wins - losses_after(offered, favored)
  counts =
    rows.map(row => "{losses_after(offered, row).with_commas()} after {words.slot(row.slot)}")
  "  Losses count too: {offered.mover().title} loses {counts[0]}, and {counts[1]}."
}

fn losses_after(offered: Game, row: ShownRow) -> Int {
  outlook = forecast.forecast(offered.after(:place(row.slot)))
  if offered.mover() is :red { outlook.blue.wins } else { outlook.red.wins }
}

// Checks what follows the table, in the hint for what to offer and then for placing each piece.
// Returns how many needed a line.
fn expect_remarks(start: Game) -> Int {
  expect remarks(hint(start)).is_empty()
  var needed = 0
  for offer in start.moves() {
    offered = start.after(offer)
    text = hint(offered)
    expect text.contains("\n  * when it finishes") == text.lines()[2..].any(has_starred_time)
    if needed_remark(offered, text) is some(line) {
      needed += 1
      expect remarks(text) == [line]
    } else {
      expect remarks(text).is_empty()
    }
  }

  needed
}

test "a hint explains itself exactly when it advises the slot with fewer wins" {
  games = List.filled_by(100, seed => samples.played(seed, 3 + seed % 5, rise: 1 + seed))
  expect games.sum(expect_remarks) > 0
}

test "an early hint explains itself too, to either builder" {
  // Early on, it takes many draws to set the advice against the wins. These rare games have them.
  (seed, turns, rise) = each((24, 1, 76), (75, 2, 85), (297, 3, 43), (405, 3, 55), (483, 3, 97))
  expect expect_remarks(samples.played(seed, turns, rise)) > 0
}

test estimate {
  Prospects { wins: 0, mean_time: 1_500_000, may_stall: false } => "1.500 s"
  Prospects { wins: 0, mean_time: 1_500_000, may_stall: true }  => "*1.500 s"
  Prospects { wins: 0, mean_time: none, may_stall: true }       => "stalls"
}
