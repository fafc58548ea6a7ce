// What the computer says of a pair of choices: a tease when it offers, and a hint when it's asked.
import unicode
import ./computer { Choices, Placement }
import ./forecast { Prospects }
import ./game { Game }
import ./race { Side, Slot }
import ./words

// Names the placer's two best slots, but not which is better. Returns none if one ramp is full.
pub fn tease(game: Game) -> Text? {
  Choices { keep: some(keep), give: some(give) } = computer.choices(game) else return none
  "\"Will you keep it, in {words.slot(keep.slot)} perhaps? Or is it mine, in {words.slot(give.slot)}?\""
}

// A picker is shown the choices that the advised offer would leave, and a placer their own.
pub fn hint(game: Game) -> Text {
  asker = game.mover()
  advised = computer.best_move(game)
  choices = computer.choices(if advised is :offer(_) { game.after(advised) } else { game })
  comparison = choices_table(choices, asker)
  match advised {
    :offer(id) => "The computer would offer {words.letter(id)}, which leaves {asker.other().title} with this:\n{comparison}"
    :place(slot) => {
      reason = why_fewer_wins(game, choices, slot).map(line => "  {line}\n") else ""
      "The computer would choose {words.slot(slot)}.\n{comparison}{reason}"
    }
  }
}

// Returns none unless the advised slot has fewer wins than the other choice.
fn why_fewer_wins(game: Game, choices: Choices, advised: Slot) -> Text? {
  Choices { keep: some(keep), give: some(give) } = choices else return none
  asker = game.mover()
  (chosen, other) = if advised.side == asker { (keep, give) } else { (give, keep) }
  if wins(chosen, asker) >= wins(other, asker) { return none }
  if computer.is_endgame(game) {
    return "The advice counts on best play from here, and the table doesn't."
  }

  "Losses count too: {asker.title} loses {losses_phrase(keep, asker)}, and {losses_phrase(give, asker)}."
}

fn wins(choice: Placement, side: Side) -> Int { choice.forecast.prospects(side).wins }

fn losses_phrase(choice: Placement, side: Side) -> Text {
  "{wins(choice, side.other()).with_commas()} after {words.slot(choice.slot)}"
}

fn choices_table(choices: Choices, asker: Side) -> Text {
  var rows: List<List<Text>> = [
    ["  Over all completions", "Red's mean", "Blue's mean", "{asker.title} wins"],
  ]
  if choices.keep is some(keep) { rows.push(choice_row("Keep", keep, asker)) }
  if choices.give is some(give) { rows.push(choice_row("Give", give, asker)) }

  needs_footnote = choices.listed()
    .any(choice => is_starred(choice.forecast.red) or is_starred(choice.forecast.blue))
  footnote = if needs_footnote { "  * when it finishes, since it may stall\n" } else { "" }
  unicode.format_table(rows, [:left, :right, :right, :right]) + footnote
}

fn choice_row(verb: Str, choice: Placement, asker: Side) -> List<Text> {
  outlook = choice.forecast
  [
    "  {verb} it, in {words.slot(choice.slot)}",
    estimate(outlook.red),
    estimate(outlook.blue),
    "{wins(choice, asker).with_commas()} of {outlook.races.with_commas()}",
  ]
}

fn estimate(prospects: Prospects) -> Text {
  time = prospects.mean_time else return "stalls"
  if is_starred(prospects) { "*{words.seconds(time)}" } else { words.seconds(time) }
}

// A mean time gets a star if it leaves out completions in which the ball stalls.
fn is_starred(prospects: Prospects) -> Bool {
  prospects.may_stall and prospects.mean_time is not none
}
