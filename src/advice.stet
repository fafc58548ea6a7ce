// What the computer says of a pair of choices: a tease when it offers, and a hint when it's asked.
import unicode
import ./computer { Placement }
import ./forecast { Prospects }
import ./game { Game }
import ./race { Side, Slot }
import ./words

// Names the placer's two best slots, but not which is better. Returns none if one ramp is full.
pub fn tease(game: Game) -> Text? {
  [keep, give] = computer.choices(game) else return none
  "\"Will you keep it, in {words.slot(keep.slot)} perhaps? Or is it mine, in {words.slot(give.slot)}?\""
}

pub fn hint(game: Game) -> Text {
  match computer.best_move(game) {
    :offer(id) => {
      offered = game.after(:offer(id))
      pair = choices_table(computer.choices(offered), offered.mover(), game.mover())
      "The computer would offer {words.letter(id)}, which leaves {game.mover().other().title} with this:\n{pair}"
    }
    :place(slot) => {
      choices = computer.choices(game)
      pair = choices_table(choices, game.mover(), game.mover())
      var text = "The computer would choose {words.slot(slot)}.\n{pair}"
      if why_fewer_wins(game, choices, slot) is some(reason) { text += "  {reason}\n" }
      text
    }
  }
}

// Returns none unless the advised slot has fewer wins than the other choice.
fn why_fewer_wins(game: Game, choices: [Placement], advised: Slot) -> Text? {
  [keep, give] = choices else return none
  asker = game.mover()
  (chosen, other) = if advised.side == asker { (keep, give) } else { (give, keep) }
  if wins(chosen, asker) >= wins(other, asker) { return none }
  if computer.is_endgame(game) {
    return "The advice counts on best play from here, and the table doesn't."
  }

  losses = choices.map(choice => {
    "{wins(choice, asker.other()).with_commas()} after {words.slot(choice.slot)}"
  })

  "Losses count too: {asker.title} loses {losses.join(", and ")}."
}

fn wins(choice: Placement, side: Side) -> Int { choice.forecast.prospects(side).wins }

fn choices_table(choices: [Placement], placer: Side, asker: Side) -> Text {
  var rows: List<List<Text>> = [
    ["  Over all completions", "Red's mean", "Blue's mean", "{asker.title} wins"],
  ]
  rows += choices.map(choice => choice_row(choice, placer, asker))
  var text = unicode.format_table(rows, [:left, :right, :right, :right])
  if text.contains("*") { text += "  * when it finishes, since it may stall\n" }

  text
}

fn choice_row(choice: Placement, placer: Side, asker: Side) -> List<Text> {
  verb = if choice.slot.side == placer { "Keep" } else { "Give" }
  outlook = choice.forecast
  [
    "  {verb} it, in {words.slot(choice.slot)}",
    estimate(outlook.red),
    estimate(outlook.blue),
    "{wins(choice, asker).with_commas()} of {outlook.races.with_commas()}",
  ]
}

fn estimate(prospects: Prospects) -> Text {
  time = prospects.mean_time else return "stalls"
  if prospects.may_stall { "*{words.seconds(time)}" } else { words.seconds(time) }
}
