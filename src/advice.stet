// What the computer says of a pair of choices: a tease when it offers, and a hint when it's asked.
import unicode
import ./computer { Placement }
import ./forecast { Prospects }
import ./game { Game }
import ./race { Side }
import ./words

// Names the placer's two best slots, but not which is better. Returns none if one ramp is full.
pub fn tease(game: Game) -> Text? {
  [keep, give] = computer.choices(game) else return none
  "\"Will you keep it, in {words.slot(keep.slot)} perhaps? Or is it mine, in {words.slot(give.slot)}?\""
}

pub fn hint(game: Game) -> Text {
  match computer.best_move(game) {
    :offer(id) => {
      pair = choices_table(game.after(:offer(id)), game.mover())
      "The computer would offer {words.letter(id)}, which leaves {game.mover().other().title} with this:\n{pair}"
    }
    :place(slot) =>
      "The computer would choose {words.slot(slot)}.\n{choices_table(game, game.mover())}"
  }
}

fn choices_table(game: Game, asker: Side) -> Text {
  choices = computer.choices(game)
  var rows: List<List<Text>> = [
    ["  Over all completions", "Red's mean", "Blue's mean", "{asker.title} wins"],
  ]
  rows += choices.map(choice => choice_row(choice, game.mover(), asker))
  var text = unicode.format_table(rows, [:left, :right, :right, :right])
  if text.contains("*") { text += "  * when it finishes, since it may stall\n" }

  text
}

fn choice_row(choice: Placement, placer: Side, asker: Side) -> List<Text> {
  verb = if choice.slot.side == placer { "Keep" } else { "Give" }
  outlook = choice.forecast
  [
    "  {verb} it, in {words.slot(choice.slot)}",
    estimate(outlook.red),
    estimate(outlook.blue),
    "{outlook.prospects(asker).wins.with_commas()} of {outlook.races.with_commas()}",
  ]
}

fn estimate(prospects: Prospects) -> Text {
  time = prospects.mean_time else return "stalls"
  if prospects.may_stall { "*{words.seconds(time)}" } else { words.seconds(time) }
}
