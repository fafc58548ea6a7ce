// The report after a race: each ball's splits, what decided it, and the move that lost it.
import unicode
import ./analysis { Stall }
import ./history { History }
import ./physics { Split }
import ./race { Race, Side, Slot }
import ./track { Piece, launch_drop }
import ./turning_point { TurningPoint }
import ./words

pub fn report(final: Race) -> Text {
  [splits_table(final, :red), splits_table(final, :blue), findings(final).join("\n")].join("\n")
}

// The report's last lines.
pub fn ending(history: History, turning: TurningPoint?) -> Text {
  point = turning else {
    others = Side.all.filter(side => side != history.race().winner())
    return others.map(side => "{side.title} never had a sure win.").join("\n")
  }

  game = history.positions[point.at]
  deed = match history.moves[point.at] {
    :offer(id) => "offering {words.letter(id)}"
    :place(slot) => {
      id = game.offered else panic("a piece is offered before it's placed")
      "placing {words.letter(id)} in {words.slot(slot)}"
    }
  }

  """
    {game.mover().title} gave up a sure win in turn {game.turn()}, by {deed}.
    What would have kept it: {point.keepers.map(words.move).join(" ")}
    """
}

fn splits_table(final: Race, side: Side) -> Text {
  run = final.run(side)
  var rows: List<List<Text>> = [
    [side.title, "Piece", "Depth", "Speed in", "Speed out", "Took", "Clock"],
    split_row("Launch", :slope(launch_drop), physics.start, run.splits[0]),
  ]
  for section, piece in final.ramp(side) {
    name = words.slot(Slot { side, section })
    entry = run.splits[section]
    exit = run.splits.get(section + 1) else {
      rows.push([name, words.label(piece), "-", speed(entry), "stalled"])
      break
    }

    rows.push(split_row(name, piece, entry, exit))
  }

  unicode.format_table(rows, [:left, :left, :right, :right, :right, :right, :right])
}

fn split_row(name: Str, piece: Piece, entry: Split, exit: Split) -> List<Text> {
  took = words.seconds(exit.time - entry.time)
  [
    name,
    words.label(piece),
    "{exit.depth} cm",
    speed(entry),
    speed(exit),
    took,
    words.seconds(exit.time),
  ]
}

fn speed(split: Split) -> Text { "{words.millionths(split.speed(), 2)} m/s" }

fn findings(final: Race) -> List<Text> {
  winner = final.winner() else return ["In a draw, there's no deciding piece."]
  match analysis.find_stall(final, winner.other()) {
    some(stall) => stall_findings(final, stall)
    none => time_findings(final, winner)
  }
}

fn time_findings(final: Race, winner: Side) -> List<Text> {
  var lines: List<Text> = [
    "{winner.title} took the lead for good in section {analysis.lead_taken(final, winner) + 1}.",
  ]
  if analysis.extra_length(final, winner) is some(extra) {
    lines.push(
      "{winner.title}'s track was {words.millionths(extra, 2)} m longer, but speed made up for it."
    )
  }

  slot = analysis.deciding_slot(final, winner)
  opposite = Slot { ..slot, side: slot.side.other() }
  rerun = analysis.swapped(final, slot.section)
  lines.push(deciding_piece(final, slot))
  lines.push("Swap it with {piece_in(final, opposite)}, and {result_of(rerun, winner)}.")
  lines
}

fn stall_findings(final: Race, stall: Stall) -> List<Text> {
  reason = match stall.cause {
    :too_high =>
      "The ball had dropped only {stall.depth} cm, so it climbed that far and rolled back."
    :too_high_anyway(rise) =>
      "The ball would have stalled there even without {piece_in(final, rise)}."
    :slowed_by(_) => "It left the ball {stall.depth} cm below the start, too slow for {piece_in(final, stall.slot)}."
  }

  [deciding_piece(final, stall.deciding_slot()), reason]
}

fn deciding_piece(final: Race, slot: Slot) -> Text {
  "The deciding piece was {piece_in(final, slot)}."
}

fn piece_in(final: Race, slot: Slot) -> Text {
  "the {words.piece(final.ramp(slot.side)[slot.section])} in {words.slot(slot)}"
}

fn result_of(rerun: Race, real_winner: Side) -> Text {
  winner = rerun.winner() else return "it's a draw"
  lead = rerun.lead(winner)
  if lead.finishes > 0 { return "{winner.other().title} stalls" }
  "{winner.title} {if winner == real_winner { "still wins" } else { "wins" }} by {words.gap(lead.time)}"
}
