// The report after a race: each ball's splits, what decided it, and the move that lost it.
import unicode
import ./history { History }
import ./physics { Split }
import ./race { Race, Side, Slot }
import ./track { Piece, Ramp, Section, launch_drop, sections }
import ./turning_point { TurningPoint }
import ./words

// The yardstick for telling which of two pieces stands out.
const ordinary_piece: Piece = :slope(40)

pub fn report(final: Race) -> Text {
  [splits_table(final, :red), splits_table(final, :blue), findings(final).join("\n")].join("\n")
}

// The report's last lines.
pub fn ending(history: History, turning: TurningPoint?) -> Text {
  point = turning else {
    others = Side.all.filter(side => side != history.race().winner())
    return others.map(side => "{side.title} never had a sure win.").join("\n")
  }

  game = history.positions[point.at]
  deed = match history.moves[point.at] {
    :offer(id) => "offering {words.letter(id)}"
    :place(slot) => {
      id = game.offered else panic("a piece is offered before it's placed")
      "placing {words.letter(id)} in {words.slot(slot)}"
    }
  }

  """
    {game.mover().title} gave up a sure win in turn {game.turn()}, by {deed}.
    What would have kept it: {point.keepers.map(words.move).join(" ")}
    """
}

fn splits_table(final: Race, side: Side) -> Text {
  run = final.run(side)
  var rows: List<List<Text>> = [
    [side.title, "Piece", "Depth", "Speed in", "Speed out", "Took", "Clock"],
    split_row("Launch", :slope(launch_drop), physics.start, run.splits[0]),
  ]
  for section, piece in final.ramp(side) {
    name = words.slot(Slot { side, section })
    entry = run.splits[section]
    exit = run.splits.get(section + 1) else {
      rows.push([name, words.label(piece), "-", speed(entry), "stalled"])
      break
    }

    rows.push(split_row(name, piece, entry, exit))
  }

  unicode.format_table(rows, [:left, :left, :right, :right, :right, :right, :right])
}

fn split_row(name: Str, piece: Piece, entry: Split, exit: Split) -> List<Text> {
  took = words.seconds(exit.time - entry.time)
  [
    name,
    words.label(piece),
    "{exit.depth} cm",
    speed(entry),
    speed(exit),
    took,
    words.seconds(exit.time),
  ]
}

fn speed(split: Split) -> Text { "{words.millionths(split.speed(), 2)} m/s" }

fn findings(final: Race) -> List<Text> {
  winner = final.winner() else return ["In a draw, there's no deciding piece."]
  loser = winner.other()
  if final.run(loser).outcome is :stalled(section) {
    return stall_findings(final, Slot { side: loser, section })
  }

  var lines: List<Text> = [
    "{winner.title} took the lead for good in section {lead_taken(final, winner) + 1}.",
  ]
  extra = final.run(winner).splits[sections].distance - final.run(loser).splits[sections].distance
  if extra >= physics.micrometers_per_cm {
    lines.push(
      "{winner.title}'s track was {words.millionths(extra, 2)} m longer, but speed made up for it."
    )
  }

  slot = deciding_slot(final, winner)
  opposite = Slot { ..slot, side: slot.side.other() }
  lines.push("The deciding piece was {piece_in(final, slot)}.")
  lines.push(
    "Swap it with {piece_in(final, opposite)}, and {result_of(swapped(final, slot.section), winner)}."
  )
  lines
}

fn stall_findings(final: Race, stall: Slot) -> List<Text> {
  proved require final.run(stall.side).outcome == :stalled(stall.section)

  ramp = final.ramp(stall.side)
  depth = final.run(stall.side).splits[stall.section].depth
  blamed = Slot { ..stall, section: blamed_section(ramp, stall.section) }
  reason = if blamed != stall {
    "It left the ball {depth} cm below the start, too slow for {piece_in(final, stall)}."
  } else if ramp[..stall.section].find_where(piece => piece is :rise(_)) is some(section) {
    // A box has only one rise, so this stall was on a hump.
    "The ball would have stalled there even without {piece_in(final, Slot { ..stall, section })}."
  } else {
    "The ball had dropped only {depth} cm, so it climbed that far and rolled back."
  }

  ["The deciding piece was {piece_in(final, blamed)}.", reason]
}

// Whether one section is a rise and a later one a hump, which the ball would get over with a flat
// in the rise's place.
spec fn is_rise_at_fault(ramp: Ramp, rise: Section, hump: Section) -> Bool {
  rise < hump
    and ramp[rise] is :rise(_)
    and ramp[hump] is :hump(_)
    and physics.gets_through(physics.with_flat(ramp, rise), hump)
}

// Finds the deciding piece on a ramp whose ball stalled.
fn blamed_section(ramp: Ramp, stall: Section) -> Section {
  proved require physics.roll(ramp).outcome == :stalled(stall)

  // A hump is never blamed for a stall that a flat in the rise's place would have prevented.
  claim every rise: Section {
    if is_rise_at_fault(ramp, rise, stall) { result != stall }
  }

  // Only such a rise takes the blame from the piece that the ball stalled on.
  claim result == stall or is_rise_at_fault(ramp, result, stall)

  :hump(crest) = ramp[stall] else return stall
  depth = physics.roll(ramp).splits[stall].depth
  prove every rise in 0..stall {
    is_rise_at_fault(ramp, rise, stall) == (ramp[rise] is :rise(height) and crest < depth + height)
  } by {
    physics.a_flat_saves_the_climb(ramp, rise, stall)
  }

  ramp[..stall].find_where(piece => piece is :rise(height) and crest < depth + height) else stall
}

fn piece_in(final: Race, slot: Slot) -> Text {
  "the {words.piece(final.ramp(slot.side)[slot.section])} in {words.slot(slot)}"
}

fn lead_taken(final: Race, winner: Side) -> Section {
  var section: Section = sections - 1
  while section > 0 and final.standing_after(section - 1) is :ahead(side, _) and side == winner {
    section -= 1
  }

  section
}

// Finds the section where swapping the two pieces would cost the winner most. Of those two, the
// deciding one is the one that it would cost more to replace with an ordinary piece.
fn deciding_slot(final: Race, winner: Side) -> Slot {
  var slots = List<Slot>()
  for section in 0..sections {
    if final.red[section] == final.blue[section] { continue }
    for side in Side.all { slots.push(Slot { side, section }) }
  }

  deciding = slots.min_by(slot => {
    after_swap = swapped(final, slot.section).lead(winner)
    (after_swap, replaced(final, slot, ordinary_piece).lead(winner))
  })

  deciding else panic("ramps that are alike have no winner")
}

fn swapped(take final: Race, section: Section) -> Race {
  swap(edit final.red[section], edit final.blue[section])
  final
}

fn replaced(take final: Race, slot: Slot, piece: Piece) -> Race {
  edit ramp = if slot.side is :red { final.red } else { final.blue }
  ramp[slot.section] = piece
  final
}

fn result_of(rerun: Race, real_winner: Side) -> Text {
  winner = rerun.winner() else return "it's a draw"
  lead = rerun.lead(winner)
  if lead.finishes > 0 { return "{winner.other().title} stalls" }
  "{winner.title} {if winner == real_winner { "still wins" } else { "wins" }} by {words.gap(lead.time)}"
}
