import ./samples

// Races between random builders in which both balls finish, each with its winner.
fn races_won_on_time() -> List<(Race, Side)> {
  List.filled_by(200, seed => samples.played(seed, 8).race()).filter_map(final => {
    if final.lead(:red).finishes != 0 { return none }
    (final, try final.winner())
  })
}

test "the lead is taken for good just after the last split at which the winner wasn't ahead" {
  for (final, winner) in races_won_on_time() {
    own = final.run(winner).splits
    rival = final.run(winner.other()).splits
    taken = lead_taken(final, winner)
    expect own[taken].time >= rival[taken].time
    for split in taken + 1..=sections { expect own[split].time < rival[split].time }
  }
}

// The winner's lead if these two pieces had been in that section.
fn lead_with(final: Race, winner: Side, section: Section, red: Piece, blue: Piece) -> race.Lead {
  var rerun = final
  rerun.red[section] = red
  rerun.blue[section] = blue
  rerun.lead(winner)
}

test "the deciding piece is in the costliest section to swap, and is the costlier to replace" {
  for (final, winner) in races_won_on_time() {
    Slot { side, section } = deciding_slot(final, winner)
    (red, blue) = (final.red[section], final.blue[section])
    expect red != blue
    for other in 0..sections {
      expect lead_with(final, winner, section, blue, red)
        <= lead_with(final, winner, other, final.blue[other], final.red[other])
    }

    without_red = lead_with(final, winner, section, :slope(40), blue)
    without_blue = lead_with(final, winner, section, red, :slope(40))
    expect if side is :red { without_red <= without_blue } else { without_blue <= without_red }
  }
}

test "the loser's bad piece can decide, but a piece that both have can't" {
  final = Race { red: [:flat, :slope(30), :flat, :flat], blue: [:flat, :hump(25), :flat, :flat] }
  expect deciding_slot(final, :red) == Slot { side: :blue, section: 1 }
}
