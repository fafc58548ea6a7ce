import ./track { Ramp }

const steep: Ramp = [:slope(120), :slope(30), :slope(10), :flat]
const straight: Ramp = [:slope(40); sections]
const blocked: Ramp = [:hump(10), :hump(35), :flat, :flat]

test "the verdict names the winner, and nobody else" (final: Race) {
  for side in Side.all {
    expect verdict(final).contains(side.title) == (final.winner() == side)
  }
}

test "a steep start falls behind, and then overtakes" {
  expect call_race(Race { red: steep, blue: straight }) == """
    3, 2, 1, go!
      1. Red plunges and Blue swoops down. Blue is 0.055 s ahead.
      2. Red eases down and Blue swoops down. Red is 0.033 s ahead.
      3. Red eases down and Blue swoops down. Red is 0.088 s ahead.
      4. Red coasts and Blue swoops down. Red is 0.116 s ahead.
    Red wins by 0.116 s, in 1.649 s!
    """
}

test "a stalled ball drops out of the commentary" {
  expect call_race(Race { red: blocked, blue: straight }) == """
    3, 2, 1, go!
      1. Red crests a hump and Blue swoops down. Blue is 0.132 s ahead.
      2. Red stalls on a hump and Blue swoops down.
      3. Blue swoops down.
      4. Blue swoops down.
    Blue finishes alone, and wins in 1.765 s!
    """
}

test "both kinds of draw" {
  expect call_race(Race { red: straight, blue: straight })
    .ends_with("They're level.\nIt's a dead heat at 1.765 s!")
  expect call_race(Race { red: blocked, blue: blocked })
    .ends_with("Blue stalls on a hump.\nNeither ball finishes, so it's a draw!")
}

test "a match gives each race's verdict on its own line, and then the wider winner" {
  on_time = Race { red: steep, blue: straight }
  by_stall = Race { red: blocked, blue: straight }
  expect call_match(on_time, by_stall) == """

    === The match ===
    First race:  Red wins by 0.116 s, in 1.649 s.
    Return race: Blue finishes alone, and wins in 1.765 s.
    Blue takes the match!
    """
}

test "Red is called alone once Blue has stalled" {
  expect call_race(Race { red: straight, blue: blocked }).lines()[2..4]
    == ["  2. Red swoops down and Blue stalls on a hump.", "  3. Red swoops down."]
}
