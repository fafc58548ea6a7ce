import ./samples { blocked, steep, straight }

test "the verdict names the winner, and nobody else" (final: Race) {
  for side in Side.all {
    expect verdict(final).contains(side.title) == (final.winner() == side)
  }
}

test "a steep start falls behind, and then overtakes" {
  expect call_race(Race { red: steep, blue: straight }) == """
    3, 2, 1, go!
      1. Red plunges and Blue swoops down. Blue is 0.055 s ahead.
      2. Red eases down and Blue swoops down. Red is 0.033 s ahead.
      3. Red eases down and Blue swoops down. Red is 0.088 s ahead.
      4. Red coasts and Blue swoops down. Red is 0.116 s ahead.
    Red wins by 0.116 s, in 1.649 s!
    """
}

test "a stalled ball drops out of the commentary" {
  expect call_race(Race { red: blocked, blue: straight }) == """
    3, 2, 1, go!
      1. Red crests a hump and Blue swoops down. Blue is 0.132 s ahead.
      2. Red stalls on a hump and Blue swoops down.
      3. Blue swoops down.
      4. Blue swoops down.
    Blue finishes alone, and wins in 1.765 s!
    """
}

test "a ball heads uphill on a rise, and a stall names the kind of piece that it's on" {
  final = Race { red: [:rise(20), :hump(10), :flat, :flat], blue: [:flat, :flat, :rise(30), :flat] }

  expect call_race(final) == """
    3, 2, 1, go!
      1. Red heads uphill and Blue coasts. Blue is 0.143 s ahead.
      2. Red stalls on a hump and Blue coasts.
      3. Blue stalls on a rise.
    Neither ball finishes, so it's a draw!
    """
}

test "both kinds of draw" {
  expect call_race(Race { red: straight, blue: straight })
    .ends_with("They're level.\nIt's a dead heat at 1.765 s!")
  expect call_race(Race { red: blocked, blue: blocked })
    .ends_with("Blue stalls on a hump.\nNeither ball finishes, so it's a draw!")
}

test "a match gives each race's verdict on its own line, and then the wider winner" {
  on_time = Race { red: steep, blue: straight }
  by_stall = Race { red: blocked, blue: straight }
  expect call_match(on_time, by_stall) == """

    === The match ===
    First race:  Red wins by 0.116 s, in 1.649 s.
    Return race: Blue finishes alone, and wins in 1.765 s.
    Blue takes the match!
    """
}

test "Red is called alone once Blue has stalled" {
  expect call_race(Race { red: straight, blue: blocked }).lines()[2..4]
    == ["  2. Red swoops down and Blue stalls on a hump.", "  3. Red swoops down."]
}

// Red's margin in seconds, as a player would read it from a verdict. A stall counts as a minute.
fn shown_margin(line: Str) -> F64 {
  size = match line.cut_text(" wins by ").1 {
    some(rest) => rest.cut(' ').0.to_float() else panic("a margin is a number")
    none => if line.contains("finishes alone") { 60.0 } else { 0.0 }
  }

  if line.contains("Blue") { -size } else { size }
}

fn expect_margins_explain_match(first: Race, second: Race) {
  [_, _, one, other, ending] = call_match(first, second).lines() else panic("a match has 5 lines")
  total = shown_margin(one) + shown_margin(other)
  expect (ending == "Red takes the match!") == (total > 0.0)
  expect (ending == "Blue takes the match!") == (total < 0.0)
}

test "the margins that are shown say who takes the match" (first: Race, second: Race) {
  expect_margins_explain_match(first, second)
}

test "the margins that are shown say who takes the match, however close it is" {
  races = List
    .filled_by(2000, seed => samples.played(seed, 8).race())
    .sorted_by(final => final.lead(:red).time.abs())
  for i, first in races {
    for near in races[i..].first_items(4) {
      expect_margins_explain_match(first, near)
      expect_margins_explain_match(first, Race { red: near.blue, blue: near.red })
    }
  }
}
