// The report after a race: its deciding piece, and its turning point.
import server/scenarios
import ../games
import ../main { play, return_question, two_people, with_tool }
import ../samples { single_spaced }

// A slot's row in the report, with single spaces.
pub fn report_row(output: Str, slot: Str) -> Text {
  lines = output.lines()
  row = lines.first_where(line => line.starts_with(slot)) else panic("the slot has a row")
  single_spaced(row)
}

test "the report is only for the curious" with scenarios {
  ending = each("", " n", " maybe no", " quit")
  with_tool(() => {
    output = play(two_people, games.lopsided + ending)
    expect output.contains("\nRed wins by ") and not output.contains("Speed in")
  })
}

test "a rise is offered, raced and reported, and is in the return race's box" with scenarios {
  with_tool(() => {
    output = play("--box 7 --rise 10 --blue human", "{games.rise_first} y n y")
    expect output.contains("\nBlue offers H, the 10 cm rise.\n")
    expect output.contains("\nRed keeps the 10 cm rise, in R1.\n")
    expect output.contains("go!\n  1. Red heads uphill and Blue coasts. Blue is 0.052 s ahead.\n")
    expect output.contains("\nBlue wins by 0.100 s, in 1.953 s!\n")
    expect report_row(output, "R1") == "R1 rise 10 20 cm 2.05 m/s 1.67 m/s 0.540 s 1.109 s"
    expect output.contains("""
      The deciding piece was the 10 cm rise in R1.
      Swap it with the flat in B1, and Red wins by 0.111 s.
      Red gave up a sure win in turn 4, by offering B.
      What would have kept it: D E F I J\n
      """)
    (_, some(return_race)) = output.cut_text(return_question) else panic("it's offered")
    expect return_race.contains("H rise 10")
  })
}

test "a rise that left the ball too slow for a hump is the deciding piece" with scenarios {
  with_tool(() => {
    output = play("--box 7 --rise 20 --blue human", "H R1 I R2 A R3 B R4 C B1 D B2 E B3 F y")
    expect output.contains("Red stalls on a hump")
    expect output.contains("""
      The deciding piece was the 20 cm rise in R1.
      It left the ball 10 cm below the start, too slow for the 10 cm hump in R2.\n
      """)
  })
}

test "a rise after a deep drop decides too, whether the hump is next or later" with scenarios {
  (moves, slot) = each(("J R3 G R4", "R3"), ("G R3 J R4", "R4"))
  with_tool(() => {
    output = play("--box 7 --rise 100 --blue human", "C R1 H R2 {moves} A B1 B B2 D B3 E y")
    expect output.contains("""
      The deciding piece was the 100 cm rise in R2.
      It left the ball 10 cm below the start, too slow for the 15 cm hump in {slot}.\n
      """)
  })
}

test "a hump that's too high even without the rise is still the deciding piece" with scenarios {
  with_tool(() => {
    output = play("--box 4 --rise 10 --blue human", "H R1 J R2 A R3 B R4 C B1 D B2 E B3 F y")
    expect output.contains("""
      The deciding piece was the 35 cm hump in R2.
      The ball would have stalled there even without the 10 cm rise in R1.\n
      """)
  })
}

test "a rise that comes after the stall isn't mentioned" with scenarios {
  with_tool(() => {
    output = play("--box 4 --rise 10 --blue human", "J R1 H R2 A R3 B R4 C B1 D B2 E B3 F y")
    expect output.contains("""
      The deciding piece was the 35 cm hump in R1.
      The ball had dropped only 30 cm, so it climbed that far and rolled back.\n
      """)

    // The ramp has a rise, so the hump's crest is drawn at its true height.
    (_, some(race)) = output.cut_text("=== The race ===") else panic("there's a race")
    expect race.contains("\no      __  ") and not race.contains("^")
  })
}

test "when both balls stall, there's no deciding piece, but there's a turning point"
    with scenarios {
  with_tool(() => {
    output = play("--box 4 --rise 30 --blue human", "H R1 J B1 A R2 B B2 C R3 D B3 E R4 F y")
    expect output.contains("""
      3, 2, 1, go!
        1. Red stalls on a rise and Blue stalls on a hump.
      Neither ball finishes, so it's a draw!\n
      """)
    expect output.contains("""
      In a draw, there's no deciding piece.
      Blue gave up a sure win in turn 2, by placing J in B1.
      What would have kept it: R2 R3 R4 B2 B3 B4

      Try again from turn 2? (Y/n)\n
      """)
  })
}

test "the report ends with the offer that gave up a sure win" with scenarios {
  with_tool(() => {
    output = play("--box 7", "{games.loss_to_computer} y")
    expect output.contains("\nBlue wins by 0.114 s,")
    expect output.contains("""
      Red wins by 0.232 s.
      Red gave up a sure win in turn 6, by offering H.
      What would have kept it: A B C\n\n
      """)
  })
}

test "the report ends with the placing that gave up a sure win, even in turn 1" with scenarios {
  with_tool(() => {
    output = play("--box 7 --blue human --level easy", "{games.slip_in_turn_1} y")
    expect output.contains("\nBlue wins by 0.899 s,")
    expect output.contains("""
      Red gave up a sure win in turn 1, by placing C in B1.
      What would have kept it: R1 R2 R3 R4 B2 B3 B4\n\n
      """)
  })
}

test "a loser who never had a sure win is told so, and the match goes on" with scenarios {
  with_tool(() => {
    output = play("--box 7 --first red", "E B2 D B4 H R4 J y")
    expect output.contains("\nBlue wins by 0.555 s,")
    expect output.contains(" s.\nRed never had a sure win.\n\nBlue had the last pick. Swap jobs")
  })
}
