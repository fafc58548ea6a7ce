// Trying a game again from its turning point.
import server/scenarios
import ../games
import ../main { play, return_question, two_people, with_tool }
import ../samples
import ../screen
import ./reports { report_row }

const practice = "This is practice, and doesn't count in the match."

fn first_question(output: Str) -> Text {
  output.lines().first_where(line => line.contains("?")) else panic("something is asked")
}

test "practice starts just before the turning point, and the hints then win it" with scenarios {
  turn_6 = samples.typed(samples.opening(7), "F B1 E B2 G B3 D B4 I R4").game()
  with_tool(() => {
    output = play("--box 7", "{games.loss_to_computer} y y A hint R2 hint B")
    (_, some(retry)) =
      output.cut_text("kept it: A B C\n\nTry again from turn 6? (Y/n)\n") else panic("it's offered")
    expect retry.starts_with(
      "{practice}\n{screen.board(turn_6)}\nRed, which piece do you offer? (A B C H J)\n"
    )
    expect retry.contains("Blue gives Red the 120 cm slope, in R3.")
    expect retry.contains("would choose R2.") and retry.contains("would offer B,")
    expect retry.contains("\nRed wins by 0.163 s,")
  })
}

test "a no to the report or to the retry leads on to the return race" with scenarios {
  (answers, question) =
    each(("n", "Show the race report?"), ("y maybe n", "Try again from turn 6?"))
  with_tool(() => {
    output = play("--box 7", "{games.loss_to_computer} {answers}")
    expect output.ends_with("{question} (Y/n)\n\n{return_question}\nGoodbye.\n")
    expect not output.contains(practice)
  })
}

test "nobody is asked to retry the computer's mistake" with scenarios {
  with_tool(() => {
    typed = "r1 r2 r3 r4 b1 b2 b3 b4 a b c d e f g h i j ".repeat(8) + "y"
    output = play("--box 1 --level easy", typed)
    expect output.contains("\nBlue gave up a sure win in turn 6, by placing E in B2.\n")
    expect not output.contains("Try again") and output.ends_with("{return_question}\nGoodbye.\n")
  })
}

test "practice can be retried, and changes nothing in the match" with scenarios {
  // The first retry goes on as `slip_in_turn_6` does, and the second is won.
  retries = "y y B2 D B1 E B3 F y y {games.win_from_turn_6} n"
  with_tool(() => {
    output = play(two_people, "{games.slip_in_turn_5} {retries} y {games.close_return}")
    [game, retry, rest] = output.split_text(practice).list() else panic("there are two retries")
    expect game.ends_with("""
      Red gave up a sure win in turn 5, by placing A in B1.
      What would have kept it: B2 B3 B4

      Try again from turn 5? (Y/n)\n
      """)
    expect first_question(retry) == "Red, where does A go? (B1 B2 B3 B4)"
    expect retry.contains("\nBlue wins by 0.073 s,")
    expect retry.ends_with("""
      Red gave up a sure win in turn 6, by offering D.
      What would have kept it: F H I

      Try again from turn 6? (Y/n)\n
      """)
    expect first_question(rest) == "Red, which piece do you offer? (D E F H I)"
    expect rest.contains("\nRed wins by 0.194 s,")
    expect rest.contains("Show the race report? (Y/n)\n\n{return_question}\n")
    expect rest.contains("""
      First race:  Blue wins by 0.099469 s, in 1.659 s.
      Return race: Red wins by 0.098875 s, in 1.798 s.
      Blue takes the match!
      """)
  })
}

test "the turning point of a practice can be a move that was carried over" with scenarios {
  with_tool(() => {
    output = play("--box 11 --blue human", "{games.dead_heat} y y A B4 J y y")
    [game, retry, rest] = output.split_text(practice).list() else panic("there are two retries")
    expect game.contains("\nIt's a dead heat")
    expect game.contains(
      "\nBlue gave up a sure win in turn 7, by offering I.\nWhat would have kept it: A G\n"
    )
    expect retry.contains("\nBlue wins by 0.028 s,")
    expect retry.ends_with("""
      Red gave up a sure win in turn 6, by offering E.
      What would have kept it: I

      Try again from turn 6? (Y/n)\n
      """)
    expect first_question(rest) == "Red, which piece do you offer? (A E G I J)"
  })
}

test "after the return race's practice, the program ends with the match as it was" with scenarios {
  typed = "{games.lopsided} n y {games.slip_in_turn_6} y\n\n{games.win_from_turn_6} n y"
  with_tool(() => {
    output = play("{two_people} --first red", typed)
    (before, some(retry)) = output.cut_text(practice) else panic("an empty answer is a yes")
    expect before.count("=== The match ===") == 1 and not retry.contains("match")
    expect retry.contains("\nRed wins by 0.194 s,")
    expect retry.ends_with("!\n\nShow the race report? (Y/n)\n")
  })
}

test "placing a rise can be the turning point, and practice has the same rise" with scenarios {
  with_tool(() => {
    output = play("--box 7 --rise 60 --blue human", "A R1 B B1 H R2 G B2 F R3 I B3 J R4 E y y B2")
    (game, some(retry)) = output.cut_text(practice) else panic("there's a retry")
    expect game.contains("\nBlue wins by 0.145 s, in 1.731 s!\n")
    expect report_row(game, "R2") == "R2 rise 60 90 cm 4.58 m/s 3.55 m/s 0.287 s 1.327 s"
    expect game.contains("""
      Red gave up a sure win in turn 3, by placing H in R2.
      What would have kept it: B2 B3 B4\n
      """)
    expect retry.contains("\nRed gives Blue the 60 cm rise, in B2.\n")
  })
}
