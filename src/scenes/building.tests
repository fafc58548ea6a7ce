// People building the ramps, and answering questions.
import server/scenarios { start_command }
import ../game
import ../games
import ../main { play, return_question, two_people, with_tool }
import ../screen

test "two people play to the end, and read the report" with scenarios {
  with_tool(() => {
    output = play(two_people, "{games.lopsided} y")
    expect output.contains("Blue, which piece do you offer? (A B C D E F G H I J)\nBlue offers A,")
    expect output.contains("Red, where does G go? (B1 B2 B3 B4)\nRed gives Blue the flat, in B1.")
    expect output.contains("Blue keeps the flat, in B2.")
    expect output.contains("\nRed wins by ")
    expect output.contains("The deciding piece was ")
  })
}

test "a game goes the same way in lower case" with scenarios {
  typed = "{games.slip_in_turn_5} Y N Y {games.close_return} QUIT"
  with_tool(() => {
    expect play(two_people, typed.lower_ascii()) == play(two_people, typed)
  })
}

test "a mistake is explained, and costs no turn" with scenarios {
  with_tool(() => {
    output = play(two_people, "zz r1 a b r1 a b r1 help board quit")
    expect output.contains(screen.not_understood)
    for reason in [game.Refusal.must_offer, :must_place, :piece_used, :slot_taken] {
      expect output.count(screen.refusal(reason)) == 1
    }

    expect output.count(screen.help) == 2
    expect output.count("Turn 2 of 8") == 2 and not output.contains("Turn 3")
    expect output.ends_with("Goodbye.\n")
  })
}

test "a crest that reaches the start and a low rise can share a picture" with scenarios {
  with_tool(() => {
    expect play("--box 4 --rise 5 --blue human", "J R1 H B1").contains("""
      === Turn 3 of 8 ===
      o  Red                                  o  Blue
      '--__-'^^'-_........................    '--________/........................
          |R1
      """)
  })
}

test "a question is shown before its answer is read" with scenarios {
  with_tool(() => {
    process = start_command("--first red")
    expect scenarios.becomes_true(1s, () => process.stdout().contains("Red, which piece"))
    process.close_input()
    expect process.wait_for_exit(1s) == 0
  })
}

test "an unclear answer is asked for again" with scenarios {
  with_tool(() => {
    output = play(two_people, "{games.lopsided} maybe y")
    expect output.count("Show the race report?") == 2 and output.contains("Speed in")
  })
}

test "a command doesn't answer a yes-or-no question" with scenarios {
  with_tool(() => {
    output = play("--box 7 --blue human", "{games.in_order} help board hint n")
    questions = "\nShow the race report? (Y/n)\n".repeat(4)
    expect output.ends_with("!\n{questions}\n{return_question}\nGoodbye.\n")
  })
}

test "quit ends the program at any question" with scenarios {
  with_tool(() => {
    expect play(two_people, "{games.lopsided} quit y").ends_with("report? (Y/n)\nGoodbye.\n")
    expect play(two_people, "{games.lopsided} n quit").ends_with("box? (Y/n)\nGoodbye.\n")

    lost = "{games.slip_in_turn_5} y"
    expect play(two_people, "{lost} quit y").ends_with("turn 5? (Y/n)\nGoodbye.\n")
    expect play(two_people, "{lost} y quit y").ends_with("(B1 B2 B3 B4)\nGoodbye.\n")
  })
}
