// These tests run the real main on a simulated machine.
import server/scenarios { run_command, start_command }

fn with_tool(scene: fn()) { scenarios.run(main, autostart: false, scene) }

// Types each word on a line of its own, and returns the output of a run that ends well.
fn play(arguments: Str, typed: Str) -> Text {
  run = run_command(arguments, input: typed.replace(" ", "\n"))
  expect (run.exit_code, run.stderr) == (0, "")
  expect run.stdout.lines().all(line => line.size < 80)
  run.stdout
}

const two_people = "--box 1 --blue human"

// Red gets the four steepest slopes, and Blue the flats and the two gentlest.
const lopsided_game = "a r1 b r2 c r3 d r4 g b1 h b2 e b3 f"

test "two people play to the end, and read the report" with scenarios {
  with_tool(() => {
    output = play(two_people, "{lopsided_game} y")
    expect output.contains("Blue, which piece do you offer? (A B C D E F G H I J)\nBlue offers A,")
    expect output.contains("Red, where does G go? (B1 B2 B3 B4)\nRed gives Blue the flat, in B1.")
    expect output.contains("Blue keeps the flat, in B2.")
    expect output.contains("\nRed wins by ")
    expect output.contains("The deciding piece was ")
  })
}

test "the report is only for the curious" with scenarios {
  ending = each("", " n", " maybe no", " quit")
  with_tool(() => {
    output = play(two_people, lopsided_game + ending)
    expect output.contains("\nRed wins by ") and not output.contains("Speed in")
  })
}

test "a mistake is explained, and costs no turn" with scenarios {
  with_tool(() => {
    output = play(two_people, "zz r1 a b r1 a b r1 help board quit")
    expect output.contains(screen.not_understood)
    for reason in [game.Refusal.must_offer, :must_place, :piece_used, :slot_taken] {
      expect output.count(screen.refusal(reason)) == 1
    }

    expect output.count(screen.help) == 2
    expect output.count("Turn 2 of 8") == 2 and not output.contains("Turn 3")
    expect output.ends_with("Goodbye.\n")
  })
}

test "a question is shown before its answer is read" with scenarios {
  with_tool(() => {
    process = start_command("--first red")
    expect scenarios.becomes_true(1s, () => process.stdout().contains("Red, which piece"))
    process.close_input()
    expect process.wait_for_exit(1s) == 0
  })
}

test "a box's number deals it again" with scenarios {
  with_tool(() => {
    first = play("--first red", "q")
    number = first.lines()[0].trim_prefix("YOU PICK, I PLACE (box ").trim_suffix(")")
    expect play("--first red --box {number}", "q") == first
  })
}

test "a wrong option exits with 2" with scenarios {
  arguments = each("--box many", "--first green", "extra")
  with_tool(() => { expect run_command(arguments).exit_code == 2 })
}

test "the computer teases, gives a hint, and beats a player who takes whatever is next"
    with scenarios {
  with_tool(() => {
    output = play("--box 1", "hint " + "b1 b2 b3 b4 r4 r3 r2 r1 a b c d e f g h i j ".repeat(8))
    expect output.contains("You are Red")
    expect output.contains("?\"\nRed, where does ")
    expect output.count("The computer would choose ") == 1
    expect not output.contains("Blue, wh")
    expect output.count("Blue offers") == 4 and output.count("Red offers") == 4
    expect output.contains("\nBlue wins by ")
  })
}

test "the return race has the same box, and the other side picks first" with scenarios {
  with_tool(() => {
    mirror_image = "a b1 b b2 c b3 d b4 g r1 h r2 e r3 f"
    output = play(two_people, "{lopsided_game} n y {mirror_image} n")
    expect output.contains("Blue offers A") and output.contains("Red offers A")
    expect output.contains("The match is drawn!\n")
    expect play(two_people, "{lopsided_game} n y {lopsided_game}")
      .contains("Red takes the match!\n")
    expect play(two_people, "{lopsided_game} n n").count("Turn 1 of 8") == 1
  })
}

test "quit ends the program at any question" with scenarios {
  with_tool(() => {
    expect play(two_people, "{lopsided_game} quit y").ends_with("report? (Y/n)\nGoodbye.\n")
    expect play(two_people, "{lopsided_game} n quit").ends_with("box? (Y/n)\nGoodbye.\n")
  })
}
