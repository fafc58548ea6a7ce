// Playing against the computer, at each level.
import server/scenarios
import ../advice
import ../games
import ../main { play, two_people, with_tool }
import ../samples

test "the computer builds for just the sides that it's given, and only it teases" with scenarios {
  with_tool(() => {
    as_blue = play("--box 1 --red computer --blue human", "a quit")
    expect as_blue.contains("You are Blue, and the computer is Red.")
    expect as_blue.count("Blue, wh") == 2 and not as_blue.contains("Red, wh")
    expect as_blue.count("Will you keep it") == 1 and as_blue.contains("?\"\nBlue, where does ")

    together = play(two_people, games.lopsided)
    expect together.contains("share the keyboard") and not together.contains("Will you keep it")
  })
}

test "the computer teases, gives a hint, and beats a player who takes whatever is next"
    with scenarios {
  with_tool(() => {
    output = play("--box 1", "hint " + "b1 b2 b3 b4 r4 r3 r2 r1 a b c d e f g h i j ".repeat(8))
    expect output.contains("You are Red")
    expect output.contains("?\"\nRed, where does ")
    expect output.count("The computer would choose ") == 1
    expect not output.contains("Blue, wh")
    expect output.count("Blue offers") == 4 and output.count("Red offers") == 4
    expect output.contains("\nBlue wins by ")
  })
}

test "the level is announced, and sets the computer's offer" with scenarios {
  (option, level, letter) = each(
    ("", "hard", "F"),
    (" --level hard", "hard", "F"),
    (" --level medium", "medium", "D"),
    (" --level easy", "easy", "H"),
  )
  with_tool(() => {
    output = play("--box 7{option}", "quit")
    expect output.contains("""
      You are Red, and the computer is Blue.
      The computer's level is {level}. Choose easy, medium or hard with --level.
      """)
    expect output.contains("\nBlue offers {letter},")
  })
}

test "two people aren't told a level" with scenarios {
  with_tool(() => {
    expect not play("--box 7 --blue human --level easy", "quit").contains("level")
  })
}

test "the level sets where the computer places a piece, but not the hint" with scenarios {
  (level, slot) = each(("hard", "B1"), ("medium", "B2"), ("easy", "B3"))
  with_tool(() => {
    output = play("--box 7 --first red --level {level}", "hint A")
    expect output.contains("The computer would offer F,")
    expect output.contains(advice.hint(samples.opening(7, :red)))
    expect output.contains("Blue keeps the 120 cm slope, in {slot}.")
  })
}

test "the level sets where the computer places a rise" with scenarios {
  (level, slot) = each(("hard", "R1"), ("medium", "R2"), ("easy", "B4"))
  with_tool(() => {
    output = play("--box 7 --rise 10 --first red --level {level}", "H")
    expect output.contains(" the 10 cm rise, in {slot}.\n")
  })
}

test "an easy computer still names the best pair of slots" with scenarios {
  tease = advice.tease(samples.opening(7).after(:offer(7))) else panic("both ramps have room")
  with_tool(() => {
    expect play("--box 7 --level easy", "quit").contains("Blue offers H, the flat.\n{tease}\n")
  })
}
