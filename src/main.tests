// These tests run the real main on a simulated machine.
import server/scenarios { run_command, start_command }
import ./commentary
import ./games
import ./history { History }
import ./race { Race }
import ./report
import ./samples { single_spaced }
import ./track { Height, Piece }
import ./turning_point
import ./words
import ./advice

fn with_tool(scene: fn()) { scenarios.run(main, autostart: false, scene) }

// Types each word on a line of its own, and returns the output of a run that ends well.
fn play(arguments: Str, typed: Str) -> Text {
  run = run_command(arguments, input: typed.replace(" ", "\n"))
  expect (run.exit_code, run.stderr) == (0, "")
  expect run.stdout.lines().all(line => line.size < 80)
  run.stdout
}

const two_people = "--box 1 --blue human"

test "two people play to the end, and read the report" with scenarios {
  with_tool(() => {
    output = play(two_people, "{games.lopsided} y")
    expect output.contains("Blue, which piece do you offer? (A B C D E F G H I J)\nBlue offers A,")
    expect output.contains("Red, where does G go? (B1 B2 B3 B4)\nRed gives Blue the flat, in B1.")
    expect output.contains("Blue keeps the flat, in B2.")
    expect output.contains("\nRed wins by ")
    expect output.contains("The deciding piece was ")
  })
}

test "a game goes the same way in lower case" with scenarios {
  typed = "{games.slip_in_turn_5} Y N Y {games.close_return} QUIT"
  with_tool(() => {
    expect play(two_people, typed.lower_ascii()) == play(two_people, typed)
  })
}

test "the report is only for the curious" with scenarios {
  ending = each("", " n", " maybe no", " quit")
  with_tool(() => {
    output = play(two_people, games.lopsided + ending)
    expect output.contains("\nRed wins by ") and not output.contains("Speed in")
  })
}

test "a mistake is explained, and costs no turn" with scenarios {
  with_tool(() => {
    output = play(two_people, "zz r1 a b r1 a b r1 help board quit")
    expect output.contains(screen.not_understood)
    for reason in [game.Refusal.must_offer, :must_place, :piece_used, :slot_taken] {
      expect output.count(screen.refusal(reason)) == 1
    }

    expect output.count(screen.help) == 2
    expect output.count("Turn 2 of 8") == 2 and not output.contains("Turn 3")
    expect output.ends_with("Goodbye.\n")
  })
}

test "a question is shown before its answer is read" with scenarios {
  with_tool(() => {
    process = start_command("--first red")
    expect scenarios.becomes_true(1s, () => process.stdout().contains("Red, which piece"))
    process.close_input()
    expect process.wait_for_exit(1s) == 0
  })
}

test "a box's number deals it again" with scenarios {
  with_tool(() => {
    first = play("--first red", "q")
    number = first.lines()[0].trim_prefix("YOU PICK, I PLACE (box ").trim_suffix(")")
    expect play("--first red --box {number}", "q") == first
  })
}

test "a wrong option exits with 2" with scenarios {
  arguments = each("--box many", "--first green", "--level expert", "extra")
  with_tool(() => { expect run_command(arguments).exit_code == 2 })
}

test "the computer teases, gives a hint, and beats a player who takes whatever is next"
    with scenarios {
  with_tool(() => {
    output = play("--box 1", "hint " + "b1 b2 b3 b4 r4 r3 r2 r1 a b c d e f g h i j ".repeat(8))
    expect output.contains("You are Red")
    expect output.contains("?\"\nRed, where does ")
    expect output.count("The computer would choose ") == 1
    expect not output.contains("Blue, wh")
    expect output.count("Blue offers") == 4 and output.count("Red offers") == 4
    expect output.contains("\nBlue wins by ")
  })
}

test "the return race has the same box, and the other side picks first" with scenarios {
  with_tool(() => {
    mirror_image = "A B1 B B2 C B3 D B4 G R1 H R2 E R3 F"
    output = play(two_people, "{games.lopsided} n y {mirror_image} n")
    expect output.contains("Blue offers A") and output.contains("Red offers A")
    expect output.contains("The match is drawn!\n")
    expect play(two_people, "{games.lopsided} n y {games.lopsided}")
      .contains("Red takes the match!\n")
    expect play(two_people, "{games.lopsided} n n").count("Turn 1 of 8") == 1
  })
}

test "a match that's won by less than a millisecond shows the wider win" with scenarios {
  with_tool(() => {
    expect play(two_people, "{games.slip_in_turn_5} n y {games.close_return}").contains("""
      First race:  Blue wins by 0.099469 s, in 1.659 s.
      Return race: Red wins by 0.098875 s, in 1.798 s.
      Blue takes the match!
      """)
  })
}

test "quit ends the program at any question" with scenarios {
  with_tool(() => {
    expect play(two_people, "{games.lopsided} quit y").ends_with("report? (Y/n)\nGoodbye.\n")
    expect play(two_people, "{games.lopsided} n quit").ends_with("box? (Y/n)\nGoodbye.\n")

    lost = "{games.slip_in_turn_5} y"
    expect play(two_people, "{lost} quit y").ends_with("turn 5? (Y/n)\nGoodbye.\n")
    expect play(two_people, "{lost} y quit y").ends_with("(B1 B2 B3 B4)\nGoodbye.\n")
  })
}

test "each race gets its own report and verdict, and an empty answer is a yes" with scenarios {
  first = Race {
    red: [:slope(100), :slope(80), :slope(70), :slope(60)],
    blue: [:flat, :flat, :slope(40), :slope(20)],
  }

  second = Race {
    red: [:slope(60), :slope(40), :flat, :hump(10)],
    blue: [:slope(100), :slope(80), :slope(70), :hump(20)],
  }

  with_tool(() => {
    return_game = "A B1 B B2 C B3 D R1 E R2 G R3 I R4 J"
    first_ending = ending_of(samples.finished(samples.opening(1), games.lopsided))
    second_ending = ending_of(samples.finished(samples.opening(1, :red), return_game))
    output = play(two_people, "{games.lopsided}\n\n\n{return_game}\n\n")
    (before, some(after)) =
      output.cut_text("Red had the last pick.") else panic("a return race is offered")
    expect before.ends_with(
      "{commentary.call_race(first)}\n{shown_report(first)}{first_ending}\n\n"
    )
    expect after.ends_with(
      "{commentary.call_race(second)}\n{commentary.call_match(first, second)}\n{shown_report(second)}{second_ending}\n"
    )
  })
}

fn ending_of(history: History) -> Text { report.ending(history, turning_point.find(history)) }

fn shown_report(final: Race) -> Text { "\nShow the race report? (Y/n)\n\n{report.report(final)}\n" }

// Reads a piece off the screen, as a player would.
fn shown_in_box(output: Str, letter: Str) -> Piece {
  cells = (output.cut_text("with heights in cm:").1 else panic("the box is shown")).words().list()
  at = cells.find(letter) else panic("each letter is in the box")
  height = Height.of(cells[at + 2].to_int() else 0)
  match (cells[at + 1], height) {
    ("slope", some(fall)) => :slope(fall)
    ("hump", some(climb)) => :hump(climb)
    ("rise", some(climb)) => :rise(climb)
    ("flat", none) => :flat
    else => panic("each letter has a shape beside it")
  }
}

test "the balls race on the pieces that the box showed, in the slots that were typed" (
  box: Int,
  seed: Int,
  first: Side,
  rise: RiseHeight?,
) with scenarios {
  var rng = random.new(seed)
  letters = rng.sample("A B C D E F G H I J".words().list(), 8)
  var slots = samples.played(seed, 0).free_slots()
  rng.shuffle(edit slots)
  turns = List.filled_by(7, i => "{letters[i]} {words.slot(slots[i])}")
  var arguments = "--box={box} --blue human --first {first.name}"
  if rise is some(height) { arguments += " --rise {height}" }
  with_tool(() => {
    output = play(arguments, "{turns.join(" ")} {letters[7]} y n")
    var final = Race { red: [:flat; 4], blue: [:flat; 4] }
    for i, slot in slots {
      edit ramp = if slot.side is :red { final.red } else { final.blue }
      ramp[slot.section] = shown_in_box(output, letters[i])
      picker = if i % 2 == 0 { first } else { first.other() }
      expect output.contains("\n{picker.title} offers {letters[i]},")
    }

    expect output.count("where does") == 7
    expect output.contains("{commentary.call_race(final)}\n{shown_report(final)}")
  })
}

test "the computer builds for just the sides that it's given, and only it teases" with scenarios {
  with_tool(() => {
    as_blue = play("--box 1 --red computer --blue human", "a quit")
    expect as_blue.contains("You are Blue, and the computer is Red.")
    expect as_blue.count("Blue, wh") == 2 and not as_blue.contains("Red, wh")
    expect as_blue.count("Will you keep it") == 1 and as_blue.contains("?\"\nBlue, where does ")

    together = play(two_people, games.lopsided)
    expect together.contains("share the keyboard") and not together.contains("Will you keep it")
  })
}

test "an unclear answer is asked for again" with scenarios {
  with_tool(() => {
    output = play(two_people, "{games.lopsided} maybe y")
    expect output.count("Show the race report?") == 2 and output.contains("Speed in")
  })
}

test "the level is announced, and sets the computer's offer" with scenarios {
  (option, level, letter) = each(
    ("", "hard", "F"),
    (" --level hard", "hard", "F"),
    (" --level medium", "medium", "D"),
    (" --level easy", "easy", "H"),
  )
  with_tool(() => {
    output = play("--box 7{option}", "quit")
    expect output.contains("""
      You are Red, and the computer is Blue.
      The computer's level is {level}. Choose easy, medium or hard with --level.
      """)
    expect output.contains("\nBlue offers {letter},")
  })
}

test "the level sets where the computer places a piece, but not the hint" with scenarios {
  (level, slot) = each(("hard", "B1"), ("medium", "B2"), ("easy", "B3"))
  with_tool(() => {
    output = play("--box 7 --first red --level {level}", "hint A")
    expect output.contains("The computer would offer F,")
    expect output.contains(advice.hint(samples.opening(7, :red)))
    expect output.contains("Blue keeps the 120 cm slope, in {slot}.")
  })
}

test "an easy computer still names the best pair of slots" with scenarios {
  tease = advice.tease(samples.opening(7).after(:offer(7))) else panic("both ramps have room")
  with_tool(() => {
    expect play("--box 7 --level easy", "quit").contains("Blue offers H, the flat.\n{tease}\n")
  })
}

test "two people aren't told a level" with scenarios {
  with_tool(() => {
    expect not play("--box 7 --blue human --level easy", "quit").contains("level")
  })
}

test "the report ends with the offer that gave up a sure win" with scenarios {
  with_tool(() => {
    output = play("--box 7", "{games.loss_to_computer} y")
    expect output.contains("\nBlue wins by 0.114 s,")
    expect output.contains("""
      Red wins by 0.232 s.
      Red gave up a sure win in turn 6, by offering H.
      What would have kept it: A B C\n\n
      """)
  })
}

test "the report ends with the placing that gave up a sure win, even in turn 1" with scenarios {
  with_tool(() => {
    output = play("--box 7 --blue human --level easy", "{games.slip_in_turn_1} y")
    expect output.contains("\nBlue wins by 0.899 s,")
    expect output.contains("""
      Red gave up a sure win in turn 1, by placing C in B1.
      What would have kept it: R1 R2 R3 R4 B2 B3 B4\n\n
      """)
  })
}

test "a loser who never had a sure win is told so, and the match goes on" with scenarios {
  with_tool(() => {
    output = play("--box 7 --first red", "E B2 D B4 H R4 J y")
    expect output.contains("\nBlue wins by 0.555 s,")
    expect output.contains(" s.\nRed never had a sure win.\n\nBlue had the last pick. Swap jobs")
  })
}

const practice = "This is practice, and doesn't count in the match."

const return_question =
  "Red had the last pick. Swap jobs for a return race with the same box? (Y/n)"

test "practice starts just before the turning point, and the hints then win it" with scenarios {
  turn_6 = samples.typed(samples.opening(7), "F B1 E B2 G B3 D B4 I R4").game()
  with_tool(() => {
    output = play("--box 7", "{games.loss_to_computer} y y A hint R2 hint B")
    (_, some(retry)) =
      output.cut_text("kept it: A B C\n\nTry again from turn 6? (Y/n)\n") else panic("it's offered")
    expect retry.starts_with(
      "{practice}\n{screen.board(turn_6)}\nRed, which piece do you offer? (A B C H J)\n"
    )
    expect retry.contains("Blue gives Red the 120 cm slope, in R3.")
    expect retry.contains("would choose R2.") and retry.contains("would offer B,")
    expect retry.contains("\nRed wins by 0.163 s,")
  })
}

test "a no to the report or to the retry leads on to the return race" with scenarios {
  (answers, question) =
    each(("n", "Show the race report?"), ("y maybe n", "Try again from turn 6?"))
  with_tool(() => {
    output = play("--box 7", "{games.loss_to_computer} {answers}")
    expect output.ends_with("{question} (Y/n)\n\n{return_question}\nGoodbye.\n")
    expect not output.contains(practice)
  })
}

test "practice can be retried, and changes nothing in the match" with scenarios {
  // The first retry goes on as `slip_in_turn_6` does, and the second is won.
  retries = "y y B2 D B1 E B3 F y y {games.win_from_turn_6} n"
  with_tool(() => {
    output = play(two_people, "{games.slip_in_turn_5} {retries} y {games.close_return}")
    [game, retry, rest] = output.split_text(practice).list() else panic("there are two retries")
    expect game.ends_with("""
      Red gave up a sure win in turn 5, by placing A in B1.
      What would have kept it: B2 B3 B4

      Try again from turn 5? (Y/n)\n
      """)
    expect first_question(retry) == "Red, where does A go? (B1 B2 B3 B4)"
    expect retry.contains("\nBlue wins by 0.073 s,")
    expect retry.ends_with("""
      Red gave up a sure win in turn 6, by offering D.
      What would have kept it: F H I

      Try again from turn 6? (Y/n)\n
      """)
    expect first_question(rest) == "Red, which piece do you offer? (D E F H I)"
    expect rest.contains("\nRed wins by 0.194 s,")
    expect rest.contains("Show the race report? (Y/n)\n\n{return_question}\n")
    expect rest.contains("""
      First race:  Blue wins by 0.099469 s, in 1.659 s.
      Return race: Red wins by 0.098875 s, in 1.798 s.
      Blue takes the match!
      """)
  })
}

fn first_question(output: Str) -> Text {
  output.lines().first_where(line => line.contains("?")) else panic("something is asked")
}

test "the turning point of a practice can be a move that was carried over" with scenarios {
  with_tool(() => {
    output = play("--box 11 --blue human", "{games.dead_heat} y y A B4 J y y")
    [game, retry, rest] = output.split_text(practice).list() else panic("there are two retries")
    expect game.contains("\nIt's a dead heat")
    expect game.contains(
      "\nBlue gave up a sure win in turn 7, by offering I.\nWhat would have kept it: A G\n"
    )
    expect retry.contains("\nBlue wins by 0.028 s,")
    expect retry.ends_with("""
      Red gave up a sure win in turn 6, by offering E.
      What would have kept it: I

      Try again from turn 6? (Y/n)\n
      """)
    expect first_question(rest) == "Red, which piece do you offer? (A E G I J)"
  })
}

test "after the return race's practice, the program ends with the match as it was" with scenarios {
  typed = "{games.lopsided} n y {games.slip_in_turn_6} y\n\n{games.win_from_turn_6} n y"
  with_tool(() => {
    output = play("{two_people} --first red", typed)
    (before, some(retry)) = output.cut_text(practice) else panic("an empty answer is a yes")
    expect before.count("=== The match ===") == 1 and not retry.contains("match")
    expect retry.contains("\nRed wins by 0.194 s,")
    expect retry.ends_with("!\n\nShow the race report? (Y/n)\n")
  })
}

test "nobody is asked to retry the computer's mistake" with scenarios {
  with_tool(() => {
    typed = "r1 r2 r3 r4 b1 b2 b3 b4 a b c d e f g h i j ".repeat(8) + "y"
    output = play("--box 1 --level easy", typed)
    expect output.contains("\nBlue gave up a sure win in turn 6, by placing E in B2.\n")
    expect not output.contains("Try again") and output.ends_with("{return_question}\nGoodbye.\n")
  })
}

test "--rise is named in the first line, and changes only piece H" with scenarios {
  with_tool(() => {
    output = play("--box 7 --rise 10", "quit")
    expect output.starts_with("YOU PICK, I PLACE (box 7, rise 10)\n")
    expect output.contains("""
      In the box, with heights in cm:
        A slope 120    B slope 100    C slope 80    D slope 50    E slope 40
        F slope 20     G flat         H rise 10     I hump 10     J hump 15
      """)
  })
}

test "a random box with a rise can be set up again from the first line" with scenarios {
  with_tool(() => {
    first = play("--first red --rise 1", "q")
    number = first.lines()[0].trim_prefix("YOU PICK, I PLACE (box ").trim_suffix(", rise 1)")
    expect play("--first red --box {number} --rise 1", "q") == first
  })
}

test "a rise that isn't a whole number from 1 to 100 is a wrong option" with scenarios {
  height = each("0", "101", "-5", "2.5", "steep", "")
  with_tool(() => {
    run = run_command("--rise {height}")
    expect (run.exit_code, run.stdout) == (2, "") and run.stderr.contains("--rise")
  })
}

test "--help explains --rise" with scenarios {
  with_tool(() => {
    help = run_command("--help").stdout
    line = help.lines().first_where(text => text.contains("--rise N")) else panic("it's listed")
    expect line.contains("piece H") and line.contains("1 to 100")
  })
}

// A slot's row in the report, with single spaces.
fn report_row(output: Str, slot: Str) -> Text {
  lines = output.lines()
  row = lines.first_where(line => line.starts_with(slot)) else panic("the slot has a row")
  single_spaced(row)
}

test "a rise is offered, raced and reported, and is in the return race's box" with scenarios {
  with_tool(() => {
    output = play("--box 7 --rise 10 --blue human", "{games.rise_first} y n y")
    expect output.contains("\nBlue offers H, the 10 cm rise.\n")
    expect output.contains("\nRed keeps the 10 cm rise, in R1.\n")
    expect output.contains("go!\n  1. Red heads uphill and Blue coasts. Blue is 0.052 s ahead.\n")
    expect output.contains("\nBlue wins by 0.100 s, in 1.953 s!\n")
    expect report_row(output, "R1") == "R1 rise 10 20 cm 2.05 m/s 1.67 m/s 0.540 s 1.109 s"
    expect output.contains("""
      The deciding piece was the 10 cm rise in R1.
      Swap it with the flat in B1, and Red wins by 0.111 s.
      Red gave up a sure win in turn 4, by offering B.
      What would have kept it: D E F I J\n
      """)
    (_, some(return_race)) = output.cut_text(return_question) else panic("it's offered")
    expect return_race.contains("H rise 10")
  })
}

test "placing a rise can be the turning point, and practice has the same rise" with scenarios {
  with_tool(() => {
    output = play("--box 7 --rise 60 --blue human", "A R1 B B1 H R2 G B2 F R3 I B3 J R4 E y y B2")
    (game, some(retry)) = output.cut_text(practice) else panic("there's a retry")
    expect game.contains("\nBlue wins by 0.145 s, in 1.731 s!\n")
    expect report_row(game, "R2") == "R2 rise 60 90 cm 4.58 m/s 3.55 m/s 0.287 s 1.327 s"
    expect game.contains("""
      Red gave up a sure win in turn 3, by placing H in R2.
      What would have kept it: B2 B3 B4\n
      """)
    expect retry.contains("\nRed gives Blue the 60 cm rise, in B2.\n")
  })
}

test "the race's picture goes down to 250 cm, and up again on a rise" with scenarios {
  with_tool(() => {
    output = play("--box 7 --rise 100 --blue human", "A R1 F B1 B R2 G B2 I R3 J B3 H R4 E")
    expect output.contains("\nRed wins by 0.406 s, in 1.753 s!\n")
    expect output.contains("""
      === The race ===
      o  Red                                  o  Blue
      '--_                                    '--_
          '_                                      ''''--------------''''--__
            '_                                                              ''--__
              '_
                '_                       _
                  '-                    -
                    '-_              _-'
                       '_    __    _'
                         ''''  ''''
          |R1     |R2     |R3     |R4             |B1     |B2     |B3     |B4
          |slope  |slope  |hump   |rise           |slope  |flat   |hump   |slope
          |120    |100    |10     |100            |20     |       |15     |40
      """)
  })
}

test "the level sets where the computer places a rise" with scenarios {
  (level, slot) = each(("hard", "R1"), ("medium", "R2"), ("easy", "B4"))
  with_tool(() => {
    output = play("--box 7 --rise 10 --first red --level {level}", "H")
    expect output.contains(" the 10 cm rise, in {slot}.\n")
  })
}

test "a hint weighs keeping a rise against giving it" with scenarios {
  with_tool(() => {
    output = single_spaced(play("--box 7 --rise 10 --blue human", "H hint"))
    expect output.contains("The computer would choose B1.")
    expect output.contains("Keep it, in R4 1.908 s 1.919 s ")
    expect output.contains("Give it, in B1 1.919 s 2.365 s ")
    expect not output.contains("Losses count") and not output.contains("The advice counts")
  })
}

test "a rise that's too high may still be placed, and stalls the ball" with scenarios {
  with_tool(() => {
    output = play("--box 7 --rise 30 --blue human", "{games.rise_first} y")
    expect output.contains("  1. Red stalls on a rise and Blue coasts.\n  2. Blue plunges.\n")
    expect output.contains("\nBlue finishes alone, and wins in 1.953 s!\n")
    expect output.contains("\nThe deciding piece was the 30 cm rise in R1.\n")
  })
}

test "a rise that left the ball too slow for a hump is the deciding piece" with scenarios {
  with_tool(() => {
    output = play("--box 7 --rise 20 --blue human", "H R1 I R2 A R3 B R4 C B1 D B2 E B3 F y")
    expect output.contains("Red stalls on a hump")
    expect output.contains("""
      The deciding piece was the 20 cm rise in R1.
      It left the ball 10 cm below the start, too slow for the 10 cm hump in R2.\n
      """)
  })
}

test "a rise after a deep drop decides too, whether the hump is next or later" with scenarios {
  (moves, slot) = each(("J R3 G R4", "R3"), ("G R3 J R4", "R4"))
  with_tool(() => {
    output = play("--box 7 --rise 100 --blue human", "C R1 H R2 {moves} A B1 B B2 D B3 E y")
    expect output.contains("""
      The deciding piece was the 100 cm rise in R2.
      It left the ball 10 cm below the start, too slow for the 15 cm hump in {slot}.\n
      """)
  })
}

test "a hump that's too high even without the rise is still the deciding piece" with scenarios {
  with_tool(() => {
    output = play("--box 4 --rise 10 --blue human", "H R1 J R2 A R3 B R4 C B1 D B2 E B3 F y")
    expect output.contains("""
      The deciding piece was the 35 cm hump in R2.
      The ball would have stalled there even without the 10 cm rise in R1.\n
      """)
  })
}

test "a late hint says why it advises the slot with fewer wins" with scenarios {
  with_tool(() => {
    expect play("--box 7 --blue human", "J B4 E R1 A B2 F R2 G hint").contains("""
      The computer would choose R4.
        Over all completions  Red's mean  Blue's mean  Red wins
        Keep it, in R4           1.825 s      1.821 s  24 of 60
        Give it, in B1           1.843 s      1.973 s  60 of 60
        The advice counts on best play from here, and the table doesn't.

      Red, where does G go?
      """)
  })
}

test "an early hint gives the losses when it advises the slot with fewer wins" with scenarios {
  with_tool(() => {
    expect play("--box 4 --rise 90 --first red --blue human", "H B2 F hint").contains("""
      The computer would choose B1.
        Over all completions  Red's mean  Blue's mean          Red wins
        Keep it, in R1           2.133 s     *2.176 s  17,848 of 20,160
        Give it, in B1          *1.932 s       stalls  16,800 of 20,160
        * when it finishes, since it may stall
        Losses count too: Red loses 2,312 after R1, and 0 after B1.

      Red, where does F go?
      """)
  })
}
