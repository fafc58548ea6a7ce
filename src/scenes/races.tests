// The race, from its picture to its verdict, and the match that two races make.
import random
import server/scenarios
import ../commentary
import ../deal { RiseHeight }
import ../games
import ../history { History }
import ../main { play, two_people, with_tool }
import ../race { Race, Side }
import ../report
import ../samples
import ../track { Height, Piece }
import ../turning_point
import ../words

// Reads a piece off the screen, as a player would.
fn shown_in_box(output: Str, letter: Str) -> Piece {
  cells = (output.cut_text("with heights in cm:").1 else panic("the box is shown")).words().list()
  at = cells.find(letter) else panic("each letter is in the box")
  height = Height.of(cells[at + 2].to_int() else 0)
  match (cells[at + 1], height) {
    ("slope", some(fall)) => :slope(fall)
    ("hump", some(climb)) => :hump(climb)
    ("rise", some(climb)) => :rise(climb)
    ("flat", none) => :flat
    else => panic("each letter has a shape beside it")
  }
}

fn shown_report(final: Race) -> Text { "\nShow the race report? (Y/n)\n\n{report.report(final)}\n" }

fn ending_of(history: History) -> Text { report.ending(history, turning_point.find(history)) }

test "the balls race on the pieces that the box showed, in the slots that were typed" (
  box: Int,
  seed: Int,
  first: Side,
  rise: RiseHeight?,
) with scenarios {
  var rng = random.new(seed)
  letters = rng.sample("A B C D E F G H I J".words().list(), 8)
  var slots = samples.played(seed, 0).free_slots()
  rng.shuffle(edit slots)
  turns = List.filled_by(7, i => "{letters[i]} {words.slot(slots[i])}")
  var arguments = "--box={box} --blue human --first {first.name}"
  if rise is some(height) { arguments += " --rise {height}" }
  with_tool(() => {
    output = play(arguments, "{turns.join(" ")} {letters[7]} y n")
    var final = Race { red: [:flat; 4], blue: [:flat; 4] }
    for i, slot in slots {
      edit ramp = if slot.side is :red { final.red } else { final.blue }
      ramp[slot.section] = shown_in_box(output, letters[i])
      picker = if i % 2 == 0 { first } else { first.other() }
      expect output.contains("\n{picker.title} offers {letters[i]},")
    }

    expect output.count("where does") == 7
    expect output.contains("{commentary.call_race(final)}\n{shown_report(final)}")
  })
}

test "the race's picture goes down to 250 cm, and up again on a rise" with scenarios {
  with_tool(() => {
    output = play("--box 7 --rise 100 --blue human", "A R1 F B1 B R2 G B2 I R3 J B3 H R4 E")
    expect output.contains("\nRed wins by 0.406 s, in 1.753 s!\n")
    expect output.contains("""
      === The race ===
      o  Red                                  o  Blue
      '--_                                    '--_
          '_                                      ''''--------------''''--__
            '_                                                              ''--__
              '_
                '_                       _
                  '-                    -
                    '-_              _-'
                       '_    __    _'
                         ''''  ''''
          |R1     |R2     |R3     |R4             |B1     |B2     |B3     |B4
          |slope  |slope  |hump   |rise           |slope  |flat   |hump   |slope
          |120    |100    |10     |100            |20     |       |15     |40
      """)
  })
}

test "a rise that's too high may still be placed, and stalls the ball" with scenarios {
  with_tool(() => {
    output = play("--box 7 --rise 30 --blue human", "{games.rise_first} y")
    expect output.contains("  1. Red stalls on a rise and Blue coasts.\n  2. Blue plunges.\n")
    expect output.contains("\nBlue finishes alone, and wins in 1.953 s!\n")
    expect output.contains("\nThe deciding piece was the 30 cm rise in R1.\n")
  })
}

test "the return race has the same box, and the other side picks first" with scenarios {
  with_tool(() => {
    mirror_image = "A B1 B B2 C B3 D B4 G R1 H R2 E R3 F"
    output = play(two_people, "{games.lopsided} n y {mirror_image} n")
    expect output.contains("Blue offers A") and output.contains("Red offers A")
    expect output.contains("The match is drawn!\n")
    expect play(two_people, "{games.lopsided} n y {games.lopsided}")
      .contains("Red takes the match!\n")
    expect play(two_people, "{games.lopsided} n n").count("Turn 1 of 8") == 1
  })
}

test "each race gets its own report and verdict, and an empty answer is a yes" with scenarios {
  first = Race {
    red: [:slope(100), :slope(80), :slope(70), :slope(60)],
    blue: [:flat, :flat, :slope(40), :slope(20)],
  }

  second = Race {
    red: [:slope(60), :slope(40), :flat, :hump(10)],
    blue: [:slope(100), :slope(80), :slope(70), :hump(20)],
  }

  with_tool(() => {
    return_game = "A B1 B B2 C B3 D R1 E R2 G R3 I R4 J"
    first_ending = ending_of(samples.finished(samples.opening(1), games.lopsided))
    second_ending = ending_of(samples.finished(samples.opening(1, :red), return_game))
    output = play(two_people, "{games.lopsided}\n\n\n{return_game}\n\n")
    (before, some(after)) =
      output.cut_text("Red had the last pick.") else panic("a return race is offered")
    expect before.ends_with(
      "{commentary.call_race(first)}\n{shown_report(first)}{first_ending}\n\n"
    )
    expect after.ends_with(
      "{commentary.call_race(second)}\n{commentary.call_match(first, second)}\n{shown_report(second)}{second_ending}\n"
    )
  })
}

test "a match that's won by less than a millisecond shows the wider win" with scenarios {
  with_tool(() => {
    expect play(two_people, "{games.slip_in_turn_5} n y {games.close_return}").contains("""
      First race:  Blue wins by 0.099469 s, in 1.659 s.
      Return race: Red wins by 0.098875 s, in 1.798 s.
      Blue takes the match!
      """)
  })
}

test "two wins by a stall draw the match, whatever their times" with scenarios {
  return_game = "H B1 G R1 I R2 A B2 J R3 B B3 F R4 C"
  with_tool(() => {
    output = play("--box 7 --rise 30 --blue human", "{games.rise_first} n y {return_game}")
    expect output.contains("""
      First race:  Blue finishes alone, and wins in 1.953 s.
      Return race: Red finishes alone, and wins in 2.636 s.
      The match is drawn!\n
      """)
  })
}
