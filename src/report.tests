import ./game
import ./games
import ./samples { blocked, steep, straight }
import ./track { Ramp, Section, sections }

test "with no rise, a stall is put down to its hump" {
  text = report(Race { red: straight, blue: blocked })
  expect text.ends_with("""
    B2      hump 35       -  2.05 m/s    stalled

    The deciding piece was the 35 cm hump in B2.
    The ball had dropped only 30 cm, so it climbed that far and rolled back.
    """)
}

test "a stall on a rise is put down to the rise" {
  text = report(Race { red: straight, blue: [:slope(20), :rise(60), :flat, :flat] })
  expect text.ends_with("""
    B2      rise 60       -  2.65 m/s    stalled

    The deciding piece was the 60 cm rise in B2.
    The ball had dropped only 50 cm, so it climbed that far and rolled back.
    """)
}

test "a rise that left the ball too slow for a hump decides, with the depth that it left" {
  expect findings(Race { red: [:rise(20), :hump(15), :flat, :flat], blue: straight }) == [
    "The deciding piece was the 20 cm rise in R1.",
    "It left the ball 10 cm below the start, too slow for the 15 cm hump in R2.",
  ]
}

test "the rise decides, even if a later hump would have stalled the ball without it" {
  expect findings(Race { red: straight, blue: [:rise(20), :hump(15), :hump(35), :flat] }) == [
    "The deciding piece was the 20 cm rise in B1.",
    "It left the ball 10 cm below the start, too slow for the 15 cm hump in B2.",
  ]
}

// What the report should say if Red's ball stalls, found by rolling it again without its rise.
fn model_stall_findings(ramp: Ramp, rise: Section) -> List<Text>? {
  :stalled(stall) = physics.roll(ramp).outcome else return none
  depth = 30 + ramp[..stall].sum(piece => piece.descent())
  the_rise = "the {words.piece(ramp[rise])} in R{rise + 1}"
  obstacle = "the {words.piece(ramp[stall])} in R{stall + 1}"
  var flattened = ramp
  flattened[rise] = :flat
  (deciding, reason) = if stall <= rise {
    (obstacle, "The ball had dropped only {depth} cm, so it climbed that far and rolled back.")
  } else if physics.roll(flattened).outcome == :stalled(stall) {
    (obstacle, "The ball would have stalled there even without {the_rise}.")
  } else {
    (the_rise, "It left the ball {depth} cm below the start, too slow for {obstacle}.")
  }

  ["The deciding piece was {deciding}.", reason]
}

test "any stall on a ramp with a rise is explained by what a flat in its place would have done" {
  // Without the rise, the 30 and 40 cm humps can be exactly level with the start.
  others: [Piece; 6] = [:flat, :slope(10), :slope(80), :hump(10), :hump(30), :hump(40)]
  rise: Section = each(0..sections)
  for height in [1, 9, 10, 19, 20, 29, 30, 100] {
    for choice in 0..others.size.pow(3) {
      var ramp: Ramp = [:rise(height); sections]
      for i in 0..3 {
        ramp[(rise + 1 + i) % sections] = others[choice / others.size.pow(i) % others.size]
      }

      expected = model_stall_findings(ramp, rise) else continue
      expect findings(Race { red: ramp, blue: straight }) == expected
    }
  }
}

test "a draw has no deciding piece" {
  ramp = each(steep, blocked)
  expect findings(Race { red: ramp, blue: ramp }) == ["In a draw, there's no deciding piece."]
}

test "each way that a swap can turn out" {
  expect result_of(Race { red: steep, blue: straight }, :red) == "Red still wins by 0.116 s"
  expect result_of(Race { red: straight, blue: steep }, :red) == "Blue wins by 0.116 s"
  expect result_of(Race { red: blocked, blue: steep }, :red) == "Red stalls"
  expect result_of(Race { red: steep, blue: steep }, :red) == "it's a draw"
}

test "any race that's won has a deciding piece, and a report that fits" (final: Race) {
  text = report(final)
  expect text.contains("The deciding piece") == (final.winner() is not none)
  expect text.lines().all(line => line.size < 80)
}

test "the report on a steep ramp against a straight one" {
  expect report(Race { red: steep, blue: straight }) == """
    Red     Piece       Depth  Speed in  Speed out     Took    Clock
    Launch  slope 30    30 cm  0.00 m/s   2.05 m/s  0.569 s  0.569 s
    R1      slope 120  150 cm  2.05 m/s   4.58 m/s  0.471 s  1.040 s
    R2      slope 30   180 cm  4.58 m/s   5.02 m/s  0.217 s  1.258 s
    R3      slope 10   190 cm  5.02 m/s   5.16 m/s  0.197 s  1.455 s
    R4      flat       190 cm  5.16 m/s   5.16 m/s  0.194 s  1.649 s

    Blue    Piece      Depth  Speed in  Speed out     Took    Clock
    Launch  slope 30   30 cm  0.00 m/s   2.05 m/s  0.569 s  0.569 s
    B1      slope 40   70 cm  2.05 m/s   3.13 m/s  0.416 s  0.985 s
    B2      slope 40  110 cm  3.13 m/s   3.92 m/s  0.305 s  1.290 s
    B3      slope 40  150 cm  3.92 m/s   4.58 m/s  0.253 s  1.543 s
    B4      slope 40  190 cm  4.58 m/s   5.16 m/s  0.221 s  1.765 s

    Red took the lead for good in section 2.
    Red's track was 0.30 m longer, but speed made up for it.
    The deciding piece was the 120 cm slope in R1.
    Swap it with the 40 cm slope in B1, and Blue wins by 0.163 s.
    """
}

test "Blue's win is explained as Red's would be" {
  expect findings(Race { red: straight, blue: steep }) == [
    "Blue took the lead for good in section 2.",
    "Blue's track was 0.30 m longer, but speed made up for it.",
    "The deciding piece was the 120 cm slope in B1.",
    "Swap it with the 40 cm slope in R1, and Red wins by 0.163 s.",
  ]
}

test "a stalled ball's drop is its depth where the piece that stops it begins" {
  late_hump: Ramp = [:slope(10), :slope(5), :hump(50), :slope(20)]
  expect findings(Race { red: late_hump, blue: straight }) == [
    "The deciding piece was the 50 cm hump in R3.",
    "The ball had dropped only 45 cm, so it climbed that far and rolled back.",
  ]
}

test "the winner's track is only called longer if it's so by a centimeter" {
  // A 14 cm slope is 0.98 cm longer than a flat, and a 15 cm one 1.12 cm.
  height = each(14, 15)
  final = Race { red: [:slope(height), :flat, :flat, :flat], blue: [:flat; sections] }
  expect report(final).contains("longer") == (height == 15)
  expect not report(Race { red: straight, blue: [:flat, :flat, :flat, :slope(150)] })
    .contains("longer")
}

test "in a draw with no turning point, neither builder had a sure win" {
  opening = game.Game([:flat; 10], each(Side.all))
  history = samples.finished(opening, games.in_order)
  expect ending(history, none) == "Red never had a sure win.\nBlue never had a sure win."
}
