import ./race { Slot }
import ./samples

fn third_turn() -> Game {
  samples.built([none, 0, none, none], [none, none, 6, none], picker: :blue)
}

test "the board shows the turn, the ramps, and each unused piece beside its own letter" {
  game = third_turn()
  expect board(game) == "\n=== Turn 3 of 8 ===\n{picture.ramps(game)}\n\n" + """
    In the box, with heights in cm:
      B slope 80    C slope 60    D slope 40    E slope 20    F slope 10
      H flat        I hump 20     J hump 40

    """
}

test "complete ramps are shown without the box" {
  game = samples.built([0, 1, 2, 3], [4, 5, 6, 7])
  expect board(game) == "\n=== The race ===\n{picture.ramps(game)}\n"
}

test "a prompt asks the mover, and lists what may be typed" {
  expect prompt(third_turn()) == "Blue, which piece do you offer? (B C D E F H I J)"
  expect prompt(third_turn().after(:offer(8))) == "Red, where does I go? (R1 R3 R4 B1 B2 B4)"
}

test "an announcement names the builder, the piece and where it goes" {
  expect announcement(third_turn(), :offer(1)) == "Blue offers B, the 80 cm slope."

  offered = third_turn().after(:offer(8))
  expect announcement(offered, :place(Slot { side: :red, section: 2 }))
    == "Red keeps the 20 cm hump, in R3."
  expect announcement(offered, :place(Slot { side: :blue, section: 0 }))
    == "Red gives Blue the 20 cm hump, in B1."
}

test "a refusal says what was wrong" {
  expect refusal(:must_offer).contains("turn to pick")
  expect refusal(:must_place).contains("turn to place")
  expect refusal(:piece_used).contains("piece is already")
  expect refusal(:slot_taken).contains("slot is taken")
}
