// What a hint shows.
import server/scenarios
import ../main { play, with_tool }
import ../samples { single_spaced }

test "a hint weighs keeping a rise against giving it" with scenarios {
  with_tool(() => {
    output = single_spaced(play("--box 7 --rise 10 --blue human", "H hint"))
    expect output.contains("The computer would choose B1.")
    expect output.contains("Keep it, in R4 1.908 s 1.919 s ")
    expect output.contains("Give it, in B1 1.919 s 2.365 s ")
    expect not output.contains("Losses count") and not output.contains("The advice counts")
  })
}

test "once a ramp is full, a hint has one row, and no line after it" with scenarios {
  with_tool(() => {
    expect play("--box 7 --blue human", "A R1 B R2 C R3 D R4 E hint").contains("""
      The computer would choose B4.
        Over all completions  Red's mean  Blue's mean  Red wins
        Give it, in B4           1.670 s      2.398 s  60 of 60

      Red, where does E go?
      """)
  })
}

test "a late hint says why it advises the slot with fewer wins" with scenarios {
  with_tool(() => {
    expect play("--box 7 --blue human", "J B4 E R1 A B2 F R2 G hint").contains("""
      The computer would choose R4.
        Over all completions  Red's mean  Blue's mean  Red wins
        Keep it, in R4           1.825 s      1.821 s  24 of 60
        Give it, in B1           1.843 s      1.973 s  60 of 60
        The advice counts on best play from here, and the table doesn't.

      Red, where does G go?
      """)
  })
}

test "an early hint gives the losses when it advises the slot with fewer wins" with scenarios {
  with_tool(() => {
    expect play("--box 4 --rise 90 --first red --blue human", "H B2 F hint").contains("""
      The computer would choose B1.
        Over all completions  Red's mean  Blue's mean          Red wins
        Keep it, in R1           2.133 s     *2.176 s  17,848 of 20,160
        Give it, in B1          *1.932 s       stalls  16,800 of 20,160
        * when it finishes, since it may stall
        Losses count too: Red loses 2,312 after R1, and 0 after B1.

      Red, where does F go?
      """)
  })
}
