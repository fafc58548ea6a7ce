# You Pick, I Place

A ramp-building duel for the terminal. One builder picks a slope, a flat or a hump from a common
box, and the other puts it in a free slot on *either* ramp. Then they swap jobs. After eight turns
two balls race down, and the first to the finish wins. A ball that drops steeply at first can beat
one on a shorter, straighter ramp, and the race report shows why, with each section's speeds and the
deciding piece.

The computer times every way to complete the ramps, and offers the piece that's most awkward for
you, whether you keep it or give it back. In the last four turns it plays perfectly.

## Playing

    stet build
    tmp/main                      # you are Red, against the computer
    tmp/main --blue human         # two people at one keyboard
    tmp/main --red computer       # watch the computer play itself
    tmp/main --box 7 --first red  # choose the box, and who picks first

Type a letter such as `C` to pick, or a slot such as `R1` or `B4` to place. `hint` shows the
computer's estimates, and there are also `board`, `help` and `quit`.

With good play, whoever picks last nearly always wins. That's you at first. Afterward you can swap
jobs for a return race with the same box, and the wider win takes the match.

## What's proved

- No piece is on the ramps twice, and a placed piece is never moved or replaced.
- The builder who didn't offer a piece places it, and then picks the next. Any unused piece may be
  offered and any free slot chosen, and a typed move is played only if the rules allow it.
- Both ramps race with all four sections, each holding the piece that was put there.
- A ball never gets through a section that reaches its starting height, and nothing else stops it.
- A side wins exactly when its ball finishes, and the other finishes later or not at all.

## What's only tested

- The times. They're compared with a step-by-step model, to two microseconds a section.
- That the computer judges by the race's own timing. Both call `roll` in src/physics.stet, and a test
  compares forecasts with running every possible final race.
- The computer's choices, the deal, the deciding piece, who takes a match, and all that's printed.

It's checked at run time that each of the computer's moves is allowed, and that the ramps are
complete before a race.
