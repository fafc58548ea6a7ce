# You Pick, I Place

This is a ramp-building duel that you play in a terminal, against the computer or another person.
One builder picks a piece of track from a common box, and the other decides whose ramp gets it. Then
two balls race down. A ball that drops steeply at first can beat one on a shorter, straighter ramp,
and a report after the race shows why.

## How to play

Red and Blue each have a ramp, which begins with a short slope called the launch and then has four
free slots. The box holds ten pieces, A to J, which are slopes, flats and humps. In each turn, one
builder offers a piece, and the other puts it in a free slot on *either* ramp. Then they swap jobs.

After eight turns the ramps are full, and the first ball to reach the finish wins. The deeper a ball
is, the faster it goes. A ball *stalls*, and doesn't finish, if the track climbs back to its
starting height. A dead heat is a draw, and so are two stalls.

Type a letter such as `C` to offer a piece, or a slot such as `R1` or `B4` to place one. Type `hint`
to see what the computer would do, with its estimates. It says why if it advises the slot with fewer
wins. You can also type `board`, `help` or `quit`.

With good play, whoever picks last nearly always wins, and at first that's you. So afterward you can
swap jobs for a return race with the same box, and the wider win takes the match.

## An example

Build the program, and start a game with box number 7:

    stet build
    tmp/main --box 7

You are Red. After the rules, you see both ramps from the side, with a ball, `o`, at the top of each
and dots for the free slots. The computer makes the first offer:

```text
=== Turn 1 of 8 ===
o  Red                                  o  Blue
'--_................................    '--_................................
    |R1     |R2     |R3     |R4             |B1     |B2     |B3     |B4
    |(free) |(free) |(free) |(free)         |(free) |(free) |(free) |(free)
    |       |       |       |               |       |       |       |

In the box, with heights in cm:
  A slope 120    B slope 100    C slope 80    D slope 50    E slope 40
  F slope 20     G flat         H flat        I hump 10     J hump 15

Blue offers F, the 20 cm slope.
"Will you keep it, in R4 perhaps? Or is it mine, in B1?"
Red, where does F go? (R1 R2 R3 R4 B1 B2 B3 B4)
```

Type `B1` to give that slope to Blue. It's then your turn to offer a piece, so type `E`. Here is all
that you type in this game, pressing Enter after each move:

    B1 E B3 D R4 H R3 C

The last piece takes the last slot without a question, and the balls race:

```text
=== The race ===
o  Red                                  o  Blue
'--_________                            '--_
            '-_                             ''''----__
               '-_                                    ''--__________
                  '---''''-----''---                                ''-__
                                                                         ''-
    |R1     |R2     |R3     |R4             |B1     |B2     |B3     |B4
    |flat   |slope  |hump   |hump           |slope  |slope  |flat   |slope
    |       |80     |15     |10             |20     |40     |       |50

3, 2, 1, go!
  1. Red coasts and Blue eases down. Blue is 0.054 s ahead.
  2. Red plunges and Blue swoops down. Blue is 0.135 s ahead.
  3. Red crests a hump and Blue coasts. Blue is 0.129 s ahead.
  4. Red crests a hump and Blue swoops down. Blue is 0.114 s ahead.
Blue wins by 0.114 s, in 1.913 s!

Show the race report? (Y/n)
```

Type `y` for the report. It shows each ball's speeds and times, the piece that decided the race, and
the move that lost it:

```text
Red     Piece      Depth  Speed in  Speed out     Took    Clock
Launch  slope 30   30 cm  0.00 m/s   2.05 m/s  0.569 s  0.569 s
R1      flat       30 cm  2.05 m/s   2.05 m/s  0.488 s  1.057 s
R2      slope 80  110 cm  2.05 m/s   3.92 m/s  0.429 s  1.486 s
R3      hump 15   110 cm  3.92 m/s   3.92 m/s  0.276 s  1.762 s
R4      hump 10   110 cm  3.92 m/s   3.92 m/s  0.266 s  2.028 s

Blue    Piece      Depth  Speed in  Speed out     Took    Clock
Launch  slope 30   30 cm  0.00 m/s   2.05 m/s  0.569 s  0.569 s
B1      slope 20   50 cm  2.05 m/s   2.65 m/s  0.434 s  1.003 s
B2      slope 40   90 cm  2.65 m/s   3.55 m/s  0.348 s  1.351 s
B3      flat       90 cm  3.55 m/s   3.55 m/s  0.282 s  1.633 s
B4      slope 50  140 cm  3.55 m/s   4.43 m/s  0.280 s  1.913 s

Blue took the lead for good in section 1.
The deciding piece was the flat in R1.
Swap it with the 20 cm slope in B1, and Red wins by 0.232 s.
Red gave up a sure win in turn 6, by offering H.
What would have kept it: A B C

Try again from turn 6? (Y/n)
```

Type `y` to try that turn again, `n` to go on to the return race, or `quit` to stop.

## Other ways to play

    tmp/main                      # play Red against the computer, with a random box
    tmp/main --level easy         # play a computer that makes mistakes
    tmp/main --blue human         # play another person at the same keyboard
    tmp/main --red computer       # watch the computer play itself
    tmp/main --box 7 --first red  # choose the box, and who picks first
    tmp/main --rise 20            # put an uphill piece in the box

The first line on the screen names the box and any rise, so that you can set a game up again.

### Levels

The computer times every way to complete the ramps, and offers the piece that's most awkward for
you, whether you keep it or give it back. In the last four turns it plays perfectly.

To make it weaker, set `--level` to `easy` or `medium`, which applies to each side that it plays. A
move is one offer or placing, and the computer ranks all its n allowed moves, best first. At `hard`,
the default, it plays the best. At `medium` it passes over the best (n − 1) / 4, and at `easy` the
best (n − 1) / 2, rounded down, and plays the next. Hints, and the two slots that it names with an
offer, stay at full strength.

### The turning point and practice

You have a *sure win* when you can win this race whatever the other builder does. A draw isn't a
win, and the margin doesn't matter. Every report ends with the *turning point*, which is the last
move by which a builder who didn't win gave up a sure win, and with all the moves that would have
kept it. If there was no such move, it has a line like `Red never had a sure win.` for each builder
who didn't win. The search is exact from the first move on, and only runs if you ask for the report.

If the turning point was a person's move, the report is followed by an offer to try again. A yes
takes the game back to just before that move, with the same builders and level. This practice is
played, raced and reported like any game, but doesn't count in the match. Its own turning point may
be one of the moves carried over, and you can retry as often as you like. Then the match goes on
from where it was, or the program ends if that was the return race.

### An uphill piece

`--rise N`, with a whole number from 1 to 100, makes piece H a *rise* in place of the second flat.
It's one straight section that ends N cm higher than it begins, so unlike a hump, it doesn't give
back the speed that it takes. The other nine pieces are those of the box's number, and the return
race and practice use the same box.

A rise may go in any free slot. If its top is level with the start, or higher, the ball stalls on
it, even in the last slot. The launch drops only 30 cm, so a rise of 30 cm or more always stalls a
ball in R1 or B1, and a lower one can leave it too slow for a hump further on. If the loser stalls
on a hump that it would have cleared with a flat in the rise's place, the report names the rise as
the deciding piece. If the hump comes after the rise but was too high anyway, the report says so.

Track that a rise lifts above the start is still drawn, and the ball stays at the top of the launch.
The picture shows heights in steps of 10 cm. A rise of 1 to 9 cm is too low for that scale, so it's
drawn level, with a `/` for its last mark: `_______/`.

## What's proved

The compiler proves these for every box and every way to play, when you run `stet prove`.

**Building**
- No piece is on the ramps twice, and a placed piece is never moved or replaced.
- The builder who didn't offer a piece places it, and then picks the next. Any unused piece may be
  offered and any free slot chosen. A move that's accepted from a player, or chosen by the computer
  at any level, is one that the rules allow.
- Both ramps race with all four sections, each holding the piece that was put there.
- Putting a rise in a box changes piece H and no other, and the return race has the first race's
  box.

**Racing**
- A ball never gets through a section that reaches its starting height, and nothing else stops it.
- After the launch and each section, the ball is as deep as the track is there. After a rise of
  N cm, it's N cm higher than before.
- The launch and each section take the time that the formulas in src/gravity.stet give, and the
  finishing time is their total. That those formulas are good physics is only tested.
- A side wins exactly when its ball finishes, and the other finishes later or not at all. Each
  straight stretch is rounded to the microsecond, which can reverse a race that's about that close.
- The wider win takes a match, and a win by a stall is the widest.
- A report is made from the race that has just been run.
- The deciding piece in a stall is an earlier rise exactly when the ball stalled on a hump that it
  would have cleared with a flat in that rise's place. Otherwise it's the piece that the ball
  stalled on.

**The computer**
- It judges ramps by the final race's own timing. It counts every way to fill the free slots once,
  as the win, loss or draw that it would really be.
- A ramp's mean time covers every way to fill that ramp in which the ball finishes. The computer
  sees a risk of a stall exactly when some way to fill it stops the ball.
- At `hard`, in the first four turns it plays by those counts. It places a piece where its wins minus
  its losses are greatest, and offers the piece whose best slot gives the placer least.
- At `hard`, in the last four turns it plays perfectly: it wins the race as widely, or loses it as
  narrowly, as can be guaranteed.
- It ranks all its allowed moves and no others, best first: by the counts in the first four turns,
  and by the margin that it can guarantee in the last four. Each level passes over just as many as
  "Levels" says, above.
- To compare keeping a piece with giving it, it takes a free slot on each ramp that isn't full, with
  that slot's own counts and times. In the first four turns, each is the placer's best on its ramp.

**The turning point and practice**
- The turning point is the last move by which a builder who didn't win gave up a sure win, judged
  over every way to play on, by the real race's timing.
- Each move in its list keeps the sure win, and no other move there does.
- If there's no turning point, a builder who didn't win had no sure win at any time in the game.
- Practice starts just before the latest game's turning point, and only if that was a person's move.
  It has the same builders and level, and keeps the earlier moves. Telling a person's side from the
  computer's is only tested.
- A match is decided by its first race and its return race, whatever was practiced.

These proofs cover what the program works out. What it then prints, including hints and reports, is
only tested. Timing a ball is proved never to crash or hang. The searches are proved right whenever
they give an answer, but not that they always give one.

## What's only tested

The rest is tried on chosen and random cases, by `stet test --scripts`.

- Times are compared with a step-by-step model and with Newton's laws, to two microseconds a section
  for any piece that a box can hold. Speeds and track lengths are compared with Newton's laws.
- A ramp's mean time over the ways to fill it is also its mean over all the possible races.
- The computer breaks a tie in its ranking as NOTES.md says. In the last four turns, the two slots
  that it names are each the best on their ramp.
- `--level` changes the computer's moves, and not the hints or the two slots that it names.
- The builders swap jobs for the return race.
- A box holds the right kinds of piece. `--rise` puts a rise in it, and what that replaces is a flat.
- The report finds where the winner took the lead, and the deciding piece when both balls finish. It
  gives the right reason for a stall, lists a turning point's moves in the prompt's order, and takes
  under three seconds.
- A retry is offered whenever the turning point was a person's move.
- A hint says why exactly when it advises the slot with fewer wins.
- The picture draws no slope or rise like a flat, and shows whether a rise reaches the start. That's
  tried with every height of rise in every slot.
- The program reads what's typed, joins the moves into a game and prints the right things. One test
  plays random games through the whole program, and checks that the race and its report are for the
  pieces that the screen showed. Another plays the example above.

The program also checks as it runs that each move is allowed, and that the ramps are complete before
a race.
