# Reviews

## 2027-01-07, at a3e4f96

One small bug, in the picture. What's typed is given with spaces between its lines.

### Bug: a rise of 10 cm or less is drawn as a flat

- **Input.** With `--box 7 --rise 10 --blue human`, type `H R1`, as in the ticket's case 3.
- **The right answer.** R1 goes up, since the ticket says "The picture draws it going up". Four of
  its seven cases use this height. A 10 cm hump shows, and so does a 10 cm slope: compare the two
  ramps with `--box 3 --rise 10 --blue human` and `H R1 F B1`.
- **What it did.** The track is level, mark for mark the same as with the flat. Only the caption differs:

      '--_________........................
          |R1     |R2     |R3     |R4
          |rise   |(free) |(free) |(free)
          |10     |       |       |

  Every height from 1 to 10 was drawn level, in all eight slots, and none from 11 to 100 was.

### For the owner to decide

NOTES.md names each of these, so they aren't bugs, but a player could lose by them or be misled.

1. **A ball that just reaches the finish line loses.** With `--box 7 --rise 90 --blue human`, type
   `F R1 E R2 G R3 H R4 J B1 I B2 D B3 C y`. Red would come to rest on the line at about 2.39 s, but
   it stalls, and Blue wins in 2.445 s. The report says that Red climbed 90 cm, which is the whole
   rise. With `--rise 89`, Red wins by 0.130 s. This is the open question in NOTES.md.
2. **Rounding can give the race to the slower ball.** With `--box 194 --blue human`, type
   `B R1 J R2 F R3 A R4 D B1 I B2 E B3 C`. Red wins by 0.000002 s, though unrounded, Blue is 1.2
   microseconds sooner. Of 400 boxes, 71 allow such a race, but on average only two each among their
   907,200 pairs of ramps. An earlier ticket accepted this.
3. **A hump is blamed for a stall that a rise caused.** With `--box 7 --rise 20 --blue human`, type
   `H R1 I R2 A R3 B R4 C B1 D B2 E B3 F y`. The deciding piece is the 10 cm hump, which can't stall
   any ball without the rise.
4. **A late hint can look wrong, and doesn't say why.** With `--box 7 --blue human`, type
   `J B4 E R1 A B2 F R2 G hint`. It advises R4, where its table has Red winning 24 of 60, over B1,
   where Red wins 60 of 60. The advice is sound, but nothing on the screen says that it counts on
   Red playing the rest well.

### What was tried, with nothing else found

- 1,500 random matches through the built program, against a separate model. They covered every
  level, mix of builders and first picker, and about three in four had a rise. Their 3,964 races
  included 964 practices, 922 wins by a stall and 4 draws. Every computer move, pair of slots,
  verdict, turning point and match result agreed, and so did 4,926 hints. No line was over 80 columns.
- 1,500 more games, played so that the report searches back to the first moves. The slowest took 0.3 s.
- 800 pictures, with each rise in each slot. Every column of both ramps had one mark.
- The rule for the deciding piece, in the model alone, on nearly 10 million races. Its swap always
  cost the winner something.
- Wrong, odd and repeated options, moves out of turn, used pieces, taken slots, CRLF, stray spaces,
  bytes that aren't UTF-8, and input that ends mid-game.

## 2027-01-08, at 9652ed6

A second look at the same code, where the review above didn't look. Its bug is still open. There are
two more small ones, both in the picture, and no race, report or hint had a wrong figure.

### Bug: a rise that ends just above the start is drawn as ending below it

- **Input.** With `--box 7 --rise 95 --blue human`, type `F R1 E R2 G R3 H R4`. R4 begins 90 cm down,
  so it ends 5 cm above the start.
- **The right answer.** Its end shows above the start, in the ball's line, as it does with
  `--rise 96`. NOTES.md says that such a ramp is drawn "in extra rows if it goes above the start",
  and the ticket, that the picture shows the whole of both ramps.
- **What it did.** The ramp ends on the launch's first mark, below the ball, and the ball then stalls:

      o  Red
      '--_                             _-'
          ''''----__                 -'
                    ''--___________-'

  Heights 91 to 95 all end there, and 91 is mark for mark the same as 89, with which the ball
  finishes. It misleads most in a ramp's last slot, where no later track shows the true height.

### Bug: after some rises, a 10 cm slope is drawn level

- **Input.** With `--box 3 --rise 19 --blue human`, type `H R1 F R2`.
- **The right answer.** R2 goes down, as it does with `--rise 18`, or with no rise before it.
- **What it did.** All eight of its marks are level, like a flat's:

      '--_____------------................
          |R1     |R2     |R3     |R4
          |rise   |slope  |(free) |(free)
          |19     |10     |       |

  It was also seen after rises of 9, 29, 59, 79 and 89 cm. So the review above is only right that a
  10 cm slope shows if no such rise comes first.

### For the owner to decide

1. **With a rise, an early hint can also go against its own table.** With
   `--box 4 --rise 90 --blue human --first red`, type `H B2 F hint`. It advises B1, where Red wins
   16,800 of 20,160, over R1, where Red wins 17,848. That follows the rule of wins less losses: the
   rest are draws after B1, and losses after R1. But the table shows neither, and NOTES.md warns of
   such advice only in the last four turns. It came up in 42 of 3,000 games, all with a rise.
2. **"Had dropped only" can contradict the table above it.** With `--box 7 --rise 100 --blue human`,
   type `C R1 H R2 J R3 G R4 A B1 B B2 D B3 E y`. The report says `The ball had dropped only 10 cm`,
   though its table has the ball 110 cm down after R1. It means the depth that the rise left, and a
   test expects that, but the sentence never mentions the rise. This goes with gap 3 above.

### What was tried, with nothing else found

- "Without `--rise`, exactly as today": 600 random sessions, at every level and mix of builders,
  against a build of a50cdb8, from before the rise. They had 2,994 races, 1,929 of them practice,
  with hints, boards and wrong moves. Every byte and exit code was the same.
- 12,000 random races, four in five with a rise in the box, against a separate model in floating
  point. It checked each cell of the report's tables, the commentary's gaps and stalls, where the lead
  was taken, the longer track, the deciding section and its swap, and each mark's depth in the picture.
- 39,000 hints. An advised slot was always in its table, and each `*` had its footnote.
- That the last picker is still favored with a rise. By a separate exact search, they have a sure win
  in boxes 0 to 99, with no rise and with each of eight heights from 5 to 100 cm.
- A real terminal, with Ctrl-D, Ctrl-C, arrow keys, a stop and resume, and a hang-up. Also a player
  who waits over six minutes, a line sent in parts, a non-blocking pipe, closed input, a full disk for
  the output, and the program piped into itself.
- Setting up a random box again from the first line.

## Since those reviews

All that they found is closed. The three bugs in the picture are fixed, the report blames a rise for
a stall that it caused, and a hint says why it advises the slot with fewer wins. The owner kept the
stall on a rise that ends level with the start, and the rounding to the microsecond.
