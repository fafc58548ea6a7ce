# Reviews

## 2027-01-07, at a3e4f96

One small bug, in the picture. What's typed is given with spaces between its lines.

### Bug: a rise of 10 cm or less is drawn as a flat

- **Input.** With `--box 7 --rise 10 --blue human`, type `H R1`, as in the ticket's case 3.
- **The right answer.** R1 goes up, since the ticket says "The picture draws it going up". Four of
  its seven cases use this height. A 10 cm hump shows, and so does a 10 cm slope: compare the two
  ramps with `--box 3 --rise 10 --blue human` and `H R1 F B1`.
- **What it did.** The track is level, mark for mark the same as with the flat. Only the caption differs:

      '--_________........................
          |R1     |R2     |R3     |R4
          |rise   |(free) |(free) |(free)
          |10     |       |       |

  Every height from 1 to 10 was drawn level, in all eight slots, and none from 11 to 100 was.

### For the owner to decide

NOTES.md names each of these, so they aren't bugs, but a player could lose by them or be misled.

1. **A ball that just reaches the finish line loses.** With `--box 7 --rise 90 --blue human`, type
   `F R1 E R2 G R3 H R4 J B1 I B2 D B3 C y`. Red would come to rest on the line at about 2.39 s, but
   it stalls, and Blue wins in 2.445 s. The report says that Red climbed 90 cm, which is the whole
   rise. With `--rise 89`, Red wins by 0.130 s. This is the open question in NOTES.md.
2. **Rounding can give the race to the slower ball.** With `--box 194 --blue human`, type
   `B R1 J R2 F R3 A R4 D B1 I B2 E B3 C`. Red wins by 0.000002 s, though unrounded, Blue is 1.2
   microseconds sooner. Of 400 boxes, 71 allow such a race, but on average only two each among their
   907,200 pairs of ramps. An earlier ticket accepted this.
3. **A hump is blamed for a stall that a rise caused.** With `--box 7 --rise 20 --blue human`, type
   `H R1 I R2 A R3 B R4 C B1 D B2 E B3 F y`. The deciding piece is the 10 cm hump, which can't stall
   any ball without the rise.
4. **A late hint can look wrong, and doesn't say why.** With `--box 7 --blue human`, type
   `J B4 E R1 A B2 F R2 G hint`. It advises R4, where its table has Red winning 24 of 60, over B1,
   where Red wins 60 of 60. The advice is sound, but nothing on the screen says that it counts on
   Red playing the rest well.

### What was tried, with nothing else found

- 1,500 random matches through the built program, against a separate model. They covered every
  level, mix of builders and first picker, and about three in four had a rise. Their 3,964 races
  included 964 practices, 922 wins by a stall and 4 draws. Every computer move, pair of slots,
  verdict, turning point and match result agreed, and so did 4,926 hints. No line was over 80 columns.
- 1,500 more games, played so that the report searches back to the first moves. The slowest took 0.3 s.
- 800 pictures, with each rise in each slot. Every column of both ramps had one mark.
- The rule for the deciding piece, in the model alone, on nearly 10 million races. Its swap always
  cost the winner something.
- Wrong, odd and repeated options, moves out of turn, used pieces, taken slots, CRLF, stray spaces,
  bytes that aren't UTF-8, and input that ends mid-game.
