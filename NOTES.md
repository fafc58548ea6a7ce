# Notes

## Open questions
- What are the "awkward pairs of choices"? The spec also says that a builder offers one piece, so
  the pair is taken to be the placer's two choices, keeping the piece or giving it back. The
  computer offers the piece for which the better of the two is worth least.
- Must both ramps end at the same height? The spec doesn't say so, and they needn't. Every section
  is equally wide, so both balls race to the same finish line.

## Rules that must always hold
1. No piece is used twice, and a piece stays where it was put.
2. The builders take turns: one offers a piece, and the other may put it in any free slot.
3. Both ramps have the same number of sections when the race starts.
4. A ball never climbs above its starting height.
5. The ball that gets there first wins, with the times that gravity gives it.
6. The computer judges ramps by the same timing calculation as the final race.
