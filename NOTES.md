# Notes

## Open questions
- What are the "awkward pairs of choices"? The spec also says that a builder offers one piece, so
  the pair is taken to be the placer's two choices, keeping the piece or giving it back. The
  computer offers the piece for which the better of the two is worth least.
- Must both ramps end at the same height? The spec doesn't say so, and they needn't. Every section
  is equally wide, so both balls race to the same finish line.
- Should a single race be fair? Under the spec's rules it isn't: with perfect play, the last picker
  wins with every one of boxes 0 to 199, and a smaller box doesn't help when the computer plays
  itself. So the player gets that job by default, and is then offered a return race with the jobs
  swapped.
- Does a lead count in the middle of a section? It's only measured where a section ends. So in about
  one race in a hundred, the winner falls behind for a moment after it "took the lead for good". The
  report could instead say that it led at the end of every section from there on.
- Should a finish within four microseconds be a draw? Each straight stretch is rounded to the
  microsecond, and the totals decide. So about one race in two million goes to a ball that exact
  physics would make up to three microseconds slower. The alternative is a dead heat, or finer units.

## Rules that must always hold
1. No piece is used twice, and a piece stays where it was put.
2. The builders take turns: one offers a piece, and the other may put it in any free slot.
3. Both ramps have the same number of sections when the race starts.
4. A ball never climbs above its starting height.
5. The ball that gets there first wins, with the times that gravity gives it.
6. The computer judges ramps by the same timing calculation as the final race.

## Other rules
- A box holds six different slopes, two flats and two different humps, so two pieces are left over.
- Each ramp has a fixed launch, 50 cm wide and 30 cm deep, and then four sections, each 1 m wide.
- The ball is solid, rolls without slipping, loses no energy and never leaves the track.
- A hump whose crest is level with the start, or higher, stalls the ball. Only the 35 cm hump can do
  that, and about one box in six has it.
- Times are compared to the microsecond. A dead heat is a draw, and so are two stalls.
- The last piece goes into the last slot without a question.
- When the computer offers a piece, it names the best slot on each ramp, but not which is better. It
  names none once a ramp is full.
- Before the last four turns, the computer ranks slots by wins less losses, and breaks a tie by the
  wider lead in mean time.
- A hint counts all completions as equally likely. In the last four turns its advice comes from the
  exact search, and so may go against its own figures.
- The deciding piece is the hump that stalled the loser, if one did. Otherwise, of the sections
  where the ramps differ, it's in the one where swapping their pieces would cost the winner most. Of
  those two, it's the one whose replacement by a 40 cm slope would cost the winner more.
- In a match, a win by a stall is wider than any win on time, and equal wins draw it.
- Times are shown to the millisecond. A gap is shown to the microsecond if it's under a millisecond,
  or if a match's two margins differ but would look the same.
- An empty answer to a yes-or-no question is a yes. An unclear one, even `help`, gets the question
  again.
- `quit` or the end of the input ends the program at any question, with exit code 0. A wrong option
  or unreadable input exits with 2.
