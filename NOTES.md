# Notes

## Open questions
None.

## Rules that must always hold
1. No piece is used twice, and a piece stays where it was put.
2. The builders take turns: one offers a piece, and the other may put it in any free slot.
3. Both ramps have the same number of sections when the race starts.
4. A ball never climbs above its starting height.
5. The ball that gets there first wins, with the times that gravity gives it.
6. At every level, the computer makes only allowed moves, and judges ramps by the same timing
   calculation as the final race.
7. A turning point is true: each move that's listed keeps a sure win, no other move there does, and
   "never had a sure win" means never. A sure win holds against any play, and a draw isn't a win.
8. Practice never changes a counted race, or who takes the match.
9. A rise is timed by the same physics as the other pieces, in the race and in all that the computer
   works out.
10. Without `--rise`, nothing that a game plays or prints is affected by there being such a piece.
11. The report never blames a hump for a stall on it that a flat in the rise's place would have
    prevented.
12. The picture has one mark in each column, and draws no slope or rise like a flat. A rise's last
    mark is in the ball's line or above it exactly when the rise ends level with the start or higher.

## Other rules
- A box holds six different slopes, two flats and two different humps, so two pieces are left over.
  `--rise N` makes H, the second flat, a rise of 1 to 100 cm, and leaves the other nine as they are.
- Each ramp has a fixed launch, 50 cm wide and 30 cm deep, and then four sections, each 1 m wide.
  The ramps may end at different heights.
- The ball is solid, rolls without slipping, loses no energy and never leaves the track.
- A hump or a rise whose top is level with the start, or higher, stalls the ball, in the last slot
  too, and the commentary says `stalls on a hump` or `stalls on a rise`. Without a rise, only the
  35 cm hump can do that, and about one box in six has it. After a rise, any hump may.
- A ramp with a rise is drawn at its true height, in extra rows if it goes above the start. The ball
  stays at the top of the launch. On a ramp with no rise, a crest that reaches the start is a `^`.
- A piece's last mark shows the height at which it ends. For a rise of 1 to 9 cm, it's a `/` in that
  height's row.
- Each straight stretch is timed to the microsecond, and the totals decide a race, even where exact
  physics would just reverse it. A dead heat is a draw, and so are two stalls.
- A lead counts only where a section ends.
- A single race favors the last picker, and it's the return race that makes a match fair.
- The last piece goes into the last slot without a question.
- The pair of choices is the placer's: to keep the one piece on offer, or to give it to the picker.
- When the computer offers a piece, it names the best slot on each ramp, but not which is better. It
  names none once a ramp is full.
- Before the last four turns, the computer ranks slots by wins less losses, and breaks a tie by the
  wider lead in mean time. It ranks a piece by how little its best slot gives the placer. In the
  last four turns, it ranks every move by the lead that it can then force.
- Equal moves rank in the prompt's order, except that before the last four turns, slots on the
  computer's own ramp come first.
- Of its n moves, the computer passes over the best (n − 1) / 4 at `medium`, the best (n − 1) / 2 at
  `easy`, both rounded down, and none at `hard`. Hints and the pair of choices ignore the level.
- A hint counts all completions as equally likely. In the last four turns its advice comes from the
  exact search, and before them from wins less losses, so it may advise a slot that has fewer wins
  than its table's other row. Only then does it add a line: that the advice counts on best play, or
  before the last four turns, how many completions the asker loses after each. A draw isn't a loss.
- If the loser stalled, the deciding piece is the hump or rise that it stalled on. But it's an
  earlier rise if a flat in its place would have got the ball over that hump, whatever comes later.
  The report then gives the ball's depth where the hump begins.
- If both balls finish, then of the sections where the ramps differ, the deciding piece is in the
  one where swapping their pieces would cost the winner most. Of those two, it's the one whose
  replacement by a 40 cm slope would cost the winner more.
- A report ends with the turning point: the last move by which a builder who didn't win gave up a
  sure win. It takes at most three seconds, and is only worked out if it's asked for.
- A turning point can be retried if it was a person's move, and only after its report. In practice,
  it's found among all the moves, including those carried over.
- Practice starts with the board and the question. If a piece is already on offer, the computer
  doesn't name its pair of slots again.
- In a match, a win by a stall is wider than any win on time, and equal wins draw it.
- Times are shown to the millisecond. A gap is shown to the microsecond if it's under a millisecond,
  or if a match's two margins differ but would look the same.
- An empty answer to a yes-or-no question is a yes. An unclear one, even `help`, gets the question
  again.
- `quit` or the end of the input ends the program at any question, with exit code 0. A wrong option
  or unreadable input exits with 2.
