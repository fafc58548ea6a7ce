# Notes

## Rules that must always hold
1. No piece is used twice, and a piece stays where it was put.
2. The builders take turns: one offers a piece, and the other may put it in any free slot.
3. Both ramps have the same number of sections when the race starts.
4. A ball never climbs above its starting height.
5. The ball that gets there first wins, with the times that gravity gives it on every kind of piece.
6. At every level, the computer makes only allowed moves, and judges ramps by the same timing
   calculation as the final race.
7. A turning point is true: each move that's listed keeps a sure win, no other move there does, and
   "never had a sure win" means never.
8. Practice never changes a counted race, or who takes the match.
9. A hump is never the deciding piece for a stall on it that a flat in the rise's place would have
   prevented, whatever comes later on the ramp.
10. The picture has one mark in each column, and draws no slope or rise like a flat. A rise's last
    mark is in the ball's line or above it exactly when the rise ends level with the start or higher.

## Other rules

### The track and the race
- A box holds six different slopes, two flats and two different humps, so two pieces are left over.
- The launch is 50 cm wide, and each section 1 m. The ramps may end at different heights.
- The ball is solid, rolls without slipping, loses no energy and never leaves the track.
- Without a rise, only the 35 cm hump can stall a ball, and about one box in six has it. After a
  rise, any hump may. The commentary says `stalls on a hump` or `stalls on a rise`.
- Equal wins draw a match, and two wins by a stall are equal, whatever their times.

### The computer and its hints
- The pair of choices is the placer's: to keep the one piece on offer, or to give it to the picker.
  When the computer offers a piece, it names the best slot for each, but not which is better. It
  names none once a ramp is full.
- Before the last four turns, a tie in wins less losses goes to the wider lead in mean time. Moves
  that are still equal rank in the prompt's order, except that before the last four turns, slots on
  the computer's own ramp come first.
- A hint's table counts all completions as equally likely. The line that explains advice with fewer
  wins says that it counts on best play, or before the last four turns, how many completions the
  asker loses after each slot. A draw isn't a loss.

### The report
- A lead counts only where a section ends.
- If both balls finish, then of the sections where the ramps differ, the deciding piece is in the
  one where swapping their pieces would cost the winner most. Of those two, it's the one whose
  replacement by a 40 cm slope would cost the winner more.
- If a rise is the deciding piece for a stall on a hump, the report gives the ball's depth where the
  hump begins.

### The screen and the keyboard
- A ramp with a rise is drawn at its true height, in extra rows if it needs them. On a ramp with no
  rise, a crest that reaches the start is a `^`.
- A piece's last mark shows the height at which it ends, and a low rise's `/` is in that height's
  row.
- Times are shown to the millisecond. A gap is shown to the microsecond if it's under a millisecond,
  or if a match's two margins differ but would look the same.
- Practice starts with the board and the question. If a piece is already on offer, the computer
  doesn't name its pair of slots again.
- An empty answer to a yes-or-no question is a yes. An unclear one, even `help`, gets the question
  again.
- `quit` or the end of the input ends the program at any question, with exit code 0. A wrong option
  or unreadable input exits with 2.
