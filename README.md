# You Pick, I Place

A ramp-building duel for the terminal. One builder picks a slope, a flat or a hump from a common
box, and the other puts it in a free slot on *either* ramp. Then they swap jobs. After eight turns
two balls race down, and the first to the finish wins. A ball that drops steeply at first can beat
one on a shorter, straighter ramp, and the race report shows why, with each section's speeds and the
deciding piece.

The computer times every way to complete the ramps, and offers the piece that's most awkward for
you, whether you keep it or give it back. In the last four turns it plays perfectly, unless you choose an
easier level.

## Playing

    stet build
    tmp/main                      # you are Red, against the computer
    tmp/main --level easy         # against a computer that makes mistakes
    tmp/main --blue human         # two people at one keyboard
    tmp/main --red computer       # watch the computer play itself
    tmp/main --box 7 --first red  # choose the box, and who picks first
    tmp/main --rise 20            # with an uphill piece in the box

Type a letter such as `C` to pick, or a slot such as `R1` or `B4` to place. `hint` shows the
computer's estimates, and says why if it advises the slot with fewer wins. There are also `board`,
`help` and `quit`.

With good play, whoever picks last nearly always wins. That's you at first. Afterward you can swap
jobs for a return race with the same box, and the wider win takes the match.

## An uphill piece

`--rise N`, with a whole number from 1 to 100, makes piece H a *rise* in place of the second flat.
It's one straight section that ends N cm higher than it begins, so unlike a hump, it doesn't give
back the speed that it takes. The other nine pieces are those of the box's number, and the return
race and practice use the same box. The first line names it, so that you can set the game up again:

    YOU PICK, I PLACE (box 7, rise 20)

A rise may go in any free slot. If its top is level with the start, or higher, the ball stalls on
it, even in the last slot. The launch drops only 30 cm, so a rise of 30 cm or more always stalls a
ball in R1 or B1, and a lower one can leave it too slow for a hump further on. Track that a rise
lifts above the start is still drawn, with the ball, `o`, at the top of the launch. A rise's last
mark is in the ball's line, or above it, exactly when the rise reaches the start.

The picture shows heights in steps of 10 cm. A rise of 1 to 9 cm is too low for that scale, so it's
drawn level, with a `/` for its last mark: `_______/`.

If the loser stalls on a hump that it would have cleared with a flat in the rise's place, the report
names the rise as the deciding piece. If the hump was too high anyway, the report says so.

## Learning to win

**Levels.** `--level` is `easy`, `medium` or `hard`, for each side that the computer plays. A move
is one offer or placing, and the computer ranks all its n allowed moves, best first. At `hard`, the
default, it plays the best. At `medium` it passes over the best (n − 1) / 4, and at `easy` the best
(n − 1) / 2, rounded down, and plays the next. Hints, and the two slots that it names with an offer,
stay at full strength.

**The turning point.** You have a *sure win* when you can win this race whatever the other builder
does. A draw isn't a win, and the margin doesn't matter. Every race report ends with the last move
by which a builder who didn't win gave up a sure win, and all the moves that would have kept it:

    Red gave up a sure win in turn 6, by offering H.
    What would have kept it: A B C

If there was no such move, it has a line like `Red never had a sure win.` for each builder who
didn't win. The search is exact from the first move on, and only runs if you ask for the report.

**Practice.** If the turning point was a person's move, you're then asked
`Try again from turn 6? (Y/n)`. A yes takes the game back to just before that move, with the same
builders and level. It's played, raced and reported like any game, but doesn't count in the match.
Its own turning point may be one of the moves carried over, and you can retry as often as you like.
Then the match goes on from where it was, or the program ends if that was the return race.

## What's proved

**Building**
- No piece is on the ramps twice, and a placed piece is never moved or replaced.
- The builder who didn't offer a piece places it, and then picks the next. Any unused piece may be
  offered and any free slot chosen. A move that's accepted from a player, or chosen by the computer
  at any level, is one that the rules allow.
- Both ramps race with all four sections, each holding the piece that was put there.
- Putting a rise in a box changes piece H and no other, and the return race has the first race's
  box.

**Racing**
- A ball never gets through a section that reaches its starting height, and nothing else stops it.
- After the launch and each section, the ball is as deep as the track is there. After a rise of
  N cm, it's N cm higher than before.
- The launch and each section take the time that the formulas in src/gravity.stet give, and the
  finishing time is their total. That those formulas are good physics is only tested.
- A side wins exactly when its ball finishes, and the other finishes later or not at all. Each
  straight stretch is rounded to the microsecond, which can reverse a race that's about that close.
- The wider win takes a match, and a win by a stall is the widest.
- A report is made from the race that has just been run.
- The piece that's blamed for a stall is an earlier rise exactly when the ball stalled on a hump
  that it would have cleared with a flat in that rise's place. Otherwise it's the piece that the
  ball stalled on.

**The computer**
- It judges ramps by the final race's own timing. It counts every way to fill the free slots once,
  as the win, loss or draw that it would really be.
- A ramp's mean time covers every way to fill that ramp in which the ball finishes. The computer
  sees a risk of a stall exactly when some way to fill it stops the ball.
- At `hard`, in the first four turns it plays by those counts. It places a piece where its wins minus
  its losses are greatest, and offers the piece whose best slot gives the placer least.
- At `hard`, in the last four turns it plays perfectly: it wins the race as widely, or loses it as
  narrowly, as can be guaranteed.
- It ranks all its allowed moves and no others, best first: by the counts in the first four turns,
  and by the margin that it can guarantee in the last four. Each level passes over just as many as
  "Levels" says, above.
- To compare keeping a piece with giving it, it takes a free slot on each ramp that isn't full, with
  that slot's own counts and times. In the first four turns, each is the placer's best on its ramp.

**The turning point and practice**
- The turning point is the last move by which a builder who didn't win gave up a sure win, judged
  over every way to play on, by the real race's timing.
- Each move in its list keeps the sure win, and no other move there does.
- If there's no turning point, a builder who didn't win had no sure win at any time in the game.
- Practice starts just before the latest game's turning point, and only if that was a person's move.
  It has the same builders and level, and keeps the earlier moves. Telling a person's side from the
  computer's is only tested.
- A match is decided by its first race and its return race, whatever was practiced.

These proofs cover what the program works out. What it then prints, including hints and reports, is
only tested. Timing a ball is proved never to crash or hang. The searches are proved right whenever
they give an answer, but not that they always give one.

## What's only tested

- The physics. Times are compared with a step-by-step model and with Newton's laws, to two
  microseconds a section for any piece that a box can hold, and speeds and track lengths with
  Newton's laws.
- That a ramp's mean time over the ways to fill it is also its mean over all the possible races.
- How the computer breaks a tie in its ranking, and that in the last four turns, the two slots that
  it names are each the best on their ramp.
- That `--level` reaches the computer's moves, and not the hints or the two slots that it names.
- That the builders swap jobs for the return race.
- That `--rise` reaches the box, and that the piece it replaces is a flat.
- The order of a turning point's list, when a retry is offered, and that a report takes under three
  seconds.
- The deal, the deciding piece when both balls finish, and where the winner took the lead.
- That a hint says why exactly when it advises the slot with fewer wins.
- That the picture draws no slope or rise like a flat, and shows whether a rise reaches the start.
  That's tried with every height of rise in every slot.
- Reading what's typed, the loop that joins the moves into a game, and all that's printed. One test
  plays random games through the whole program, and checks that the race and its report are for the
  pieces that the screen showed.

It's also checked at run time that each move is allowed, and that the ramps are complete before a
race.
