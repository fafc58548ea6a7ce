// Who has a sure win, by an exact search from any position. The endgame asks how wide a win can be.
// This asks only whether there is one, so it can stop at the first move that settles that.
import ./deal { Deal, PieceId, box_size }
import ./game { Game, Layout, Move, ramp_of }
import ./physics
import ./race { Side, Slot }
import ./track { Ramp, sections }

// A ball that stalls has no time.
fn finish_time(ramp: Ramp) -> Int? { physics.roll(ramp).outcome.time() }

// This is `race.winner` over again, for one side and on bare times, which are all that the solver
// keeps of a ramp. `sure_win_is_real` proves that the two agree.
fn is_sooner(own: Int?, rival: Int?) -> Bool {
  own is some(time) and not (rival is some(rival_time) and rival_time <= time)
}

// Whether the side can win this race, whatever its rival does.
pub spec fn has_sure_win(game: Game, side: Side) -> Bool {
  decreases game.moves_left()

  if game.is_complete() {
    own = ramp_of(game.layout(side), game.pieces)
    rival = ramp_of(game.layout(side.other()), game.pieces)
    is_sooner(finish_time(own), finish_time(rival))
  } else if game.mover() == side {
    any move: Move {
      game.refusal(move) is none and has_sure_win(game.after(move), side)
    }
  } else {
    every move: Move {
      if game.refusal(move) is none { has_sure_win(game.after(move), side) }
    }
  }
}

// Once the ramps are complete, only the winner of the real race has a sure win.
pub proof fn sure_win_is_real(game: Game, side: Side) {
  require game.is_complete()
  claim has_sure_win(game, side) == (game.race().winner() == side)
}

// A search runs millions of races, so each ramp that a box can make is timed just once. Its time is
// found by its four pieces, in order.
pub type Solver { pub readonly pieces: Deal, times: List<List<List<List<Int?>>>> }
  claim @times == time_every_ramp(@pieces)

pub fn Solver.new(pieces: Deal) -> Solver {
  claim result.pieces == pieces

  Solver { pieces, times: time_every_ramp(pieces) }
}

fn time_every_ramp(pieces: Deal) -> List<List<List<List<Int?>>>> {
  pieces.map(a => pieces.map(b => pieces.map(c => pieces.map(d => finish_time([a, b, c, d])))))
}

fn Solver.time(self, layout: Layout) -> Int? {
  proved require not layout.has(none)
  claim finish_time(ramp_of(layout, @pieces)) returns _
  claim result == finish_time(ramp_of(layout, @pieces))

  [some(a), some(b), some(c), some(d)] = layout else panic("the layout has no free slot")
  @times[a][b][c][d]
}

pub fn Solver.finds_win(self, game: Game, side: Side) -> Bool {
  proved require game.pieces == @pieces
  claim result == has_sure_win(game, side)

  if game.is_complete() {
    return is_sooner(@time(game.layout(side)), @time(game.layout(side.other())))
  }

  // The mover needs just one move that gives the answer they want.
  wanted = game.mover() == side
  if game.offered is none {
    for id in 0..box_size {
      if game.is_used(id) { continue }
      if @finds_win(game.after(:offer(id)), side) == wanted { return wanted }
    }
  } else {
    // The top slots matter most, so trying those of both ramps first saves much of the search.
    for section in 0..sections {
      for owner in Side.all {
        slot = Slot { side: owner, section }
        if game.piece_at(slot) is not none { continue }
        if @finds_win(game.after(:place(slot)), side) == wanted { return wanted }
      }
    }
  }

  not wanted
}
