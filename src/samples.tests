// The ramps, games and helpers that the other tests share.
import random
import ./command
import ./deal { Deal, PieceId, RiseHeight }
import ./game { Game }
import ./history { History }
import ./race { Side, Slot }
import ./track { Ramp, sections }

// These two end at the same depth. The steep one is longer and starts behind, but wins.
pub const steep: Ramp = [:slope(120), :slope(30), :slope(10), :flat]
pub const straight: Ramp = [:slope(40); sections]

// The ball gets over the first hump, and stalls on the second.
pub const blocked: Ramp = [:hump(10), :hump(35), :flat, :flat]

pub type Turns = Int where 0 <= it <= 8

pub const pieces: Deal = [
  :slope(100),
  :slope(80),
  :slope(60),
  :slope(40),
  :slope(20),
  :slope(10),
  :flat,
  :flat,
  :hump(20),
  :hump(40),
]

// A game with the pieces above, in which `picker` is about to offer one.
pub fn built(red: game.Layout, blue: game.Layout, picker: Side = :red) -> Game {
  placed = red.count(id => id is not none) + blue.count(id => id is not none)
  var state = Game(pieces, if placed % 2 == 0 { picker } else { picker.other() })
  for slot in state.free_slots() {
    layout = if slot.side is :red { red } else { blue }
    if layout[slot.section] is some(id) { state = state.after(:offer(id)).after(:place(slot)) }
  }

  state
}

// A random deal after some random turns.
pub fn played(seed: Int, turns: Turns, rise: RiseHeight? = none) -> Game {
  var rng = random.new(seed)
  var state = Game(deal.with_rise(deal.deal(edit rng), rise), Side.all[rng.below(2)])
  for _ in 0..turns {
    id = rng.choice(state.unused_pieces()) else panic("the box outlasts the slots")
    slot = rng.choice(state.free_slots()) else panic("there's a slot for each turn")
    state = state.after(:offer(id)).after(:place(slot))
  }

  state
}

// The pieces that `--box` deals.
pub fn box(number: Int) -> Deal {
  var rng = random.new(number)
  deal.deal(edit rng)
}

// The game that `--box` and `--first` start.
pub fn opening(number: Int, first: Side = :blue) -> Game { Game(box(number), first) }

// Plays both builders' moves, which are written with spaces between them.
pub fn typed(start: Game, moves: Str) -> History {
  var history = History(start)
  for word in moves.words() {
    some(:play(move)) = command.parse(word) else panic("each word is a move")
    history.play(move)
  }

  history
}

// Plays a whole game, in which the last piece takes the last slot.
pub fn finished(start: Game, moves: Str) -> History {
  var history = typed(start, moves)
  [last] = history.game().moves() else panic("one slot is left")
  history.play(last)
  history
}

// For reading a table without its padding.
pub fn single_spaced(text: Str) -> Text { text.words().list().join(" ") }
