// The rules of building. One builder picks a piece and the other places it, and then they swap.
import ./deal { Deal, PieceId, box_size }
import ./race { Race, Side, Slot }
import ./track { Ramp, Section, sections }

// A ramp that's being built. A free slot holds none.
pub type Layout = [PieceId?; sections]

pub type Move = offer(PieceId) | place(Slot)
pub type Refusal = ramps_complete | must_offer | must_place | piece_used | slot_taken

pub type Game {
  pub readonly pieces: Deal,
  pub readonly red: Layout,
  pub readonly blue: Layout,
  pub readonly picker: Side,
  pub readonly offered: PieceId?,
}
  // No piece is on the ramps twice, and the one on offer isn't on them yet.
  claim every a: Slot {
    every b: Slot {
      if a != b and @piece_at(a) is not none { @piece_at(a) != @piece_at(b) }
    }
  }
  claim if @offered is not none {
    every slot: Slot { @piece_at(slot) != @offered }
  }

pub fn Game.new(pieces: Deal, first_picker: Side) -> Game {
  claim result.pieces == pieces and result.picker == first_picker and result.offered is none
  claim every slot: Slot { result.piece_at(slot) is none }

  empty: Layout = [none; sections]
  Game { pieces, red: empty, blue: empty, picker: first_picker, offered: none }
}

pub fn Game.layout(self, side: Side) -> Layout {
  if side is :red { @red } else { @blue }
}

pub fn Game.piece_at(self, slot: Slot) -> PieceId? { @layout(slot.side)[slot.section] }

pub fn Game.is_used(self, id: PieceId) -> Bool { @red.has(id) or @blue.has(id) }

pub fn Game.is_complete(self) -> Bool { not @red.has(none) and not @blue.has(none) }

// Each turn fills one slot.
pub spec fn Game.turns_left(self) -> Int { @red.count_of(none) + @blue.count_of(none) }

// The first turn is turn 1.
pub fn Game.turn(self) -> Int { 2 * sections - @free_slots().size + 1 }

// A turn is two moves: an offer, and then a placing.
pub spec fn Game.moves_left(self) -> Int {
  2 * @turns_left() - if @offered is none { 0 } else { 1 }
}

// The builder who has to decide next.
pub fn Game.mover(self) -> Side {
  if @offered is none { @picker } else { @picker.other() }
}

// The pieces that aren't on a ramp, including the one on offer.
pub fn Game.unused_pieces(self) -> List<PieceId> {
  claim every id: PieceId {
    result.count_of(id) == if @is_used(id) { 0 } else { 1 }
  }

  var unused = List<PieceId>()
  for id in 0..box_size {
    invariant every other: PieceId {
      unused.count_of(other) == if other < id and not @is_used(other) { 1 } else { 0 }
    }

    if not @is_used(id) { unused.push(id) }
  }

  unused
}

pub fn Game.free_slots(self) -> List<Slot> {
  claim every slot: Slot { result.has(slot) == (@piece_at(slot) is none) }
  claim result.size == @turns_left()

  var free = List<Slot>()
  for side in Side.all {
    for section, id in @layout(side) {
      if id is none { free.push(Slot { side, section }) }
    }
  }

  free
}

// What the mover may do, until the ramps are complete.
pub fn Game.moves(self) -> List<Move> {
  claim if not @is_complete() {
    every move: Move { result.has(move) == (@refusal(move) is none) }
  }

  if @offered is none { return @unused_pieces().map(id => Move.offer(id)) }
  @free_slots().map(slot => Move.place(slot))
}

pub fn Game.refusal(self, move: Move) -> Refusal? {
  if @is_complete() { return :ramps_complete }

  match move {
    :offer(_) if @offered is not none => :must_place
    :offer(id) => if @is_used(id) { :piece_used } else { none }
    :place(_) if @offered is none => :must_offer
    :place(slot) => if @piece_at(slot) is not none { :slot_taken } else { none }
  }
}

pub fn Game.after(self, move: Move) -> Game {
  require @refusal(move) is none

  claim never panics
  claim result.pieces == @pieces

  // Every move brings the race nearer.
  claim 0 <= result.moves_left() == @moves_left() - 1

  // An offer changes neither ramp, and it's the other builder who places it.
  claim if move is :offer(id) {
    result.offered == id
      and result.mover() != @mover()
      and result.red == @red
      and result.blue == @blue
  }

  // The piece on offer goes into the chosen slot, and whoever placed it picks next.
  claim if move is :place(chosen) {
    result.offered is none and result.picker == @mover() and every slot: Slot {
      result.piece_at(slot) == if slot == chosen { @offered } else { @piece_at(slot) }
    }
  }

  // No piece is ever moved or replaced.
  claim every slot: Slot {
    if @piece_at(slot) is not none { result.piece_at(slot) == @piece_at(slot) }
  }

  match move {
    :offer(id) => Game { ..self, offered: id }
    :place(slot) => {
      var red = @red, blue = @blue
      if slot.side is :red { red[slot.section] = @offered } else { blue[slot.section] = @offered }
      Game { pieces: @pieces, red, blue, picker: @picker.other(), offered: none }
    }
  }
}

// Until the ramps are complete, any unused piece may be offered, and put in any free slot.
pub proof fn every_fair_move_is_allowed(game: Game, id: PieceId, slot: Slot) {
  require game.piece_at(slot) is none
  claim if game.offered is not none { game.refusal(:place(slot)) is none }
  claim if game.offered is none
      and every section in 0..sections { game.red[section] != id and game.blue[section] != id } {
    game.refusal(:offer(id)) is none
  }
}

// No piece is on both ramps.
pub proof fn ramps_share_no_piece(game: Game, id: PieceId) {
  claim not (game.red.has(id) and game.blue.has(id))

  if game.red.find(id) is some(on_red) and game.blue.find(id) is some(on_blue) {
    red = Slot { side: :red, section: on_red }
    blue = Slot { side: :blue, section: on_blue }
    slots_differ(game, red, blue)
  }
}

pub proof fn slots_differ(game: Game, a: Slot, b: Slot) {
  claim a == b or game.piece_at(a) is none or game.piece_at(a) != game.piece_at(b)
}

pub fn Game.race(self) -> Race {
  require @is_complete()

  // Every section of both ramps is filled, with the piece that was put there.
  claim every slot: Slot {
    @piece_at(slot) is some(id) and result.ramp(slot.side)[slot.section] == @pieces[id]
  }

  // Nobody races on the other builder's ramp.
  claim every section: Section {
    @red[section] is some(id) and result.red[section] == @pieces[id]
  }

  claim every section: Section {
    @blue[section] is some(id) and result.blue[section] == @pieces[id]
  }

  Race { red: ramp_of(@red, @pieces), blue: ramp_of(@blue, @pieces) }
}

pub fn ramp_of(layout: Layout, pieces: Deal) -> Ramp {
  require not layout.has(none)

  claim every section: Section {
    layout[section] is some(id) and result[section] == pieces[id]
  }

  var ramp: Ramp = [:flat; sections]
  for section, id in layout {
    ramp[section] = pieces[id else panic("the layout has no free slot")]
  }

  ramp
}
