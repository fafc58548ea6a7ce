// Why a list of bits and outcomes can stand in for the layouts themselves.
part of forecast

spec fn bit(game: Game, held: PieceId?) -> Int {
  opaque

  claim 0 <= result < 1024

  if held is some(id) and not game.is_used(id) { 1 << id } else { 0 }
}

// What `Completion.taken` should hold for a layout: a bit for each piece that came from the box.
spec fn mask(game: Game, layout: Layout) -> Int {
  opaque

  claim 0 <= result < 1024

  bit(game, layout[0]) | bit(game, layout[1]) | bit(game, layout[2]) | bit(game, layout[3])
}

spec fn completion(game: Game, layout: Layout) -> Completion {
  Completion { taken: mask(game, layout), outcome: possible.outcome(game, layout) }
}

spec fn timed(game: Game, layouts: [Layout]) -> [Completion] {
  layouts.map(layout => completion(game, layout))
}

// A piece's bit says whether the layout has it, and adding the piece sets just that bit.
proof fn taking_a_piece(game: Game, layout: Layout, section: Section, id: PieceId) {
  require layout[section] is none, not game.is_used(id)
  claim ((mask(game, layout) & (1 << id)) != 0) == layout.has(id)
  claim mask(game, possible.with_piece(layout, section, id)) == mask(game, layout) | (1 << id)

  filled = possible.with_piece(layout, section, id)
  prove bit(game, layout[section]) == 0 and bit(game, filled[section]) == 1 << id
  in_any_order(
    bit(game, layout[0]),
    bit(game, layout[1]),
    bit(game, layout[2]),
    bit(game, layout[3]),
    1 << id,
  )
}

proof fn in_any_order(a: Int, b: Int, c: Int, d: Int, new: Int) {
  require 0 <= a < 1024, 0 <= b < 1024, 0 <= c < 1024, 0 <= d < 1024, 0 <= new < 1024
  claim if a == 0 { (new | b | c | d) == (a | b | c | d | new) }
  claim if b == 0 { (a | new | c | d) == (a | b | c | d | new) }
  claim if c == 0 { (a | b | new | d) == (a | b | c | d | new) }
  claim if d == 0 { (a | b | c | new) == (a | b | c | d | new) }
}

// Two completions share a bit exactly when their layouts share a piece, and their outcomes give the
// winner of the race between those layouts.
proof fn pairing(
  game: Game,
  red_layout: Layout,
  blue_layout: Layout,
  red: Completion,
  blue: Completion,
) {
  require possible.layouts(game, :red).has(red_layout), red == completion(game, red_layout)
  require possible.layouts(game, :blue).has(blue_layout), blue == completion(game, blue_layout)
  claim ((red.taken & blue.taken) == 0) == possible.are_apart(red_layout, blue_layout)
  claim every side: Side {
    possible.is_won(game, side, red_layout, blue_layout)
      == (possible.are_apart(red_layout, blue_layout)
        and race.winner(red.outcome, blue.outcome) == side)
  }

  possible.layouts_are_exact(game, :red, red_layout)
  possible.layouts_are_exact(game, :blue, blue_layout)
  prove every id in 0..10 {
    ((red.taken & (1 << id)) != 0 and (blue.taken & (1 << id)) != 0)
      == (red_layout.has(id) and blue_layout.has(id))
  } by {
    bit_of_mask(game, red_layout, id)
    bit_of_mask(game, blue_layout, id)
    placed_piece_is_not_shared(game, red_layout, blue_layout, id)
  }

  shared_bits(red.taken, blue.taken)
}

proof fn bit_of_mask(game: Game, layout: Layout, id: PieceId) {
  claim ((mask(game, layout) & (1 << id)) != 0) == (layout.has(id) and not game.is_used(id))
}

proof fn placed_piece_is_not_shared(game: Game, red: Layout, blue: Layout, id: PieceId) {
  require possible.completes(red, game.red, game.unused_pieces())
  require possible.completes(blue, game.blue, game.unused_pieces())
  claim if game.is_used(id) { not (red.has(id) and blue.has(id)) }

  if game.is_used(id) and red.find(id) is some(r) and blue.find(id) is some(b) {
    ramps_share_no_piece(game, id)
  }
}

proof fn shared_bits(a: Int, b: Int) {
  require 0 <= a < 1024, 0 <= b < 1024
  claim ((a & b) == 0) == every id in 0..10 { (a & (1 << id)) == 0 or (b & (1 << id)) == 0 } by bits
}
