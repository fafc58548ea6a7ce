// Why a list of bits and outcomes can stand in for the layouts themselves.
part of forecast

spec fn bit(game: Game, held: PieceId?) -> Int {
  opaque

  claim 0 <= result < 1024

  if held is some(id) and not game.is_used(id) { 1 << id } else { 0 }
}

// What `Completion.taken` should hold for a layout: a bit for each piece that came from the box.
spec fn mask(game: Game, layout: Layout) -> Int {
  opaque

  claim 0 <= result < 1024

  bit(game, layout[0]) | bit(game, layout[1]) | bit(game, layout[2]) | bit(game, layout[3])
}

spec fn completion(game: Game, layout: Layout) -> Completion {
  Completion { taken: mask(game, layout), outcome: possible.outcome(game, layout) }
}

spec fn timed(game: Game, layouts: [Layout]) -> [Completion] {
  layouts.map(layout => completion(game, layout))
}

// A piece's bit says whether the layout has it, and adding the piece sets just that bit.
proof fn taking_a_piece(game: Game, layout: Layout, section: Section, id: PieceId) {
  require layout[section] is none, not game.is_used(id)
  claim ((mask(game, layout) & (1 << id)) != 0) == layout.has(id)
  claim mask(game, possible.with_piece(layout, section, id)) == mask(game, layout) | (1 << id)

  filled = possible.with_piece(layout, section, id)
  prove bit(game, layout[section]) == 0 and bit(game, filled[section]) == 1 << id
  in_any_order(
    bit(game, layout[0]),
    bit(game, layout[1]),
    bit(game, layout[2]),
    bit(game, layout[3]),
    1 << id,
  )
  prove mask(game, filled) == mask(game, layout) | (1 << id) by { cases section }
}

proof fn in_any_order(a: Int, b: Int, c: Int, d: Int, new: Int) {
  require 0 <= a < 1024, 0 <= b < 1024, 0 <= c < 1024, 0 <= d < 1024, 0 <= new < 1024
  claim if a == 0 { (new | b | c | d) == (a | b | c | d | new) }
  claim if b == 0 { (a | new | c | d) == (a | b | c | d | new) }
  claim if c == 0 { (a | b | new | d) == (a | b | c | d | new) }
  claim if d == 0 { (a | b | c | new) == (a | b | c | d | new) }
}
