// Every way to complete a half-built ramp, as the claims on `forecast` state it. None of this is
// built.
import ./deal { PieceId }
import ./game { Game, Layout, ramp_of, ramps_share_no_piece, slots_differ }
import ./physics { Outcome }
import ./race { Side, Slot }
import ./track { Ramp, Section, sections }

// Whether `full` keeps the layout's pieces, and has a different piece from the box in each free
// slot.
pub spec fn completes(full: Layout, layout: Layout, box: [PieceId]) -> Bool {
  every section: Section { fills(full, layout, box, section) }
}

pub spec fn fills(full: Layout, layout: Layout, box: [PieceId], section: Section) -> Bool {
  if layout[section] is not none { return full[section] == layout[section] }
  id = full[section] else return false
  box.has(id) and every other: Section { other == section or full[other] != id }
}

pub spec fn layouts(game: Game, side: Side) -> [Layout] {
  opaque

  fillings(game.layout(side), game.unused_pieces(), game.unused_pieces().size)
}

// `layouts` lists each completion once, and nothing else.
pub proof fn layouts_are_exact(game: Game, side: Side, full: Layout) {
  claim layouts(game, side).count_of(full)
    == if completes(full, game.layout(side), game.unused_pieces()) { 1 } else { 0 }

  each_is_listed_once(full, game.layout(side), game.unused_pieces(), game.unused_pieces().size)
}

// The completions whose first free slot gets one of the first `tried` pieces in the box.
pub spec fn fillings(layout: Layout, box: [PieceId], tried: Int) -> [Layout] {
  decreases (layout.count_of(none), max(tried, 0))

  section = layout.find(none) else return [layout]
  id = box.get(tried - 1) else return []
  earlier = fillings(layout, box, tried - 1)
  if layout.has(id) {
    earlier
  } else {
    earlier + fillings(with_piece(layout, section, id), box, box.size)
  }
}

pub spec fn with_piece(layout: Layout, section: Section, id: PieceId) -> Layout {
  var filled = layout
  filled[section] = id
  filled
}

// A completion is listed under the piece in its first free slot, and the box has that piece once.
proof fn each_is_listed_once(full: Layout, layout: Layout, box: [PieceId], tried: Int) {
  require 0 <= tried <= box.size, every id: PieceId { box.count_of(id) <= 1 }
  decreases (layout.count_of(none), tried)
  claim fillings(layout, box, tried).count_of(full)
    == if completes(full, layout, box) and starts_within(full, layout, box[..tried]) {
      1
    } else {
      0
    }

  if layout.find(none) is some(section) and tried > 0 {
    id = box[tried - 1]
    filled = with_piece(layout, section, id)
    each_is_listed_once(full, layout, box, tried - 1)
    each_is_listed_once(full, filled, box, box.size)
    prove box.count_of(id) <= 1
    prove not box[..tried - 1].has(id)
  }
}

spec fn starts_within(full: Layout, layout: Layout, ids: [PieceId]) -> Bool {
  section = layout.find(none) else return true
  full[section] is some(id) and ids.has(id)
}

// The ramp that `Game.race` makes of a full layout.
pub spec fn ramp(game: Game, layout: Layout) -> Ramp {
  if layout.has(none) { [:flat; sections] } else { ramp_of(layout, game.pieces) }
}

pub spec fn outcome(game: Game, layout: Layout) -> Outcome {
  physics.roll(ramp(game, layout)).outcome
}

// Whether no piece is on both ramps.
pub spec fn are_apart(red: Layout, blue: Layout) -> Bool {
  opaque

  every id: PieceId { not (red.has(id) and blue.has(id)) }
}

// How many different final races the game could still end in.
pub spec fn races(game: Game) -> Int { races_between(layouts(game, :red), layouts(game, :blue)) }

pub spec fn races_between(reds: [Layout], blues: [Layout]) -> Int {
  reds.sum(red => races_against(red, blues))
}

pub spec fn races_against(red: Layout, blues: [Layout]) -> Int {
  blues.count(blue => are_apart(red, blue))
}

// How many of those races the side wins.
pub spec fn wins(game: Game, side: Side) -> Int {
  wins_between(game, side, layouts(game, :red), layouts(game, :blue))
}

pub spec fn wins_between(game: Game, side: Side, reds: [Layout], blues: [Layout]) -> Int {
  reds.sum(red => wins_against(game, side, red, blues))
}

pub spec fn wins_against(game: Game, side: Side, red: Layout, blues: [Layout]) -> Int {
  blues.count(blue => is_won(game, side, red, blue))
}

pub spec fn is_won(game: Game, side: Side, red: Layout, blue: Layout) -> Bool {
  opaque

  are_apart(red, blue) and race.winner(outcome(game, red), outcome(game, blue)) == side
}

// How the side's ball ends up, on each completion of its ramp.
pub spec fn outcomes(game: Game, side: Side) -> [Outcome] {
  layouts(game, side).map(layout => outcome(game, layout))
}

pub spec fn keeps(later: Layout, layout: Layout) -> Bool {
  every section: Section { layout[section] is none or later[section] == layout[section] }
}

// However the game goes on, its final race is one of those above, with the same times and winner.
pub proof fn the_real_race_is_counted(game: Game, final: Game, side: Side) {
  require final.is_complete(), final.pieces == game.pieces
  require keeps(final.red, game.red), keeps(final.blue, game.blue)
  claim layouts(game, side).has(final.layout(side)) and are_apart(final.red, final.blue)
  claim final.race().run(side).outcome == outcome(game, final.layout(side))
  claim (final.race().winner() == side) == is_won(game, side, final.red, final.blue)

  layouts_are_exact(game, side, final.layout(side))
  prove every id: PieceId { not (final.red.has(id) and final.blue.has(id)) } by {
    ramps_share_no_piece(final, id)
  }

  prove every section: Section {
    fills(final.layout(side), game.layout(side), game.unused_pieces(), section)
  } by {
    slot_is_filled(game, final, Slot { side, section })
  }
}

proof fn slot_is_filled(game: Game, final: Game, slot: Slot) {
  require final.is_complete()
  require keeps(final.red, game.red), keeps(final.blue, game.blue)
  claim fills(final.layout(slot.side), game.layout(slot.side), game.unused_pieces(), slot.section)

  if game.piece_at(slot) is none and final.piece_at(slot) is some(id) {
    ramps_share_no_piece(final, id)
    prove every section: Section {
      section == slot.section or final.layout(slot.side)[section] != id
    } by {
      slots_differ(final, slot, Slot { ..slot, section })
    }

    prove not game.is_used(id)
    prove game.unused_pieces().has(id)
  }
}
