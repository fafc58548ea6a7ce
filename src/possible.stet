// Every way to complete a half-built ramp, as the claims on `forecast` state it. None of this is
// built.
import ./deal { PieceId }
import ./game { Game, Layout, ramp_of }
import ./physics { Outcome }
import ./race { Side }
import ./track { Ramp, Section, sections }

// Whether `full` keeps the layout's pieces, and has a different piece from the box in each free
// slot.
pub spec fn completes(full: Layout, layout: Layout, box: [PieceId]) -> Bool {
  every section: Section {
    if layout[section] is none {
      full[section] is some(id)
        and box.has(id)
        and every other: Section { other == section or full[other] != id }
    } else {
      full[section] == layout[section]
    }
  }
}

pub spec fn layouts(game: Game, side: Side) -> [Layout] {
  fillings(game.layout(side), game.unused_pieces(), game.unused_pieces().size)
}

// `layouts` lists each completion once, and nothing else.
pub proof fn layouts_are_exact(game: Game, side: Side, full: Layout) {
  claim layouts(game, side).count_of(full)
    == if completes(full, game.layout(side), game.unused_pieces()) { 1 } else { 0 }

  each_is_listed_once(full, game.layout(side), game.unused_pieces(), game.unused_pieces().size)
}

// The completions whose first free slot gets one of the first `tried` pieces in the box.
pub spec fn fillings(layout: Layout, box: [PieceId], tried: Int) -> [Layout] {
  decreases (layout.count_of(none), max(tried, 0))

  section = layout.find(none) else return [layout]
  id = box.get(tried - 1) else return []
  earlier = fillings(layout, box, tried - 1)
  if layout.has(id) {
    earlier
  } else {
    earlier + fillings(with_piece(layout, section, id), box, box.size)
  }
}

pub spec fn with_piece(layout: Layout, section: Section, id: PieceId) -> Layout {
  var filled = layout
  filled[section] = id
  filled
}

proof fn each_is_listed_once(full: Layout, layout: Layout, box: [PieceId], tried: Int) {
  require 0 <= tried <= box.size, every id: PieceId { box.count_of(id) <= 1 }
  decreases (layout.count_of(none), tried)
  claim fillings(layout, box, tried).count_of(full)
    == if completes(full, layout, box) and starts_within(full, layout, box[..tried]) {
      1
    } else {
      0
    }

  if layout.find(none) is some(section) and tried > 0 {
    id = box[tried - 1]
    filled = with_piece(layout, section, id)
    each_is_listed_once(full, layout, box, tried - 1)
    each_is_listed_once(full, filled, box, box.size)
    prove box[..tried] == box[..tried - 1] + [id]
    prove box.count_of(id) <= 1
    prove not box[..tried - 1].has(id)
    one_slot_at_a_time(full, layout, box, section, id)
    prove if completes(full, filled, box) { starts_within(full, filled, box[..box.size]) }
  } else if not layout.has(none) {
    prove completes(full, layout, box) == (full == layout)
  }
}

spec fn starts_within(full: Layout, layout: Layout, ids: [PieceId]) -> Bool {
  section = layout.find(none) else return true
  full[section] is some(id) and ids.has(id)
}

proof fn one_slot_at_a_time(
  full: Layout,
  layout: Layout,
  box: [PieceId],
  section: Section,
  id: PieceId,
) {
  require layout[section] is none, box.has(id)
  claim (completes(full, layout, box) and full[section] == id)
    == (not layout.has(id) and completes(full, with_piece(layout, section, id), box))
}

// The ramp that `Game.race` makes of a full layout.
pub spec fn ramp(game: Game, layout: Layout) -> Ramp {
  if layout.has(none) { [:flat; sections] } else { ramp_of(layout, game.pieces) }
}

pub spec fn outcome(game: Game, layout: Layout) -> Outcome {
  physics.roll(ramp(game, layout)).outcome
}
