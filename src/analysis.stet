// Why a race went as it did: where the lead was taken, and the deciding piece. `report` puts this
// into words.
import ./physics
import ./race { Race, Side, Slot }
import ./track { Piece, Ramp, Section, sections }

// The section in which the winner took the lead for good. A lead counts only where a section ends.
pub fn lead_taken(final: Race, winner: Side) -> Section {
  var section: Section = sections - 1
  while section > 0 and final.standing_after(section - 1) is :ahead(side, _) and side == winner {
    section -= 1
  }

  section
}

// How much longer the winner's track is, in micrometers, in a race that both balls finish. Returns
// none if that's under a centimeter.
pub fn extra_length(final: Race, winner: Side) -> Int? {
  own = final.run(winner).splits[sections].distance
  rival = final.run(winner.other()).splits[sections].distance
  if own - rival >= physics.micrometers_per_cm { own - rival } else { none }
}

// The yardstick for telling which of two pieces stands out.
const ordinary_piece: Piece = :slope(40)

// The deciding piece when both balls finish. It's in the section where swapping the two pieces
// would cost the winner most, and is the one that it would cost more to replace with an ordinary
// piece.
pub fn deciding_slot(final: Race, winner: Side) -> Slot {
  var slots = List<Slot>()
  for section in 0..sections {
    if final.red[section] == final.blue[section] { continue }
    for side in Side.all { slots.push(Slot { side, section }) }
  }

  deciding = slots.min_by(slot => {
    after_swap = swapped(final, slot.section).lead(winner)
    (after_swap, replaced(final, slot, ordinary_piece).lead(winner))
  })

  deciding else panic("ramps that are alike have no winner")
}

pub fn swapped(take final: Race, section: Section) -> Race {
  swap(edit final.red[section], edit final.blue[section])
  final
}

fn replaced(take final: Race, slot: Slot, piece: Piece) -> Race {
  edit ramp = if slot.side is :red { final.red } else { final.blue }
  ramp[slot.section] = piece
  final
}

// Where a ball stalled, how deep it was as it met that piece, and why it didn't get over.
pub data Stall { slot: Slot, depth: Int, cause: Cause }

pub type Cause =
  | too_high                     // the piece reaches the start, and no rise comes before it
  | too_high_anyway(rise: Slot)  // a flat in this earlier rise's place wouldn't have helped
  | slowed_by(rise: Slot)        // a flat in this earlier rise's place would have got it over

// The deciding piece when the loser stalls.
pub fn Stall.deciding_slot(self) -> Slot {
  match @cause {
    :slowed_by(rise) => rise
    :too_high | :too_high_anyway(_) => @slot
  }
}

// Whether one section is a rise and a later one a hump, which the ball would get over with a flat
// in the rise's place.
spec fn is_rise_at_fault(ramp: Ramp, rise: Section, hump: Section) -> Bool {
  rise < hump
    and ramp[rise] is :rise(_)
    and ramp[hump] is :hump(_)
    and physics.gets_through(physics.with_flat(ramp, rise), hump)
}

// Returns none if the side's ball finishes.
pub fn find_stall(final: Race, side: Side) -> Stall? {
  claim match result {
    some(stall) => final.run(side).outcome == :stalled(stall.slot.section)
      and stall.slot.side == side
      and stall.deciding_slot().side == side
    none => final.run(side).outcome is :finished(_)
  }

  // A hump never decides a stall that a flat in the rise's place would have prevented.
  claim if result is some(stall) {
    every rise: Section {
      if is_rise_at_fault(final.ramp(side), rise, stall.slot.section) {
        stall.deciding_slot() != stall.slot
      }
    }
  }

  // Only such a rise decides in place of the piece that the ball stalled on.
  claim if result is some(stall) {
    stall.deciding_slot() == stall.slot
      or is_rise_at_fault(final.ramp(side), stall.deciding_slot().section, stall.slot.section)
  }

  ramp = final.ramp(side)
  run = final.run(side)
  :stalled(at) = run.outcome else return none
  depth = run.splits[at].depth
  prove every rise in 0..at {
    is_rise_at_fault(ramp, rise, at)
      == (ramp[rise] is :rise(height) and ramp[at] is :hump(crest) and crest < depth + height)
  } by {
    physics.a_flat_saves_the_climb(ramp, rise, at)
  }

  var cause: Cause = :too_high
  for section in 0..at {
    :rise(height) = ramp[section] else continue
    rise = Slot { side, section }
    if ramp[at] is :hump(crest) and crest < depth + height {
      cause = :slowed_by(rise)
      break
    }

    if cause is :too_high { cause = :too_high_anyway(rise) }
  }

  Stall { slot: Slot { side, section: at }, depth, cause }
}
