// What gravity gives a rolling ball, as the claims on `physics.roll` state it. None of this is
// built, and it shares no arithmetic with the code that it judges.
//
// Depths and widths are in centimeters. Lengths, speeds and times are rounded to the nearest
// micrometer, micrometer a second and microsecond.
import ./track { Piece, section_width }

// The whole number that's nearest to the square root.
pub spec fn root(square: Int) -> Int {
  opaque

  claim result >= 0
  claim (result > 0) == (square > 0)
  claim if square > 0 {
    result * result - result < square <= result * result + result
  }

  if square <= 0 { return 0 }
  below = root(square - 1)
  if square <= below * below + below { below } else { below + 1 }
}

// A solid ball's energy is 7/10 m v², and all of it comes from its fall, m g h.
pub spec fn speed(depth: Int) -> Int { root(10 * 9_800_000 * (depth * 10_000) / 7) }

pub spec fn length(width: Int, fall: Int) -> Int {
  root((width * width + fall * fall) * 100_000_000)
}

// The time from one depth to another is the length over the mean of the two speeds.
pub spec fn straight_time(width: Int, from: Int, to: Int) -> Int {
  nearest_quotient(2_000_000 * length(width, to - from), speed(from) + speed(to))
}

pub spec fn nearest_quotient(top: Int, bottom: Int) -> Int {
  claim if top >= 0 and bottom > 0 { -bottom <= 2 * (result * bottom - top) <= bottom }

  if bottom > 0 { (top + bottom / 2) / bottom } else { 0 }
}

// For a ball that enters the piece at this depth, and gets over it.
pub spec fn piece_time(piece: Piece, depth: Int) -> Int {
  opaque

  match piece {
    :slope(height) => straight_time(section_width, depth, depth + height)
    :flat => straight_time(section_width, depth, depth)
    :hump(height) => 2 * straight_time(section_width / 2, depth - height, depth)
    // Going up takes as long as coming down the same stretch.
    :rise(height) => straight_time(section_width, depth - height, depth)
  }
}

// No ramp is as deep as this, where a ball still goes at under 12 m/s.
const out_of_reach = 1000

pub proof fn every_piece_takes_time(piece: Piece, depth: Int) {
  require piece.climb() < depth <= out_of_reach and depth + piece.descent() <= out_of_reach
  claim piece_time(piece, depth) > 0

  exit = depth + piece.descent()
  every_straight_takes_time(section_width, min(depth, exit), max(depth, exit))

  // A hump is two of these halves.
  every_straight_takes_time(section_width / 2, depth - piece.climb(), depth)
}

proof fn every_straight_takes_time(width: Int, from: Int, to: Int) {
  require width > 0 and 0 < from <= to <= out_of_reach
  claim straight_time(width, from, to) > 0

  prove 0 < speed(from) < 12_000_000
  prove 0 < speed(to) < 12_000_000
}
