// The one timing calculation. A solid ball rolls without slipping, never leaves the track and loses
// no energy, so its speed depends only on its depth below the start.
//
// It's all in whole micrometers and microseconds, so that a dead heat is exact on any machine.
import ./track { Piece, Ramp, Section, launch_drop, launch_width, section_width, sections }

pub const million = 1_000_000
pub const micrometers_per_cm = 10_000

// A finish holds the time. A ball that stalls rolls back from the hump in that section.
pub type Outcome = finished(Int) | stalled(Section)

pub fn Outcome.time(self) -> Int? {
  if self is :finished(time) { time } else { none }
}

// The ball at one point of its run.
pub data Split {
  depth: Int,     // centimeters below the start
  distance: Int,  // micrometers along the track
  time: Int,      // microseconds since the start
}

pub const start = Split { depth: 0, distance: 0, time: 0 }

// Only `roll` can make one of these. Split i is where the ball enters section i, and a ball that
// finishes has one more, at the finish line.
pub type Run { pub readonly splits: List<Split>, pub readonly outcome: Outcome }

// In micrometers a second.
pub fn Split.speed(self) -> Int { speed_at(@depth) }

// For a rolling ball, v² = 10/7 g h. With g = 9.8 m/s², that's 14 h.
fn speed_at(depth: Int) -> Int { nearest_root(14 * million * depth * micrometers_per_cm) }

fn nearest_root(square: Int) -> Int { ((4 * square).isqrt() + 1) / 2 }

// The acceleration on a straight stretch is constant, so the mean speed is that of its two ends.
fn Split.after_straight(self, width: Int, descent: Int) -> Split {
  depth = @depth + descent
  length = nearest_root((width * width + descent * descent) * micrometers_per_cm.pow(2))
  speed_sum = speed_at(@depth) + speed_at(depth)
  elapsed = (2 * length * million + speed_sum / 2) / speed_sum
  Split { depth, distance: @distance + length, time: @time + elapsed }
}

// Returns none if the ball can't get over the piece. It would come to rest on a crest that's level
// with the start, so that stops it too.
fn Split.after_piece(self, piece: Piece) -> Split? {
  match piece {
    :slope(_) | :flat => @after_straight(section_width, piece.descent())
    :hump(height) if height >= @depth => none
    :hump(height) => {
      crest = @after_straight(section_width / 2, -height)
      crest.after_straight(section_width / 2, height)
    }
  }
}

// Whether all of a section lies below the start, going by the ramp's shape alone.
spec fn is_below_start(ramp: Ramp, section: Section) -> Bool {
  ramp[section].rise() < launch_drop + ramp[..section].sum(piece => piece.descent())
}

pub fn roll(ramp: Ramp) -> Run {
  // The ball gets through every section, or just those before the one where it stalls.
  claim match result.outcome {
    :finished(_) => result.splits.size == sections + 1
    :stalled(section) => result.splits.size == section + 1
  }

  // It never gets through a section that reaches its starting height, and nothing else stops it.
  claim every section: Section {
    if section + 1 < result.splits.size { is_below_start(ramp, section) }
  }

  claim if result.outcome is :stalled(section) { not is_below_start(ramp, section) }
  claim every split in result.splits { split.depth > 0 }

  var ball = start.after_straight(launch_width, launch_drop)
  var splits: List<Split> = [ball]
  for section, piece in ramp {
    ball = ball.after_piece(piece) else return Run { splits, outcome: :stalled(section) }
    splits.push(ball)
  }

  Run { splits, outcome: :finished(ball.time) }
}
