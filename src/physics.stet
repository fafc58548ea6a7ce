// The one timing calculation. A solid ball rolls without slipping, never leaves the track and loses
// no energy, so its speed depends only on its depth below the start.
//
// It's all in whole micrometers and microseconds, so that a dead heat is exact on any machine.
import ./gravity
import ./track { Piece, Ramp, Section, launch_drop, launch_width, section_width, sections }

pub const million = 1_000_000
pub const micrometers_per_cm = 10_000

// A finish holds the time. A ball that stalls rolls back from the hump or rise in that section.
pub type Outcome = finished(Int) | stalled(Section)

pub fn Outcome.time(self) -> Int? {
  if self is :finished(time) { time } else { none }
}

// The ball at one point of its run.
pub data Split {
  depth: Int,     // centimeters below the start
  distance: Int,  // micrometers along the track
  time: Int,      // microseconds since the start
}

pub const start = Split { depth: 0, distance: 0, time: 0 }

// Only `roll` can make one of these. Split i is where the ball enters section i, and a ball that
// finishes has one more, at the finish line.
pub type Run { pub readonly splits: List<Split>, pub readonly outcome: Outcome }

// In micrometers a second.
pub fn Split.speed(self) -> Int { speed_at(@depth) }

// For a rolling ball, v² = 10/7 g h. With g = 9.8 m/s², that's 14 h.
fn speed_at(depth: Int) -> Int {
  claim result == gravity.speed(depth)

  nearest_root(14 * million * depth * micrometers_per_cm)
}

fn nearest_root(square: Int) -> Int {
  claim result == gravity.root(square)

  ((4 * square).isqrt() + 1) / 2
}

// The acceleration on a straight stretch is constant, so the mean speed is that of its two ends.
fn Split.after_straight(self, width: Int, descent: Int) -> Split {
  claim result.depth == @depth + descent
  claim result.time == @time + gravity.straight_time(width, @depth, @depth + descent)

  depth = @depth + descent
  length = nearest_root((width * width + descent * descent) * micrometers_per_cm.pow(2))
  speed_sum = speed_at(@depth) + speed_at(depth)
  elapsed = (2 * length * million + speed_sum / 2) / speed_sum
  Split { depth, distance: @distance + length, time: @time + elapsed }
}

// Returns none if the ball can't get over the piece. It would come to rest on a top that's level
// with the start, so that stops it too.
fn Split.after_piece(self, piece: Piece) -> Split? {
  claim if @depth > 0 { (result is none) == (piece.climb() >= @depth) }
  claim if result is some(exit) { exit.depth == @depth + piece.descent() }
  claim if result is some(exit) { exit.time == @time + gravity.piece_time(piece, @depth) }

  match piece {
    :hump(height) | :rise(height) if height >= @depth => none
    :slope(_) | :flat | :rise(_) => @after_straight(section_width, piece.descent())
    :hump(height) => {
      crest = @after_straight(section_width / 2, -height)
      crest.after_straight(section_width / 2, height)
    }
  }
}

// How far below the start the track is after this many sections, going by the ramp's shape alone.
spec fn track_depth(ramp: Ramp, passed: Int) -> Int {
  require 0 <= passed <= sections

  launch_drop + ramp[..passed].sum(piece => piece.descent())
}

// Whether all of a section lies below the start.
spec fn is_below_start(ramp: Ramp, section: Section) -> Bool {
  ramp[section].climb() < track_depth(ramp, section)
}

// Whether the ball gets to the end of a section, going by the ramp's shape alone.
pub spec fn gets_through(ramp: Ramp, last: Section) -> Bool {
  every section in 0..=last { is_below_start(ramp, section) }
}

pub fn roll(ramp: Ramp) -> Run {
  claim never panics
  claim terminates

  // The ball gets through every section, or just those before the one where it stalls.
  claim match result.outcome {
    :finished(_) => result.splits.size == sections + 1
    :stalled(section) => result.splits.size == section + 1
  }

  // It never gets through a section that reaches its starting height, and nothing else stops it.
  claim every section: Section {
    if section + 1 < result.splits.size { is_below_start(ramp, section) }
  }

  claim if result.outcome is :stalled(section) { not is_below_start(ramp, section) }
  claim every section: Section {
    gets_through(ramp, section) == (section + 1 < result.splits.size)
  }

  claim every split in result.splits { split.depth > 0 }

  // The ball is always as deep as the track is.
  claim every passed, split in result.splits { split.depth == track_depth(ramp, passed) }

  // A ball that gets up a rise ends that much higher than it began.
  claim every section in 0..result.splits.size - 1 {
    if ramp[section] is :rise(height) {
      result.splits[section + 1].depth == result.splits[section].depth - height
    }
  }

  // The launch and each section take the time that gravity gives, and the finish is the last split.
  claim result.splits[0].time == gravity.straight_time(launch_width, 0, launch_drop)
  claim every section in 0..result.splits.size - 1 {
    result.splits[section + 1].time - result.splits[section].time
      == gravity.piece_time(ramp[section], result.splits[section].depth)
  }

  claim if result.outcome is :finished(time) { time == result.splits[sections].time }

  // No piece is free, or turns the clock back.
  claim every section in 0..result.splits.size - 1 {
    result.splits[section].time < result.splits[section + 1].time
  } by {
    gravity.every_piece_takes_time(ramp[section], result.splits[section].depth)
  }

  var ball = start.after_straight(launch_width, launch_drop)
  var splits: List<Split> = [ball]
  for section, piece in ramp {
    invariant splits.size == section + 1 and ball == splits[section]
    invariant 0 < ball.depth <= launch_drop + section * track.max_height
    invariant every passed, split in splits { split.depth == track_depth(ramp, passed) }
    invariant every split in splits { 0 < split.depth <= launch_drop + section * track.max_height }
    invariant every done in 0..section { is_below_start(ramp, done) }
    invariant every done in 0..section {
      splits[done + 1].time - splits[done].time
        == gravity.piece_time(ramp[done], splits[done].depth)
    }

    ball = ball.after_piece(piece) else return Run { splits, outcome: :stalled(section) }
    splits.push(ball)
  }

  Run { splits, outcome: :finished(ball.time) }
}

pub spec fn with_flat(ramp: Ramp, section: Section) -> Ramp {
  var changed = ramp
  changed[section] = :flat
  changed
}

// With a flat in place of a rise that it got up, a ball gets to any section that it did before, and
// is deeper there by the rise's height.
pub proof fn a_flat_saves_the_climb(ramp: Ramp, rise: Section, later: Section) {
  require rise < later, gets_through(ramp, later - 1)
  claim if ramp[rise] is :rise(height) {
    gets_through(with_flat(ramp, rise), later)
      == (ramp[later].climb() < track_depth(ramp, later) + height)
  }

  prove every section: Section {
    track_depth(with_flat(ramp, rise), section)
      == track_depth(ramp, section) - if section > rise { ramp[rise].descent() } else { 0 }
  } by {
    cases section
  }
}
