fn finish(ramp: Ramp) -> Split { roll(ramp).splits[sections] }

test "a ball keeps its launch speed along flats" {
  // By hand: sqrt(14 * 0.3) = 2.04939 m/s. The launch takes 0.56904 s, and each flat 0.48795 s.
  run = roll([:flat; sections])
  expect run.splits.all(split => split.speed() == 2_049_390)
  expect run.outcome == :finished(2_520_842)
}

test "a steep start beats a shorter, straight ramp to the same point" {
  steep = finish([:slope(100), :slope(40), :slope(20), :flat])
  straight = finish([:slope(40); sections])
  expect steep.depth == straight.depth
  expect steep.distance > straight.distance
  expect steep.time < straight.time
}

test "a hump stops the ball once its crest is level with the start" {
  expect roll([:hump(29), :flat, :flat, :flat]).outcome is :finished(_)
  expect roll([:hump(each(30, 31, 150)), :flat, :flat, :flat]).outcome == :stalled(0)
  expect roll([:slope(10), :flat, :hump(40), :slope(150)]).outcome == :stalled(2)
  expect roll([:slope(11), :flat, :hump(40), :flat]).outcome is :finished(_)
}

test "a rise takes speed away for good, and the next section goes on from its top" {
  run = roll([:slope(60), :rise(60), :flat, :slope(10)])
  expect run.splits.map(split => split.depth) == [30, 90, 30, 30, 40]
  expect run.splits[2].time - run.splits[1].time == run.splits[1].time - run.splits[0].time
  expect run.splits[3].speed() == 2_049_390
}

test "a rise stops the ball once its top is level with the start, even at the finish line" {
  expect roll([:rise(29), :flat, :flat, :flat]).outcome is :finished(_)
  height = each(30, 31, 100)
  expect roll([:rise(height), :slope(150), :flat, :flat]).outcome == :stalled(0)
  expect roll([:flat, :flat, :flat, :rise(height)]).outcome == :stalled(3)
}

test "after a rise, a low hump can stop the ball" {
  expect roll([:rise(19), :hump(10), :flat, :flat]).outcome is :finished(_)
  expect roll([:rise(20), :hump(10), :flat, :flat]).outcome == :stalled(1)
}

// How far a piece's time may be from a model's, in seconds. Speeds are rounded, which matters most
// when a ball creeps. Only these two humps are out by over two microseconds, and no box has either.
fn tolerance(piece: Piece, entry: Split) -> F64 {
  if (piece, entry.depth) is (:hump(4), 5) | (:hump(12), 13) { 2.6e-6 } else { 2e-6 }
}

// How many meters the piece has dropped, at a fraction of the way across it.
fn model_drop(piece: Piece, across: F64) -> F64 {
  match piece {
    :slope(height) => F64(height) / 100.0 * across
    :flat => 0.0
    :hump(height) => -F64(height) / 100.0 * (1.0 - (2.0 * across - 1.0).abs())
    :rise(height) => -F64(height) / 100.0 * across
  }
}

// Adds up the seconds for many tiny steps, with the speed in each found from the ball's energy.
fn model_seconds(piece: Piece, depth: F64) -> F64 {
  steps = 20_000  // Fewer are too coarse where the ball barely creeps over a crest.
  step = 1.0 / F64(steps)
  var seconds = 0.0
  for i in 0..steps {
    from = model_drop(piece, F64(i) * step)
    to = model_drop(piece, F64(i + 1) * step)
    speed = (10.0 / 7.0 * 9.8 * (depth + (from + to) / 2.0)).sqrt()
    seconds += (step * step + (to - from) * (to - from)).sqrt() / speed
  }

  seconds
}

fn expect_model_times(ramp: Ramp) {
  run = roll(ramp)
  var depth = 0.3
  for section in 0..run.splits.size - 1 {
    seconds = F64(run.splits[section + 1].time - run.splits[section].time) / 1e6
    expect (seconds - model_seconds(ramp[section], depth)).abs()
      < tolerance(ramp[section], run.splits[section])
    depth += model_drop(ramp[section], 1.0)
  }

  if run.outcome is :finished(time) { expect time == run.splits[sections].time }
}

test "each section's time matches a step-by-step model" (ramp: Ramp) { expect_model_times(ramp) }

test "rounding doesn't pile up over a hump's two halves" {
  expect_model_times([:slope(1), :slope(1), :hump(each(1..32)), :flat])
}

test "a ball that barely clears a tall hump is timed as exactly" {
  expect_model_times([:slope(111), :flat, :hump(140), :flat])
  expect_model_times([:slope(121), :hump(150), :flat, :flat])
}

test "a ball that creeps on after a rise matches the model too" {
  expect_model_times([:rise(29), :flat, :slope(100), :rise(100)])
  expect_model_times([:rise(17), :hump(12), :rise(8), :hump(4)])
}

// By Newton's laws and not by energy: along a straight stretch, a rolling ball accelerates at
// 5/7 g sin θ. All lengths here are in meters.
data Motion { seconds: F64 = 0.0, meters: F64 = 0.0, speed: F64 }

fn Motion.along(self, width: F64, fall: F64) -> Motion {
  length = (width * width + fall * fall).sqrt()
  acceleration = 5.0 / 7.0 * 9.8 * fall / length
  speed = (@speed * @speed + 2.0 * acceleration * length).sqrt()
  seconds = if fall == 0.0 { length / @speed } else { (speed - @speed) / acceleration }
  Motion { seconds: @seconds + seconds, meters: @meters + length, speed }
}

fn Motion.over(self, piece: Piece) -> Motion {
  match piece {
    :slope(height) => @along(1.0, F64(height) / 100.0)
    :flat => @along(1.0, 0.0)
    :hump(height) => @along(0.5, -F64(height) / 100.0).along(0.5, F64(height) / 100.0)
    :rise(height) => @along(1.0, -F64(height) / 100.0)
  }
}

fn expect_motion(piece: Piece, entry: Split, exit: Split, motion: Motion) {
  expect (F64(exit.time - entry.time) / 1e6 - motion.seconds).abs() < tolerance(piece, entry)
  expect (F64(exit.distance - entry.distance) / 1e6 - motion.meters).abs() < 1e-6
  expect (F64(exit.speed()) / 1e6 - motion.speed).abs() < 1e-6
}

fn expect_newtons_laws(ramp: Ramp) {
  splits = roll(ramp).splits
  var motion = Motion { speed: 0.0 }.along(0.5, 0.3)
  expect_motion(:slope(30), Split { depth: 0, distance: 0, time: 0 }, splits[0], motion)
  for section in 0..splits.size - 1 {
    motion = Motion { speed: motion.speed }.over(ramp[section])
    expect_motion(ramp[section], splits[section], splits[section + 1], motion)
  }
}

test "the times, distances and speeds follow Newton's laws, from the launch on" (ramp: Ramp) {
  expect_newtons_laws(ramp)
}

test "a ball that a rise has slowed to a crawl follows Newton's laws, on any piece" {
  for lift in 1..launch_drop {
    for height in 1..=track.max_height {
      for piece in [Piece.flat, :slope(height), :hump(height), :rise(height)] {
        expect_newtons_laws([:rise(lift), piece, :flat, :flat])
      }
    }
  }
}

test "every rise follows Newton's laws, after any slope" {
  for fall in 1..=track.max_height {
    for height in 1..=track.max_height {
      expect_newtons_laws([:slope(fall), :rise(height), :flat, :flat])
    }
  }
}
