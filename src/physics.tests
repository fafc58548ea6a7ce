fn finish(ramp: Ramp) -> Split { roll(ramp).splits[sections] }

test "a ball keeps its launch speed along flats" {
  // By hand: sqrt(14 * 0.3) = 2.04939 m/s. The launch takes 0.56904 s, and each flat 0.48795 s.
  run = roll([:flat; sections])
  expect run.splits.all(split => split.speed() == 2_049_390)
  expect run.outcome == :finished(2_520_842)
}

test "a steep start beats a shorter, straight ramp to the same point" {
  steep = finish([:slope(100), :slope(40), :slope(20), :flat])
  straight = finish([:slope(40); sections])
  expect steep.depth == straight.depth
  expect steep.distance > straight.distance
  expect steep.time < straight.time
}

test "a hump stops the ball once its crest is level with the start" {
  expect roll([:hump(29), :flat, :flat, :flat]).outcome is :finished(_)
  expect roll([:hump(each(30, 31, 150)), :flat, :flat, :flat]).outcome == :stalled(0)
  expect roll([:slope(10), :flat, :hump(40), :slope(150)]).outcome == :stalled(2)
  expect roll([:slope(11), :flat, :hump(40), :flat]).outcome is :finished(_)
}

// How many meters the piece has dropped, at a fraction of the way across it.
fn model_drop(piece: Piece, across: F64) -> F64 {
  match piece {
    :slope(height) => F64(height) / 100.0 * across
    :flat => 0.0
    :hump(height) => -F64(height) / 100.0 * (1.0 - (2.0 * across - 1.0).abs())
  }
}

// Adds up the seconds for many tiny steps, with the speed in each found from the ball's energy.
fn model_seconds(piece: Piece, depth: F64) -> F64 {
  steps = 20_000  // Fewer are too coarse where the ball barely creeps over a crest.
  step = 1.0 / F64(steps)
  var seconds = 0.0
  for i in 0..steps {
    from = model_drop(piece, F64(i) * step)
    to = model_drop(piece, F64(i + 1) * step)
    speed = (10.0 / 7.0 * 9.8 * (depth + (from + to) / 2.0)).sqrt()
    seconds += (step * step + (to - from) * (to - from)).sqrt() / speed
  }

  seconds
}

fn expect_model_times(ramp: Ramp) {
  run = roll(ramp)
  var depth = 0.3
  for section in 0..run.splits.size - 1 {
    seconds = F64(run.splits[section + 1].time - run.splits[section].time) / 1e6
    expect (seconds - model_seconds(ramp[section], depth)).abs() < 2e-6
    depth += model_drop(ramp[section], 1.0)
  }

  if run.outcome is :finished(time) { expect time == run.splits[sections].time }
}

test "each section's time matches a step-by-step model" (ramp: Ramp) { expect_model_times(ramp) }

test "rounding doesn't pile up over a hump's two halves" {
  expect_model_times([:slope(1), :slope(1), :hump(each(1..32)), :flat])
}

test "a ball that barely clears a tall hump is timed as exactly" {
  expect_model_times([:slope(111), :flat, :hump(140), :flat])
  expect_model_times([:slope(121), :hump(150), :flat, :flat])
}
