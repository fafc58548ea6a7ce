// Fills the box for a new game.
import random
import ./track { Height, Piece }

// That's two more than the ramps need, so that even the last picker has a choice.
pub const box_size = 10

// Two pieces may have the same shape, so a piece is known by its position in the deal.
pub type PieceId = Int where 0 <= it < box_size
pub type Deal = [Piece; box_size]

const slope_heights: List<Height> = [10, 20, 30, 40, 50, 60, 70, 80, 100, 120]
const hump_heights: List<Height> = [10, 15, 20, 25]

// Only this hump is too high for the launch alone, though after a rise any hump may stop a ball. A
// stall leaves no race to watch, so this one is kept rare.
const tall_hump: Piece = :hump(35)
const boxes_per_tall_hump = 6

// A box has its slopes first, from the steepest down, then its flats, and then its humps.
const slope_count = 6
const flat_count = 2
const hump_count = 2
const first_hump = slope_count + flat_count

pub fn deal(edit rng: random.Rng) -> Deal {
  slopes = rng.sample(slope_heights, slope_count).sorted().reversed()
  humps = rng.sample(hump_heights, hump_count).sorted()
  var pieces: Deal = [:flat; box_size]
  for i, height in slopes { pieces[i] = :slope(height) }
  for i, height in humps { pieces[first_hump + i] = :hump(height) }
  if rng.below(boxes_per_tall_hump) == 0 { pieces[box_size - 1] = tall_hump }
  pieces
}

pub type RiseHeight = Int where 1 <= it <= 100

// Players know it as H.
const second_flat: PieceId = slope_count + 1

// A rise, if there's one, takes the place of the second flat.
pub fn with_rise(take pieces: Deal, rise: RiseHeight?) -> Deal {
  // H is written as 7 here, so that a slip in `second_flat` is caught.
  claim every id: PieceId {
    result[id] == if id == 7 and rise is some(height) { :rise(height) } else { (old pieces)[id] }
  }

  if rise is some(height) { pieces[second_flat] = :rise(height) }
  pieces
}

test "a box has six different slopes, two flats and two different humps" (seed: Int) {
  var rng = random.new(seed)
  pieces = deal(edit rng)
  expect pieces.count(piece => piece is :slope(_)) == 6
  expect pieces.count(piece => piece is :hump(_)) == 2
  expect Set.of(pieces).size == 9
  expect pieces.count(piece => piece.climb() >= track.launch_drop) <= 1
  expect pieces.all(piece => piece.climb() < track.launch_drop or piece == :hump(35))
}

test "about one box in six has the tall hump" {
  var rng = random.new(1), tall = 0
  for _ in 0..600 {
    if deal(edit rng).has(tall_hump) { tall += 1 }
  }

  expect 70 <= tall <= 130
}

test "it's always a flat that makes way for the rise" (seed: Int, height: RiseHeight) {
  var rng = random.new(seed)
  pieces = with_rise(deal(edit rng), height)
  expect pieces.count(piece => piece is :flat) == 1
  expect pieces.has(:rise(height)) and Set.of(pieces).size == box_size
}
