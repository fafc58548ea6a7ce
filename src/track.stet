// The pieces of track, and the shape of a ramp. All lengths here are in centimeters.

pub const sections = 4
pub const section_width = 100

// Every ramp begins with the same short slope, so that a ball is moving when it meets a flat.
pub const launch_width = 50
pub const launch_drop = 30

pub const max_height = 150

pub type Section = Int where 0 <= it < sections
pub type Height = Int where 1 <= it <= max_height

// A slope runs straight down, and a rise straight up. A hump runs straight up to its middle, and as
// far down again.
pub type Piece = slope(Height) | flat | hump(Height) | rise(Height)

pub type Ramp = [Piece; sections]

// A flat has none.
pub fn Piece.height(self) -> Height? {
  match self {
    :slope(height) | :hump(height) | :rise(height) => height
    :flat => none
  }
}

// How far the piece's end is below its beginning. For a rise, that's negative.
pub fn Piece.descent(self) -> Int {
  match self {
    :slope(height) => height
    :flat | :hump(_) => 0
    :rise(height) => -height
  }
}

// How far the piece's highest point is above its beginning.
pub fn Piece.climb(self) -> Int {
  match self {
    :hump(height) | :rise(height) => height
    :flat | :slope(_) => 0
  }
}
