// How pieces, slots and measurements are written.
import ./deal { PieceId }
import ./game { Move }
import ./physics { million }
import ./race { Slot }
import ./track { Piece }

pub fn letter(id: PieceId) -> Text { "{Char(u8(Int('A') + id))}" }

pub fn slot(place: Slot) -> Text { "{place.side.title.first_bytes(1)}{place.section + 1}" }

// As a player would type it.
pub fn move(choice: Move) -> Text {
  match choice {
    :offer(id) => letter(id)
    :place(place) => slot(place)
  }
}

pub table kind(shape: Piece) -> Str {
  :slope(_) => "slope"
  :flat     => "flat"
  :hump(_)  => "hump"
  :rise(_)  => "rise"
}

// For a sentence.
pub fn piece(shape: Piece) -> Text {
  height = shape.height() else return kind(shape)
  "{height} cm {kind(shape)}"
}

// For a table or a list.
pub fn label(shape: Piece) -> Text {
  height = shape.height() else return kind(shape)
  "{kind(shape)} {height}"
}

pub fn millionths(amount: Int, places: Int) -> Text {
  (F64(amount) / F64(million)).to_fixed(places)
}

pub fn seconds(time: Int) -> Text { "{millionths(time, 3)} s" }

// A close call gets more places, so that nobody wins by 0.000 s, and a gap never looks the same as
// a different one that's shown beside it.
pub fn gap(time: Int, beside: Int = 0) -> Text {
  is_close = time < 1000 or (time != beside and seconds(time) == seconds(beside))
  "{millionths(time, if is_close { 6 } else { 3 })} s"
}

expect (letter(0), letter(9)) == ("A", "J")
expect slot(Slot { side: :blue, section: 3 }) == "B4"
expect (piece(:rise(20)), label(:rise(20))) == ("20 cm rise", "rise 20")
expect seconds(2_520_842) == "2.521 s"
expect (gap(1), gap(1000)) == ("0.000001 s", "0.001 s")
expect gap(99_469, beside: 98_875) == "0.099469 s"
expect gap(99_469, beside: each(99_469, 99_600)) == "0.099 s"
