// What a player can type. Case and spaces don't matter.
import ./deal { PieceId }
import ./game { Move }
import ./race { Slot }
import ./track { Section }

pub type Command = play(Move) | hint | board | help

pub fn parse(line: Str) -> Command? {
  match normalize(line) {
    "hint" => :hint
    "board" => :board
    "help" | "?" => :help
    other => :play(try parse_move(other))
  }
}

pub fn is_quit(line: Str) -> Bool { normalize(line) is "quit" | "q" }

// An empty line is a yes.
pub fn parse_yes_or_no(line: Str) -> Bool? {
  match normalize(line) {
    "" | "y" | "yes" => true
    "n" | "no" => false
    else => none
  }
}

fn normalize(line: Str) -> Text { line.words().list().join("").lower_ascii() }

fn parse_move(word: [u8]) -> Move? {
  match word {
    [letter] => :offer(try PieceId.of(Int(letter) - Int('a')))
    ['r', digit] => :place(Slot { side: :red, section: try parse_section(digit) })
    ['b', digit] => :place(Slot { side: :blue, section: try parse_section(digit) })
    else => none
  }
}

fn parse_section(digit: u8) -> Section? { Section.of(Int(digit) - Int('1')) }
