// Plays a game over standard input and output, in whole lines.
import io
import ./command
import ./commentary
import ./game { Game, Move }
import ./report
import ./screen

// A player quit, or the input ended, before the ramps were complete.
pub data Abandoned {}

pub fn play_game(opening: Game, edit input: io.Reader) {
  var game = opening
  Console.print(screen.board(game))
  while not game.is_complete() {
    move = ask_for_move(game, edit input)
    Console.print(screen.announcement(game, move))
    game = game.after(move)
    if move is :place(_) { Console.print(screen.board(game)) }
  }

  final = game.race()
  Console.print(commentary.call_race(final))
  if confirm("Show the race report?", edit input) { Console.print("\n{report.report(final)}") }
}

fn ask_for_move(game: Game, edit input: io.Reader) -> Move {
  claim if succeeds { game.refusal(result) is none }

  loop {
    line = ask(screen.prompt(game), edit input) else fail Abandoned {}
    match command.parse(line) {
      some(:play(move)) => {
        reason = game.refusal(move) else return move
        Console.print(screen.refusal(reason))
      }
      some(:board) => Console.print(screen.board(game))
      some(:help) => Console.print("\n{screen.help}\n")
      some(:quit) => fail Abandoned {}
      none => Console.print(screen.not_understood)
    }
  }
}

fn confirm(question: Str, edit input: io.Reader) -> Bool {
  loop {
    line = ask("\n{question} (Y/n)", edit input) else return false
    if command.parse_yes_or_no(line) is some(answer) { return answer }
  }
}

// Returns none at the end of the input.
fn ask(question: Str, edit input: io.Reader) -> Text? {
  Console.print(question)
  line = try input.read_line()
  line.utf8_lossy()
}
