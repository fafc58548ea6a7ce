// Plays a game over standard input and output, in whole lines.
import io
import ./advice
import ./command
import ./commentary
import ./computer { Level }
import ./game { Game, Move }
import ./history { History }
import ./race { Side }
import ./report
import ./screen
import ./turning_point

pub type Builder = human | computer

// The level is for each side that the computer plays.
pub data Builders { red: Builder, blue: Builder, level: Level }

fn Builders.is_human(self, side: Side) -> Bool {
  (if side is :red { @red } else { @blue }) is :human
}

pub fn Builders.introduction(self) -> Text {
  who = who_is_who(@red, @blue)
  if Side.all.all(side => @is_human(side)) { return who }
  "{who}\nThe computer's level is {@level.name}. Choose easy, medium or hard with --level."
}

table who_is_who(red: Builder, blue: Builder) -> Str {
  :human    | :computer => "You are Red, and the computer is Blue."
  :computer | :human    => "You are Blue, and the computer is Red."
  :human    | :human    => "Red and Blue share the keyboard."
  :computer | :computer => "The computer plays both sides."
}

// A player quit, or the input ended.
pub data Quit {}

// With good play, whoever picks last nearly always wins. A return race makes the match fair.
pub fn play_match(opening: Game, builders: Builders, edit input: io.Reader) {
  // Every report is one of `look_back`'s, which starts from the race that has just been run.
  claim never uses report.report except [look_back]
  claim never uses play_out except [play_game, look_back]
  claim before look_back(counted) {
    play_game.calls.size == look_back.calls.size + 1
      and last play_game returned final
      and final == counted
  }

  // A match is called on the two races that count, in their order, whatever was practiced.
  claim before commentary.call_match(earlier, later) {
    play_game.calls.size == 2
      and any play_game(start) returned played { start == opening and played.race() == earlier }
      and last play_game returned final
      and final.race() == later
  }

  // Both races are built from the same box.
  claim before play_game(start) { start.pieces == opening.pieces }

  first = play_game(opening, builders, edit input)
  look_back(first, builders, edit input)

  favored = opening.picker.other()
  question = "{favored.title} had the last pick. Swap jobs for a return race with the same box?"
  if not confirm(question, edit input) { return }

  second = play_game(Game(opening.pieces, favored), builders, edit input)
  Console.print(commentary.call_match(first.race(), second.race()))
  look_back(second, builders, edit input)
}

// Plays a game that counts in the match.
fn play_game(opening: Game, builders: Builders, edit input: io.Reader) -> History {
  // No practice is part of it.
  claim if succeeds {
    play_out.calls.size == 1 and play_out(History(opening)) returned result
  }

  play_out(History(opening), builders, edit input)
}

// Plays on from where the game stands, and runs its race.
fn play_out(take history: History, builders: Builders, edit input: io.Reader) -> History {
  // The moves that it's given are carried over.
  claim if succeeds { result.continues(old history) }

  Console.print(screen.board(history.game()))
  while not history.game().is_complete() {
    move = next_move(history.game(), builders, edit input)
    Console.print(screen.announcement(history.game(), move))
    history.play(move)
    game = history.game()
    if move is :place(_) {
      Console.print(screen.board(game))
    } else if not builders.is_human(game.picker) and advice.tease(game) is some(tease) {
      Console.print(tease)
    }
  }

  Console.print(commentary.call_race(history.race()))
  history
}

// The last practice so far, or else the game that counted.
spec fn latest(counted: History) -> History {
  if last play_out returned practice { practice } else { counted }
}

// Offers a game's report, and then practice from its turning point, for as long as the player
// likes.
fn look_back(counted: History, builders: Builders, edit input: io.Reader) {
  // A player who declines the report doesn't wait for its search.
  claim before turning_point.find(_) { last confirm returned true }

  // A report, and its turning point, are those of the latest game.
  claim before report.report(shown) { shown == latest(counted).race() }
  claim before report.ending(shown, turning) {
    shown == latest(counted) and turning == turning_point.find(shown)
  }

  // Practice has the same builders and level, and starts just before a person's turning point.
  claim before play_out(start, players) {
    players == builders
      and turning_point.find(latest(counted)) is some(point)
      and start == latest(counted).before_move(point.at)
      and builders.is_human(start.game().mover())
  }

  var history = counted
  while confirm("Show the race report?", edit input) {
    invariant history == latest(counted)

    turning = turning_point.find(history)
    Console.print("\n{report.report(history.race())}\n{report.ending(history, turning)}")
    point = turning else return
    game = history.positions[point.at]
    if not builders.is_human(game.mover()) { return }
    if not confirm("Try again from turn {game.turn()}?", edit input) { return }

    Console.print("This is practice, and doesn't count in the match.")
    history = play_out(history.before_move(point.at), builders, edit input)
  }
}

// Nobody is asked where the last piece goes, since there's only one slot left.
fn next_move(game: Game, builders: Builders, edit input: io.Reader) -> Move {
  proved require not game.is_complete()
  claim if succeeds { game.refusal(result) is none }

  if game.moves() is [only] { return only }
  if builders.is_human(game.mover()) {
    ask_for_move(game, edit input)
  } else {
    computer.move_at(builders.level, game)
  }
}

fn ask_for_move(game: Game, edit input: io.Reader) -> Move {
  claim if succeeds { game.refusal(result) is none }

  loop {
    line = ask(screen.prompt(game), edit input)
    match command.parse(line) {
      some(:play(move)) => {
        reason = game.refusal(move) else return move
        Console.print(screen.refusal(reason))
      }
      some(:hint) => Console.print(advice.hint(game))
      some(:board) => Console.print(screen.board(game))
      some(:help) => Console.print("\n{screen.help}\n")
      none => Console.print(screen.not_understood)
    }
  }
}

fn confirm(question: Str, edit input: io.Reader) -> Bool {
  loop {
    line = ask("\n{question} (Y/n)", edit input)
    if command.parse_yes_or_no(line) is some(answer) { return answer }
  }
}

fn ask(question: Str, edit input: io.Reader) -> Text {
  Console.print(question)
  bytes = input.read_line() else fail Quit {}
  line = bytes.utf8_lossy()
  if command.is_quit(line) { fail Quit {} }
  line
}
