import cli
import io
import random
import system
import ./computer { Level }
import ./deal { RiseHeight }
import ./game { Game }
import ./race { Side }
import ./screen
import ./session { Builder, Builders }

const name = "you-pick-i-place"

// A fresh box's number is kept short, so that it's easy to type again.
const fresh_boxes = 100_000

// A ramp-building duel: one side picks a piece of track, and the other places it.
data Options {
  red: Builder = :human,      // who builds for Red
  blue: Builder = :computer,  // who builds for Blue
  level: Level = :hard,       // how well the computer plays
  first: Side = :blue,        // who picks first, which is the harder job
  box: Int?,                  // play with box number N, in place of a random one
  rise: RiseHeight?,          // make piece H an uphill rise of N cm, in place of a flat
}

Options is cli.Cli {
  red as "--red", blue as "--blue", level as "--level", first as "--first"
}

fn main() -> u8 {
  options = cli.read<Options>(name) catch e { return cli.report(e) }
  box = options.box else Random.below(fresh_boxes)
  var rng = random.new(box), input = io.stdin()
  pieces = deal.with_rise(deal.deal(edit rng), options.rise)
  rise = options.rise.map(height => ", rise {height}") else ""
  Console.print("YOU PICK, I PLACE (box {box}{rise})\n\n{screen.help}")
  builders = Builders { red: options.red, blue: options.blue, level: options.level }
  Console.print("\n{builders.introduction()}")
  session.play_match(Game(pieces, options.first), builders, edit input) catch e {
    match e {
      session.Quit(_) => Console.print("Goodbye.")
      io.Error(reason) => return io.report(2, system.unquoted_line("{name}: {reason.unquoted()}"))
    }
  }

  0
}
