// Runs the real main on a simulated machine. The tests here are of its options, and those in
// scenes/ use the same helpers to play whole games, with a file for each subject.
import server/scenarios { run_command }

pub const two_people = "--box 1 --blue human"

pub const return_question =
  "Red had the last pick. Swap jobs for a return race with the same box? (Y/n)"

pub fn with_tool(scene: fn()) { scenarios.run(main, autostart: false, scene) }

// Types each word on a line of its own, and returns the output of a run that ends well.
pub fn play(arguments: Str, typed: Str) -> Text {
  run = run_command(arguments, input: typed.replace(" ", "\n"))
  expect (run.exit_code, run.stderr) == (0, "")
  expect run.stdout.lines().all(line => line.size < 80)
  run.stdout
}

test "a wrong option exits with 2" with scenarios {
  arguments = each("--box many", "--first green", "--level expert", "extra")
  with_tool(() => { expect run_command(arguments).exit_code == 2 })
}

test "a box's number deals it again" with scenarios {
  with_tool(() => {
    first = play("--first red", "q")
    number = first.lines()[0].trim_prefix("YOU PICK, I PLACE (box ").trim_suffix(")")
    expect play("--first red --box {number}", "q") == first
  })
}

test "--rise is named in the first line, and changes only piece H" with scenarios {
  with_tool(() => {
    output = play("--box 7 --rise 10", "quit")
    expect output.starts_with("YOU PICK, I PLACE (box 7, rise 10)\n")
    expect output.contains("""
      In the box, with heights in cm:
        A slope 120    B slope 100    C slope 80    D slope 50    E slope 40
        F slope 20     G flat         H rise 10     I hump 10     J hump 15
      """)
  })
}

test "a random box with a rise can be set up again from the first line" with scenarios {
  with_tool(() => {
    first = play("--first red --rise 1", "q")
    number = first.lines()[0].trim_prefix("YOU PICK, I PLACE (box ").trim_suffix(", rise 1)")
    expect play("--first red --box {number} --rise 1", "q") == first
  })
}

test "a rise that isn't a whole number from 1 to 100 is a wrong option" with scenarios {
  height = each("0", "101", "-5", "2.5", "steep", "")
  with_tool(() => {
    run = run_command("--rise {height}")
    expect (run.exit_code, run.stdout) == (2, "") and run.stderr.contains("--rise")
  })
}

test "--help explains --rise" with scenarios {
  with_tool(() => {
    help = run_command("--help").stdout
    line = help.lines().first_where(text => text.contains("--rise N")) else panic("it's listed")
    expect line.contains("piece H") and line.contains("1 to 100")
  })
}
