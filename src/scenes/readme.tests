// The example game in README.md.
import server/scenarios
import ../games
import ../main { play, with_tool }

const readme: [u8] = embed "../../README.md"

test "the README's example runs as shown" with scenarios {
  page = readme.utf8() else panic("the README is text")
  expect page.contains("\n    tmp/main --box 7\n")
  expect page.contains("\n    {games.loss_to_computer}\n")

  screens = page.split_text("```text\n").list()[1..].map(block => "{block.cut_text("```").0}")
  expect screens.size == 3
  with_tool(() => {
    output = play("--box 7", "{games.loss_to_computer} y")
    for shown in screens { expect output.contains(shown) }
  })
}
