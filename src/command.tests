import ./words

test "a piece or a slot is typed as it's shown" (id: PieceId, slot: Slot) {
  expect parse(words.letter(id)) == :play(:offer(id))
  expect parse(words.slot(slot)) == :play(:place(slot))
}

test "case and spaces don't matter" {
  expect parse(" b 2\t") == :play(:place(Slot { side: :blue, section: 1 }))
  expect parse("b") == :play(:offer(1))
  expect is_quit("QUIT")
}

test "anything else isn't understood" {
  expect parse(each("", "k", "1", "r0", "r5", "r11", "a1", "é", "ré")) is none
  expect parse_yes_or_no("maybe") is none
}

test "an empty answer is a yes" {
  expect parse_yes_or_no(each("", " \t", "y", "Y", " Yes ")) == true
}

test "only a plain no is a no" { expect parse_yes_or_no(each("n", "N", " No ")) == false }

test parse {
  "hint"  => :hint
  "board" => :board
  "help"  => :help
  "?"     => :help
}
