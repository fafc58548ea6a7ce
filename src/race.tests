const quick: Ramp = [:slope(100), :slope(40), :slope(20), :flat]
const slow: Ramp = [:flat, :slope(20), :slope(40), :slope(100)]
const hump_first: Ramp = [:hump(40), :flat, :flat, :flat]

test "the same pieces win with the steepest first" {
  expect Race { red: quick, blue: slow }.winner() == :red
  expect Race { red: slow, blue: quick }.winner() == :blue
}

test "any finish beats a stall" {
  expect Race { red: hump_first, blue: slow }.winner() == :blue
}

test "a dead heat is a draw, and so are two stalls, wherever they happen" {
  expect Race { red: quick, blue: quick }.winner() is none
  expect Race { red: hump_first, blue: [:flat, :flat, :flat, :hump(40)] }.winner() is none
}

test "leads run from a lone stall up to a lone finish" {
  expect lead(none, 1) < lead(900, 1) < lead(5, 5) < lead(1, 900) < lead(900, none)
  expect lead(none, none) == lead(5, 5)
}

test "winning a race and losing neither takes the match" (first: Race, second: Race, side: Side) {
  winners = [first.winner(), second.winner()]
  if winners.has(side) and not winners.has(side.other()) {
    expect match_winner(first, second) == side
  }

  expect match_winner(first, second) == match_winner(second, first)
}

test "with a win each, the wider one takes the match" {
  red_win = Race { red: quick, blue: slow }
  expect match_winner(red_win, Race { red: [:slope(40); 4], blue: quick }) == :red
  expect match_winner(red_win, Race { red: hump_first, blue: slow }) == :blue
  expect match_winner(red_win, Race { red: slow, blue: quick }) is none
}
